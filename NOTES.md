# Notes

## Open questions
- **Are the hands' wages part of her fixed fee?** Taken as yes: the fee is everyone's days at their
  day rates, and she pays the hands out of it. What she buys from others is an expense.
- **What crew does a length require, and how much is allowed for weather?** The spec gives no
  figures, so these are defaults that she can replace: 2 people, 3 from 200 miles and 4 from 1,000,
  with 20% more time for weather.
- **Does the fuel that a leg needs include a reserve?** Taken as yes, 20% unless she sets another.
  So a leg can be refused although its bare burn would fit.
- **Who pays for the trip out to the yacht?** The spec names only the trip home, so the trip out
  isn't priced, even for a hand who joins at a later port.

## Rules that must always hold
1. Every leg has at least the crew its length requires.
2. Nobody is paid twice for one day, and nobody works a day unpaid.
3. A leg needing more fuel than the tanks and permitted cans can hold is refused.
4. Fuel left over is never bought again, and no leg starts short of fuel.
5. Everyone who sails gets one trip home, from the port where they leave.
6. The fixed fee holds no expenses, expenses carry no markup, and the total is just those two.
