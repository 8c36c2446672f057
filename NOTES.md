# Notes

## Open questions
- **Are the hands' wages part of her fixed fee?** Taken as yes: the fee is everyone's days at their
  day rates, and she pays the hands out of it. What she buys from others is an expense.
- **What crew does a length require, and how much is allowed for weather?** The spec gives no
  figures, so these are defaults that she can replace: 2 people, 3 from 200 miles and 4 from 1,000,
  with 20% more time for weather.
- **Does the fuel that a leg needs include a reserve?** Taken as yes, 20% unless she sets another.
  So a leg can be refused although its bare burn would fit.
- **Who pays for the trip out to the yacht?** The spec names only the trip home, so the trip out
  isn't priced, even for a hand who joins at a later port.
- **Can a hand go home between two legs that need them?** Taken as no. They stay aboard, paid, even
  through a month in port when a fare home would cost less.
- **Does the time allowed for weather burn fuel?** Taken as no, even on a leg that's all motoring.
  Only the reserve covers it, so raising `weather_percent` buys no more fuel.
- **Can a speed that isn't used be 0?** Taken as no. A yacht with no engine still needs some
  `motor_knots`, which changes nothing while `motoring_percent` is 0.
- **Should names that are nearly alike be refused?** Taken as no, since they may be two people. So
  O'Neil and O’Neil are both paid. So are the Turkish Işık and IŞIK, and two names that differ by a
  lookalike letter from another alphabet.

## Rules that must always hold
1. Every leg that's quoted has at least the crew that a rule gives for its length, and nobody sails
   alone unless a rule says so.
2. Nobody is paid twice for one day, and nobody works a day unpaid.
3. A leg needing more fuel than the tanks and permitted cans can hold is refused.
4. Fuel left over is never bought again, and no leg starts short of fuel.
5. Everyone who sails gets one trip home, from the port where they leave.
6. The fixed fee holds no expenses, expenses carry no markup, and the total is just those two.

## Other rules
- A day is a calendar day at the first port. Time zones are ignored, and any part of a day is paid
  and provisioned in full. Arriving at midnight doesn't start another day.
- Hours at sea, hours for weather, litres burned and litres in reserve are each rounded up, leg by
  leg. Money is never rounded.
- Time in port and time allowed for weather are paid and provisioned, but burn no fuel. Days spent
  travelling home aren't paid.
- If several crew rules cover a leg, the one with the largest crew applies.
- People are taken from the top of the crew list. Each joins for the first leg that needs them, with
  its time in port, and leaves after the last. They stay aboard, paid, for shorter legs in between.
- Two names on the crew list that differ only in case, in the kind or number of spaces around their
  words, in invisible characters or in how an accent was typed are one person, and the list is
  refused. Case isn't matched the Turkish way, which pairs ı with I and i with İ.
- A name, port or currency that has only spaces and invisible characters is blank, and is rejected.
- A port in `fares_home` has to be spelled exactly as in the leg. A missing fare is refused, so
  someone who lives where they leave needs a fare of 0.
- Fuel is taken to be on sale at every port. Each leg buys just what it lacks, even if fuel costs
  more at the next port, and what's left at the end stays with the yacht.
- The yacht starts with no cans. They're bought once, enough for the leg that uses most.
- No figure has an upper limit, but a delivery is refused if its arithmetic doesn't fit in 64 bits.
