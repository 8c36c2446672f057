# Notes

## Open questions
- Should Turkish ports match across the dotted and dotless i? Ports are matched as people's names are,
  where Işık and IŞIK are two. So a fare from AYDIN isn't found for Aydın, though rule 14 says that
  capitals never lose one. The delivery is refused, and is never priced wrongly.
- May a line with Arabic figures, but no right-to-left letters, have direction marks? It gets none, as
  the owner asked. So if one name ends in such a figure and the next cell starts with one, those two
  figures are seen to change places.

## Rules that must always hold
1. Every leg that's quoted has at least the crew that a rule gives for its length, and nobody sails
   alone unless a rule says so.
2. Nobody is paid twice for one day, and nobody works a day unpaid.
3. No fuel is bought where none is sold, and every leg starts with its burn and reserve, within the
   tanks and permitted cans. A delivery is refused for fuel just when no plan can do that.
4. Fuel left over is never bought again: she buys no more litres in all than the passage needs.
5. Everyone who sails gets one trip home, from the port where they leave.
6. The fixed fee holds no expenses, expenses carry no markup, and the total is just those two.
7. A speed that isn't used never changes a quote.
8. With `cheapest_fuel`, no plan that keeps rule 3 costs less in fuel and cans.
9. `fuel_on_sale`, `min_reserve_litres` and `cheapest_fuel` never change the fixed fee.
10. No day of a journey home goes unpaid.
11. `hours_home` never changes an expense.
12. Every leg ends with at least `reserve_percent` of all that's been burned since the last port with
    fuel, or the first port.
13. Nobody who sails and has `hours_home` is quoted without their hours from the port where they leave.
14. Retyping a port with other capitals, spacing or invisible characters, or an accent typed another
    way, never changes a figure or loses a fare.

## Other rules
- The hands' wages are part of the fixed fee, and she pays them out of it. What she buys from others
  is an expense.
- Unless she gives her own, the crew is 2, then 3 from 200 miles and 4 from 1,000, with 20% more time
  for weather and a fuel reserve of 20%.
- The reserve counts toward a refusal, so a leg can be refused although its bare burn would fit.
- A day is a calendar day at the first port. Time zones are ignored, and any part of a day is paid
  and provisioned in full. Arriving at midnight doesn't start another day.
- Hours at sea, hours for weather and litres burned are each rounded up, leg by leg. Money is never
  rounded.
- Time in port and time allowed for weather are paid and provisioned, but burn no fuel, even on a leg
  that's all motoring.
- The trip out to the yacht isn't priced, even for a hand who joins at a later port.
- Someone's last day aboard is already paid in full, so by rule 2 their travel days are just the days
  after it that their journey home reaches. Leaving at 08:00, 16 hours add no day, and 17 add one.
- A person's `fares_home` and `hours_home` are checked for wrong input even at ports where they don't
  leave, and even if they don't sail at all.
- If several crew rules cover a leg, the one with the largest crew applies.
- People are taken from the top of the crew list. Each joins for the first leg that needs them, with
  its time in port, and leaves after the last. They stay aboard, paid, between two legs that need
  them, even if a fare home would cost less.
- Two names on the crew list that differ only in case, in the kind or number of spaces around their
  words, in invisible characters or in how an accent was typed are one person, and the list is
  refused.
- Names that are only nearly alike are two people. So O'Neil and O’Neil are both paid, as are the
  Turkish Işık and IŞIK, and two names that differ by a lookalike letter from another alphabet.
- A name, port or currency that has only spaces and invisible characters is blank, and is rejected.
- A tab or line break is at the end of a name if only spaces and invisible characters are beyond it.
  The spaces themselves are still printed.
- A sign that sets the direction of text as a letter does, such as the Arabic question mark, counts as a
  right-to-left letter.
- Ports that are only nearly alike are two ports, as Lüderitz and Luderitz are, or Mossel Bay and
  MosselBay.
- A missing fare is refused, so someone who lives where they leave needs a fare of 0.
- Fuel that's left at the end stays with the yacht, and isn't credited.
- Of the refusals for fuel, the first leg whose own burn and reserve don't fit is reported ahead of a
  first port with no fuel, and that ahead of the first run of legs that needs too much.
- The yacht starts with no cans. They're bought once, enough for the leg that uses most.
- No figure has an upper limit, but a delivery is refused if its arithmetic doesn't fit in 64 bits.
  That includes the litres for a run of legs to the next port with fuel or, with `cheapest_fuel`, to
  the next that's as cheap.
