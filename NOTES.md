# Notes

## Rules that must always hold
1. Every leg that's quoted has at least the crew that a rule gives for its length, and nobody sails
   alone unless a rule says so.
2. Nobody is paid twice for one day, and no day aboard or on the journey home goes unpaid.
3. Everyone who sails gets one trip home, from the port where they leave. Nobody who sails and has
   `hours_home` is quoted without their hours from that port.
4. No fuel is bought where none is sold, and every leg starts with its burn and reserve, within the
   tanks and permitted cans. So it ends with at least `reserve_percent` of all that's been burned since
   the last port with fuel, or the first port. A delivery is refused for fuel just when no plan can do
   all that.
5. Fuel left over is never bought again: she buys no more litres in all than the passage needs.
6. With `cheapest_fuel`, no plan that keeps rule 4 costs less in fuel and cans.
7. The fixed fee holds no expenses, expenses carry no markup, and the total is just those two.
8. A speed that isn't used never changes a quote.
9. `fuel_on_sale`, `min_reserve_litres` and `cheapest_fuel` never change the fixed fee.
10. `hours_home` never changes an expense.
11. Retyping a port with other capitals, spacing or invisible characters, or an accent typed another
    way, never changes a figure or loses a fare. The exception is the Turkish dotless i, which doesn't
    match I, so retyping Aydın as AYDIN does lose its fare.

## Other rules

### Crew and pay
- If several crew rules cover a leg, the one with the largest crew applies.
- People are taken from the top of the crew list. Each is aboard for the time in port before their
  first leg. They stay aboard, paid, between two legs that need them, even if a fare home would cost
  less.
- A day is a calendar day at the first port. Time zones are ignored, and any part of a day is paid
  and provisioned in full. Arriving at midnight doesn't start another day.
- Time in port and time allowed for weather are paid and provisioned.
- The trip out to the yacht isn't priced, even for a hand who joins at a later port.

### Fuel
- Time in port burns no fuel.
- The yacht starts with no cans. They're bought once, enough for the leg that uses most.
- Fuel that's left at the end stays with the yacht, and isn't credited.
- Of the refusals for fuel, the first leg whose own burn and reserve don't fit is reported ahead of a
  first port with no fuel, and that ahead of the first run of legs that needs too much.

### Names and ports
- Names that are only nearly alike are two people or two ports. That goes for O'Neil and O’Neil,
  Lüderitz and Luderitz, Mossel Bay and MosselBay, and a lookalike letter from another alphabet.
- A name, port or currency that has only spaces and invisible characters is blank, and is rejected.
- A person's `fares_home` and `hours_home` are checked for wrong input even at ports where they don't
  leave, and even if they don't sail at all.
- A tab or line break is at the end of a name if only spaces and invisible characters are beyond it.
  The spaces themselves are still printed.
- A sign that sets the direction of text as a letter does, such as the Arabic question mark, counts as a
  right-to-left letter.

### Figures
- Money is never rounded.
- No figure has an upper limit, but a delivery is refused if its arithmetic doesn't fit in 64 bits.
  That includes the litres for a run of legs to the next port with fuel or, with `cheapest_fuel`, to
  the next that's as cheap.
