# Yacht Delivery Quote

This program tells a skipper what to charge for sailing someone else's yacht between ports. She enters
the yacht, the legs of the passage, her crew and her rates. It works out the days at sea, an allowance
for weather, the crew that each leg needs, and the fuel and cans to buy.

The quote has two parts. Her fixed fee covers everyone's days, aboard and travelling home, and she pays
her hands out of it. The expenses are charged at cost, and are fuel, cans, provisions, port fees and
fares home. If the delivery can't be done as it was entered, it's refused with the reason.

It's a Stet library, with a small command that drives it.

## Getting a quote

Describe the delivery in a JSON file. This one is [examples/knysna.json](examples/knysna.json):

```json
{
  "yacht": {"name": "Petrel", "tank_litres": 40, "litres_per_hour": 2.5,
            "litres_aboard": 15, "max_cans": 2},
  "from": "Cape Town",
  "port_fee": 100,
  "legs": [
    {"to": "Mossel Bay", "miles": 240, "sail_knots": 5, "motor_knots": 7,
     "motoring_percent": 50, "port_fee": 350},
    {"to": "Knysna", "miles": 48, "sail_knots": 5, "motor_knots": 6,
     "motoring_percent": 100, "port_hours": 6, "fuel_per_litre": 25, "port_fee": 420.50}
  ],
  "crew": [
    {"name": "Thandi", "day_rate": 2000, "fares_home": {"Knysna": 700}},
    {"name": "Pieter", "day_rate": 900, "fares_home": {"Knysna": 0}},
    {"name": "Aisha", "day_rate": 800, "fares_home": {"Mossel Bay": 450}}
  ],
  "rates": {"fuel_per_litre": 21.95, "fuel_can": 300, "provisions_per_day": 180}
}
```

From this folder, build the command and give it the file:

```sh
stet build
tmp/main examples/knysna.json
```

It prints this quote:

```text
Delivery of Petrel

Leg                      Miles  In port  At sea  Weather  Days  Crew
Cape Town to Mossel Bay    240       0h  1d 16h       8h   1-3     3
Mossel Bay to Knysna        48       6h      8h       2h     3     2

Litres, leaving  Aboard  Buy  Burn  Left  Cans    Cost
Cape Town            15   45    50    10     1  987.75
Mossel Bay           10   14    20     4     0  350.00

Crew    Joins at   Leaves at   Days
Thandi  Cape Town  Knysna       1-3
Pieter  Cape Town  Knysna       1-3
Aisha   Cape Town  Mossel Bay   1-3

Fixed fee                                      ZAR
  Thandi, 3 days at 2,000.00              6,000.00
  Pieter, 3 days at 900.00                2,700.00
  Aisha, 3 days at 800.00                 2,400.00
Total fixed fee                          11,100.00

Expenses, estimated and charged at cost
  Fuel                                    1,337.75
  Fuel cans (1)                             300.00
  Provisions                              1,620.00
  Port fees                                 870.50
  Thandi, home from Knysna                  700.00
  Pieter, home from Knysna                    0.00
  Aisha, home from Mossel Bay               450.00
Total expenses                            5,278.25

Estimated total                          16,378.25
```

The first leg is over 200 miles, so it needs a crew of three, and Aisha goes home when it ends. The two
legs share day 3, which is paid once. For an ocean crossing, try examples/grenada.json, and for a hand
who joins on the way, try examples/swakopmund.json.

With no file, the command reads standard input. It exits with 1 if the delivery is refused, 2 if the
input is wrong or can't be read, and 3 if the quote can't be written.

## What to enter

A field that has no default has to be given.

| Field | What it holds | Default |
|-|-|-|
| `yacht.name` | The yacht's name | |
| `yacht.tank_litres` | What all of the tanks hold together | |
| `yacht.litres_per_hour` | What the engine burns | |
| `yacht.litres_aboard` | What's in the tanks at the start | 0 |
| `yacht.max_cans` | How many fuel cans the owner permits | 0 |
| `yacht.can_litres` | What one can holds | 20 |
| `from` | The first port | |
| `port_fee` | The first port's fee | 0 |
| `legs[].to` | The port where the leg ends, and the next one starts | |
| `legs[].miles` | Its length in nautical miles | |
| `legs[].sail_knots`, `legs[].motor_knots` | The speeds under sail and under engine | |
| `legs[].motoring_percent` | The share of the time under way that's spent motoring | |
| `legs[].port_hours` | The time in port before leaving | 0 |
| `legs[].port_fee` | The fee on arrival | 0 |
| `legs[].weather_percent` | This leg's own allowance for weather | The one in `practice` |
| `legs[].fuel_on_sale` | Whether fuel is sold where the leg starts | true |
| `legs[].fuel_per_litre` | The price of fuel there | The one in `rates` |
| `crew[].name`, `crew[].day_rate` | Each person and their pay, with the skipper first | |
| `crew[].fares_home` | Their fare home, by the port where they might leave | Empty |
| `crew[].hours_home` | The hours that their journey home takes, by port | Empty |
| `rates.fuel_per_litre` | The usual price of fuel | |
| `rates.fuel_can` | The price of an empty can | |
| `rates.provisions_per_day` | The cost of a day's provisions for one person | |
| `rates.currency` | The label for every price | "ZAR" |
| `practice.start_hour` | The hour when work starts on the first day | 8 |
| `practice.weather_percent` | The extra time for weather, as a share of the time under way | 20 |
| `practice.reserve_percent` | The fuel to keep in reserve, as a share of what's burned | 20 |
| `practice.min_reserve_litres` | The least reserve for any leg | 0 |
| `practice.cheapest_fuel` | Whether to buy ahead where that costs less | false |
| `practice.crew_rules` | The crew that a leg needs, by its length | The usual crew, below |

Prices, knots and `litres_per_hour` can have two decimal places, and other numbers are whole. Both
speeds must be given, but one that isn't used may be 0: `sail_knots` when `motoring_percent` is 100,
and `motor_knots` when it's 0.

## How a quote is worked out

These are the main rules, and [NOTES.md](NOTES.md) has the finer ones.

### The crew

The usual crew is 2, then 3 from 200 miles and 4 from 1,000, counting the skipper. She can give her own
`crew_rules`, as in `[{"from_miles": 0, "crew": 2}, {"from_miles": 300, "crew": 3}]`. Her list replaces
the usual one, and the delivery is refused if a leg is shorter than every rule's `from_miles`. To sail
alone, she gives a rule with a `crew` of 1.

### Going home

Everyone who sails needs a fare home from the port where they leave. A missing fare is refused, so
someone who lives there needs a fare of 0.

To pay for the journey too, give its hours in `hours_home`, as in `{"Grenada": 40}`. Only the port where
they leave counts. If someone who sails has any `hours_home`, but none from that port, the delivery is
refused. Hours of 0 count as given, and with no `hours_home` they get no travel pay. A port that's in
their `hours_home` but not in their `fares_home` is wrong input.

The journey starts as their last leg ends. Each calendar day that it reaches after their last day
aboard is a travel day, which is paid in full at their day rate and isn't provisioned. Getting home at
midnight doesn't start another day. So for someone who leaves at 08:00, 16 hours add no day, and 17 add
one. Anyone with travel days has a second line in the fixed fee, such as
`Thandi, 2 travel days at 2,200.00`.

### The fuel reserve

Every leg has to start with the fuel that it will burn, and a reserve. The reserve is `reserve_percent`
of everything burned since the last port with fuel on sale, or the first port, including that leg. It's
rounded up once, and is `min_reserve_litres` if that's more. A port with fuel starts the count again,
even if she buys nothing there. A reserve isn't burned, so the reserves of several legs don't add up. A
passage with no motoring only has a reserve if she gives `min_reserve_litres`.

Time allowed for weather burns no fuel, even on a leg that's all motoring. The reserve is what covers
it, so to carry more fuel for bad weather, raise `reserve_percent`.

### Buying fuel

At each port with fuel she buys the least that lets every leg, as far as the next such port or the
end, start with its burn and its reserve. What the tanks can't hold goes in cans. The delivery is
refused if she can't carry that much, even if the burn alone would fit. It's also refused if the first
port has no fuel and too little is aboard. A leg whose `fuel_on_sale` is false can't have a
`fuel_per_litre`, and shows `-` under Buy.

With `cheapest_fuel`, she buys so that fuel and cans together cost the least possible. Among equally
cheap plans she takes the one with the fewest cans, then the one that buys least at the first port,
then least at the second, and so on. That choice never decides whether there's enough fuel.

### Matching names and ports

Two names are the same if they differ only in case, spacing, invisible characters or how an accent was
typed. A crew list that has the same name twice is refused. Ports are matched in that way too, between
the legs, `fares_home` and `hours_home`. Two spellings of one port in someone's `fares_home`, or in their
`hours_home`, are wrong input. Quotes and refusals use the leg's spelling.

There's one limit: the Turkish dotless i doesn't match I. So Işık and IŞIK are two people, and a fare
from AYDIN isn't found for Aydın.

### Printing names

A name, port or currency is printed without characters that only set the direction of text, and without
tabs and line breaks at either end. Any other control character is shown as `�` in a quote, and the
command escapes it in a refusal, unless it's a tab. The library's `Quote` and `Refusal` keep names as
they were entered.

A line of a quote that has right-to-left letters, as in Hebrew or Arabic, gets invisible left-to-right
marks (U+200E), which keep each cell under its heading. A refusal gets no marks, and nor does a line
with no such letters. So if one name on such a line ends in an Arabic figure and the next cell starts
with one, those two figures are seen to change places.

## Using the library

Add this folder to your project with `stet add DIR sea/yacht_quote`.

```stet
import sea/yacht_quote { Delivery, Leg, Person, Rates, Yacht }

fn main() {
  quote = yacht_quote.price(Delivery {
    yacht: Yacht { name: "Petrel", tank_litres: 80, litres_per_hour: 2.5 },
    from: "Cape Town",
    legs: [Leg { to: "Saldanha", miles: 62, sail_knots: 6, motor_knots: 6, motoring_percent: 40 }],
    crew: [
      Person { name: "Thandi", day_rate: 2000, fares_home: Map.of_pairs([("Saldanha", 250)]) },
      Person { name: "Pieter", day_rate: 900, fares_home: Map.of_pairs([("Saldanha", 250)]) },
    ],
    rates: Rates { fuel_per_litre: 21.95, fuel_can: 300, provisions_per_day: 180 },
  })
  Console.print("{quote.fixed_fee} plus about {quote.expenses.total}")  // 2900.00 plus about 1167.30
}
```

`price` returns a [Quote](src/quote.stet) or fails with a [Refusal](src/refusal.stet), and `to_text`
lays a quote out as the command does. The types rule out what the command calls wrong input, so
building a `Leg` that uses a speed of 0, or prices fuel that isn't on sale, panics. So does giving a
`Person` two spellings of one port, or hours home from a port that they have no fare from. Check figures
from outside first, or read them with `json.decode_strict`. Plain `json.decode` skips a misspelled
field, which can leave a cost out. A `Person`'s ports are all checked at each change, so fill a long map
before you give it to them.

Each of a quote's `crew` has their `travel_days` and `travel_pay`, apart from `pay`, which is for their
days aboard. The fixed fee is the sum of both kinds of pay.

## What's proved

`stet prove` shows that the following hold for every input, and not just for those that were tried.

### Every quote

These hold for every quote that `price` returns ([src/rules.stet](src/rules.stet)):

- Its yacht, currency, ports, miles and day rates are the ones that were entered.
- Each leg's hours at sea, hours for weather, litres burned and litres in reserve follow from what was
  entered, rounded up. The legs run on from the start hour without a gap.
- Every leg has at least the crew that the rules require for its length, and its figures for crew
  required and crew aboard are right. Some rule covers every leg, and a leg is only sailed alone if a
  rule with a crew of 1 covers it.
- Each person joins for the first leg that needs them and leaves after the last, at the ports and on
  the days given. Nobody sails whom no leg needs.
- No name is listed twice, and each person is paid one day's rate for each date from their first hour
  aboard to their last. That covers every hour of every leg that they sail.
- Each day of a journey home is paid once at the person's day rate, either as their last day aboard or
  as a travel day. That's for the hours in their `hours_home` from the port where they leave, and
  nobody who has any `hours_home` is quoted without those. Only days aboard are provisioned.
- Every leg starts with enough fuel for its motoring and its reserve, within the tanks and permitted
  cans. That motoring doesn't include the time allowed for weather. No spare can is bought, and no
  fuel is bought where none is sold.
- Every leg ends with at least `reserve_percent` of all that's been burned since the last port with
  fuel, or the first port.
- Fuel left after a leg is carried over to the next, and no plan buys fewer litres in all. A plan is
  any choice of whole litres and cans that starts every leg with its burn and reserve, within the
  tanks and permitted cans, and buys only where fuel is sold ([src/passage.stet](src/passage.stet)).
- Without `cheapest_fuel`, each port's purchase is just what she lacks to reach the next port with
  fuel, or the end.
- With `cheapest_fuel`, no plan costs less in fuel and cans, and ties are settled as described above.
- Each person who sails has one fare home, which is theirs from the port where they leave.
- The fixed fee is the crew's pay, aboard and travelling home. Each expense is its quantity at the
  price entered, and the total is the fee plus the expenses.

### Refusals

These hold of refusals ([src/reasons.stet](src/reasons.stet)):

- A delivery is refused if no crew rule covers a leg, if a leg needs more crew than are listed, if
  there's no plan for the fuel, if a name is listed twice, or if a fare or hours home that are needed
  are missing.
- It's only refused for fuel if there's no plan, with or without `cheapest_fuel`.
- A refusal for want of a crew rule names the first leg that has none. A missing fare or missing
  hours are only reported if every leg has a crew rule, and missing hours only if that person has
  their fare.
- The reason that's given is true, down to its leg, names and figures. For "too large", it's only
  proved that the delivery is beyond the sizes below.
- Any other delivery is priced, unless it's refused as too large. That never happens within the sizes
  below ([src/ordinary.stet](src/ordinary.stet)). They aren't limits, but the proof stops there.

| Figure | Proved for |
|-|-|
| Legs, and people on the crew list | Up to 1,000 and 100 |
| A leg | Up to 30,000 miles at 1 to 100 knots, with up to 10,000 hours in port. A speed that isn't used can be any figure, or 0 |
| Allowances for weather and reserve fuel | Up to 300% |
| The least reserve | Up to 10,000 litres |
| Fuel under engine | Up to 100 litres an hour |
| Each journey in `hours_home` | Up to 1,000 hours |
| Each price, rate, fee and fare | Up to 1,000,000 |

### Changing a delivery

These hold when a delivery is changed, and is priced both before and after
([src/changes.stet](src/changes.stet)):

- Changing a speed that isn't used never changes the quote. Within the sizes above, it can't get the
  delivery refused either.
- Changing the fuel settings (`fuel_on_sale`, `min_reserve_litres` and `cheapest_fuel`) never changes
  the fixed fee.
- Changing `hours_home` never changes the expenses, the legs, the fuel, or anyone's days and pay aboard.

### The command

No input makes the command panic. Once its command line is accepted, it exits with 1, 2 or 3 just as
described above, and otherwise with 0, having printed the quote for the delivery that it read.

## What's only tested

- Reading the JSON, the defaults, laying out a quote and wording a refusal are tested by examples. The
  proofs start at the `Delivery` and stop at the `Quote` or `Refusal`, so they don't show that a
  misspelled field is rejected, or that a figure is printed in the right column. The three quotes in
  examples/ are compared in full.
- That a pasted name prints as it reads is tested on generated names, in each place that prints one.
  The padding of columns and the replacing of control characters are compared with those of Stet's own
  tables, on generated names too.
- That cells stay under their headings is tested on names in Hebrew and Arabic, by a model of the main
  rules of direction in Unicode.
- Telling whether a name is blank, or a name or port is the same as another, is tested on ones that are
  retyped with other capitals, spaces, accents and invisible characters. So is that retyping a port
  changes no figure. The proofs about crew, pay and fares rely on that matching. One person who's
  entered under two spellings that don't match is taken for two, and so is counted and paid twice.
- Beyond the sizes above, examples test that a delivery is priced if its arithmetic fits in 64 bits and
  refused if it doesn't, and that a speed or a journey that isn't used doesn't make it too large.
  The built command is run on 100,000 legs, with and without the fuel settings and `hours_home`, with no
  fuel on the way, and with ports in Hebrew.

Quotes and refusals are also compared with a slow model on generated passages, as a second opinion on
the proved rules. On tiny passages, the cheapest plan is compared with every plan that there is.

## Finding your way in the code

Run `stet test` after an edit. A change has to pass `stet prove --thorough`, and then
`stet test --thorough --scripts`.

| To see | Read these in src/ |
|-|-|
| What goes in and what comes out | delivery.stet, quote.stet and refusal.stet |
| The steps from one to the other | pricing.stet, which calls schedule, crew, refuelling, pay, itinerary and expenses |
| How fuel is planned | passage.stet, runs.stet, fuel.stet and cheapest.stet |
| How a quote is printed | report.stet and columns.stet |
| What's proved | rules.stet, which says where each rule is kept, and reasons.stet, changes.stet and ordinary.stet. The lemmas are in proofs/ |
| What's tested | The .tests file beside each module, model.tests for the slow model, and command/ for the command's answers by subject |
