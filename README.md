# Yacht Delivery Quote

A Stet library, with a small command, that prices sailing someone else's yacht between ports. From
the legs, the yacht and the skipper's rates it works out sea days, weather allowances, crew, fuel and
cans. The quote gives her fixed fee (everyone's days) apart from the expenses that she charges at
cost (fuel, cans, provisions, port fees and trips home).

## The command

    stet build
    tmp/main examples/knysna.json

That prints [examples/knysna.txt](examples/knysna.txt). For an ocean crossing, try
examples/grenada.json. With no file, it reads standard input. It exits with 1 if the delivery is
refused, 2 if the input is wrong or can't be read, and 3 if the quote can't be written.

| Field | What it holds. Those in brackets can be left out |
|-|-|
| `yacht` | `name`, `tank_litres`, `litres_per_hour` under engine, [`litres_aboard`: 0], [`max_cans`: 0], [`can_litres`: 20] |
| `from`, [`port_fee`: 0] | The first port, and its fee |
| `legs` | For each: `to`, nautical `miles`, `sail_knots`, `motor_knots`, `motoring_percent` of the time under way, [`port_hours` before leaving: 0], [`port_fee` on arrival: 0], and its own [`weather_percent`] or [`fuel_per_litre`] |
| `crew` | The skipper and then her hands, each with `name`, `day_rate` and [`fares_home`] by port |
| `rates` | `fuel_per_litre`, `fuel_can`, `provisions_per_day` for one person, [`currency`: "ZAR"] |
| [`practice`] | [`start_hour`: 8], [`weather_percent`: 20], [`reserve_percent` of fuel: 20], and [`crew_rules`], a list of `{"from_miles": 200, "crew": 3}`. The usual crew is 2, then 3 from 200 miles and 4 from 1,000 |

Prices, knots and `litres_per_hour` can have two decimal places, and other numbers are whole.
[NOTES.md](NOTES.md) has the finer rules and the open questions.

## The library

Add this folder to your project with `stet add DIR sea/yacht_quote`.

```stet
import sea/yacht_quote { Delivery, Leg, Person, Rates, Yacht }

fn main() {
  quote = yacht_quote.price(Delivery {
    yacht: Yacht { name: "Petrel", tank_litres: 80, litres_per_hour: 2.5 },
    from: "Cape Town",
    legs: [Leg { to: "Saldanha", miles: 62, sail_knots: 6, motor_knots: 6, motoring_percent: 40 }],
    crew: [
      Person { name: "Thandi", day_rate: 2000, fares_home: Map.of_pairs([("Saldanha", 250)]) },
      Person { name: "Pieter", day_rate: 900, fares_home: Map.of_pairs([("Saldanha", 250)]) },
    ],
    rates: Rates { fuel_per_litre: 21.95, fuel_can: 300, provisions_per_day: 180 },
  })
  Console.print("{quote.fixed_fee} plus about {quote.expenses.total}")  // 2900.00 plus about 1167.30
}
```

`price` returns a [Quote](src/quote.stet) or fails with a [Refusal](src/refusal.stet), and `to_text`
lays a quote out as the command does.

## What's proved

These hold for every quote that `price` returns ([src/rules.stet](src/rules.stet)):

- Every leg has at least the crew that the rules require for its length.
- Nobody is listed twice, and each person is paid one day's rate for each date from their first hour
  aboard to their last. That covers every hour of every leg that they sail.
- Every leg starts with the fuel that it needs, within the tanks and permitted cans, so one that needs
  more is refused.
- Each leg starts with what the one before it left, and only the shortfall is bought.
- Each person who sails has one fare home, which is theirs from the port where they leave.
- The fixed fee is the crew's pay, each expense is its quantity at the price entered, and the total is
  the fee plus the expenses.

It's also proved that no input makes the command panic.

## What's only tested

Working out a leg's hours and litres, that nobody is aboard longer than needed, that no spare can is
bought, and that a workable delivery isn't refused are compared with a slow model on generated
passages. Reading the JSON and laying out the text are tested by examples, and the built command on
100,000 legs.
