import ./src/examples { knysna, knysna_quote }

const readme: Str = embed "README.md"

// src/main.tests checks that the command prints that quote for that input.
test "README.md shows the Knysna example and its quote as they are" {
  expect readme.contains("```json\n{knysna}```") and readme.contains("```text\n{knysna_quote}```")
}

// It takes 11 + 3 hours on one day, and 11 + 3 litres.
test "the library's example in README.md" {
  priced = price(Delivery {
    yacht: Yacht { name: "Petrel", tank_litres: 80, litres_per_hour: 2.5 },
    from: "Cape Town",
    legs: [Leg { to: "Saldanha", miles: 62, sail_knots: 6, motor_knots: 6, motoring_percent: 40 }],
    crew: [
      Person { name: "Thandi", day_rate: 2000, fares_home: Map.of_pairs([("Saldanha", 250)]) },
      Person { name: "Pieter", day_rate: 900, fares_home: Map.of_pairs([("Saldanha", 250)]) },
    ],
    rates: Rates { fuel_per_litre: 21.95, fuel_can: 300, provisions_per_day: 180 },
  })

  expect priced.fixed_fee == 2900 and priced.expenses.total == 1167.30
  expect to_text(priced).contains("Thandi, 1 day at 2,000.00")
  expect to_text(priced).ends_with(" 4,067.30\n")
}
