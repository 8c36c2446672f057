import ./delivery { Practice }

const four: List<Text> = ["Thandi", "Pieter", "Aisha", "Sipho"]

// At 5 knots with no weather, 120 miles take a day. The first leg starts at 08:00.
fn stints(lengths: [Positive], names: [Text]) -> List<Stint> {
  practice = Practice { weather_percent: 0 }
  legs = lengths.map(miles => {
    Leg { to: "Knysna", miles, sail_knots: 5, motor_knots: 5, motoring_percent: 0 }
  })

  people = names.map(name => Person { name, day_rate: 900 })
  plan(legs, schedule.plan(legs, practice), people, practice.crew_rules)
}

test "the usual crew is 2, then 3 from 200 miles and 4 from 1,000" {
  rules = Practice {}.crew_rules
  expect [1, 199, 200, 999, 1000, 30_000].map(miles => required(miles, rules)) == [2, 2, 3, 3, 4, 4]
}

test "the strictest rule wins, and with no rule there's no answer" {
  rules = [CrewRule { from_miles: 500, crew: 2 }, CrewRule { from_miles: 100, crew: 5 }]
  expect [99, 100, 500].map(miles => required(miles, rules)) == [none, 5, 5]
  expect required(5000, []) is none
}

test "three short hops on one day are one day's work" {
  expect stints([10, 10, 10], four).map(stint => stint.days()) == [1, 1]
}

test "a hand joins for the first leg that needs them, and leaves after the last" {
  expect stints([120, 240, 120, 1200, 120], four) == [
    Stint { first_leg: 0, last_leg: 4, first_day: 1, last_day: 16 },
    Stint { first_leg: 0, last_leg: 4, first_day: 1, last_day: 16 },
    Stint { first_leg: 1, last_leg: 3, first_day: 2, last_day: 15 },
    Stint { first_leg: 3, last_leg: 3, first_day: 5, last_day: 15 },
  ]
}

test "a leg that the list can't crew is refused" {
  expect stints([120, 1000], four[..3]) fails :too_few_crew(1, 4, 3)
  expect stints([1], []) fails :too_few_crew(0, 2, 0)
}

test "one person can't fill two places" {
  expect stints([120], ["Zoë", "Pieter", " ZOË"]) fails :listed_twice(" ZOË")
}
