import ./amounts { Money, Price }
import ./delivery { CrewRule, Hundredths, Leg, Name, Person, Practice, Rates, Yacht }
import ./quote { Expenses }

fn person(name: Name, day_rate: Price, fares: List<(Text, Price)>) -> Person {
  Person { name, day_rate, fares_home: Map.of_pairs(fares) }
}

// The first leg is 40 + 8 hours, and the second is 6 + 8 + 2, so they share day 3.
fn to_knysna() -> Delivery {
  Delivery {
    yacht: Yacht {
      name: "Petrel",
      tank_litres: 40,
      litres_per_hour: 2.5,
      litres_aboard: 15,
      max_cans: 2,
    },
    from: "Cape Town",
    port_fee: 100,
    legs: [
      Leg {
        to: "Mossel Bay",
        miles: 240,
        sail_knots: 5,
        motor_knots: 7,
        motoring_percent: 50,
        port_fee: 350,
      },
      Leg {
        to: "Knysna",
        miles: 48,
        sail_knots: 5,
        motor_knots: 6,
        motoring_percent: 100,
        port_hours: 6,
        fuel_per_litre: 25,
        port_fee: 420.50,
      },
    ],
    crew: [
      person("Thandi", 2000, [("Knysna", 700)]),
      person("Pieter", 900, [("Knysna", 0)]),
      person("Aisha", 800, [("Mossel Bay", 450), ("Knysna", 600)]),
      person("Sipho", 800, []),
    ],
    rates: Rates { fuel_per_litre: 21.95, fuel_can: 300, provisions_per_day: 180 },
  }
}

test "a quote that was worked by hand" {
  quote = price(to_knysna())
  expect quote.legs.map(leg => (leg.crew_aboard, leg.fuel.bought)) == [(3, 45), (2, 14)]
  expect quote.crew.map(member => member.stint.days()) == [3, 3, 3]
  expect quote.fixed_fee == 11_100
  expect quote.expenses == Expenses {
    fuel: 1337.75,
    cans: 300,
    provisions: 1620,
    port_fees: 870.50,
    travel_home: 1150,
    total: 5278.25,
  }

  expect quote.total == 16_378.25
}

test "a leg that's all sailing needs no motoring speed" {
  var trip = to_knysna()
  trip.legs[0] = Leg { ..trip.legs[0], motor_knots: 0, motoring_percent: 0 }
  quote = price(trip)
  expect quote.legs[0].timing.sea_hours == 48 and quote.legs[0].timing.weather_hours == 10
  expect quote.legs.map(leg => (leg.fuel.need.burn, leg.fuel.bought)) == [(0, 0), (20, 9)]
  expect quote.cans == 0
  expect quote.fixed_fee == 14_000 and quote.expenses.total == 4225.50 and quote.total == 18_225.50
}

test "a port with fuel starts the reserve's count again, even if she buys nothing there" {
  var trip = to_knysna()
  trip.yacht = Yacht { ..trip.yacht, tank_litres: 74, litres_aboard: 74 }
  expect price(trip).legs.map(leg => (leg.fuel.bought, leg.fuel.left_over)) == [(0, 24), (0, 4)]
}

test "a hand who joins later stays aboard for a leg that requires fewer" {
  var trip = to_knysna()
  trip.legs = [("Hout Bay", 20), ("Mossel Bay", 230), ("Sedgefield", 40), ("Knysna", 200)].map(
    ((to, miles)) => Leg { to, miles, sail_knots: 5, motor_knots: 5, motoring_percent: 0 }
  )

  quote = price(trip)
  expect quote.legs.map(leg => leg.crew_required) == [2, 3, 2, 3]
  expect quote.legs.map(leg => leg.crew_aboard) == [2, 3, 3, 3]
  expect quote.crew.map(member => member.joins_at) == ["Cape Town", "Cape Town", "Hout Bay"]
}

test "she can sail alone by a rule with a crew of 1" {
  var trip = to_knysna()
  trip.practice.crew_rules = [CrewRule { from_miles: 0, crew: 1 }]
  quote = price(trip)
  expect quote.crew.map(member => member.name) == ["Thandi"]
  expect quote.fixed_fee == 6000 and quote.expenses.total == 3748.25 and quote.total == 9748.25
}

test "a leg with no rule isn't said to need a crew of 1, even if nobody is listed" {
  trip = Delivery { ..to_knysna(), crew: [], practice: Practice { crew_rules: [] } }
  expect price(trip) fails :no_crew_rule(0, 240)
}

test "a missing fare isn't taken to be free" {
  var trip = to_knysna()
  trip.crew[2] = person("Aisha", 800, [("Knysna", 600)])
  expect price(trip) fails :no_fare_home("Aisha", "Mossel Bay")
}

test "missing hours aren't taken to be 0" {
  var trip = to_knysna()
  trip.crew[2].hours_home["Knysna"] = 30
  expect price(trip) fails :no_hours_home("Aisha", "Mossel Bay")
}

// Aisha leaves at 08:00, with 16 hours of a paid day left.
test "travel days and their pay are given apart from the pay aboard" {
  (hours, days) = each((0, 0), (1, 0), (16, 0), (17, 1), (40, 1), (41, 2))
  var trip = to_knysna()
  trip.crew[2].hours_home["Mossel Bay"] = hours
  aisha = price(trip).crew[2]
  expect aisha.travel_days == days and aisha.travel_pay == Money(800 * days)
  expect aisha.stint.days() == 3 and aisha.pay == 2400 and aisha.provisions == 540
}

test "a journey whose hours or pay don't fit is refused" {
  var trip = to_knysna()
  trip.crew[0].hours_home["Knysna"] = each(Int.max_value(), Int.max_value() / 2)
  expect price(trip) fails :too_large
}

test "a huge journey that nobody makes isn't too large" {
  var trip = to_knysna()
  trip.crew[3].fares_home["Knysna"] = 600
  trip.crew[2].hours_home["Mossel Bay"] = 0
  for place in [2, 3] { trip.crew[place].hours_home["Knysna"] = Int.max_value() }
  expect price(trip) == price(to_knysna())
}

test "a price that doesn't fit is refused" {
  var trip = to_knysna()
  trip.port_fee = Money.units(Int.max_value())
  expect price(trip) fails :too_large
}

test "a huge speed that isn't used isn't too large, even beyond the ordinary sizes" {
  var trip = Delivery { ..to_knysna(), port_fee: 2_000_000 }
  trip.legs[0].motoring_percent = 0
  before = price(trip)
  trip.legs[0].motor_knots = Hundredths.units(Int.max_value())
  trip.legs[1].sail_knots = Hundredths.units(Int.max_value())
  expect price(trip) == before
}

// Each leg takes 10,000 + 30,000 + 90,000 hours, and burns 3,000,000 litres.
test "the dearest ordinary delivery is priced" {
  leg = Leg {
    to: "Knysna",
    miles: 30_000,
    sail_knots: 1,
    motor_knots: 1,
    motoring_percent: 100,
    port_hours: 10_000,
    port_fee: 1_000_000,
  }

  var trip = Delivery {
    yacht: Yacht {
      name: "Petrel",
      tank_litres: 0,
      litres_per_hour: 100,
      max_cans: 12_000_000,
      can_litres: 1,
    },
    from: "Cape Town",
    port_fee: 1_000_000,
    legs: List.filled(1000, leg),
    crew: List.filled_by(100, place => person("Hand {place}", 1_000_000, [("Knysna", 1_000_000)])),
    rates: Rates { fuel_per_litre: 1_000_000, fuel_can: 1_000_000, provisions_per_day: 1_000_000 },
    practice: Practice {
      start_hour: 23,
      weather_percent: 300,
      reserve_percent: 300,
      min_reserve_litres: 10_000,
      crew_rules: [CrewRule { from_miles: 0, crew: 100 }],
    },
  }

  quote = price(trip)
  days = 100 * 5_416_668
  litres = 1000 * 3_000_000 + 9_000_000
  expect quote.fixed_fee == Money(1_000_000 * days)
  expect quote.expenses.total == Money(1_000_000 * (litres + 12_000_000 + days + 1001 + 100))

  // They leave at 15:00, so 1,000 hours reach into 42 more days.
  for edit hand in trip.crew { hand.hours_home["Knysna"] = 1000 }
  expect price(trip).fixed_fee == Money(1_000_000 * (days + 100 * 42))

  // With fuel only at the first port, the last leg's reserve is three times the whole burn.
  for edit later in trip.legs[1..] { later.fuel_on_sale = false }
  trip.yacht.max_cans = 12_000_000_000
  expect price(trip).legs[999].fuel.left_over == 9_000_000_000
}
