import ./passage { sailing, sloop }

test "only the hours under engine burn fuel" {
  leg = Leg { to: "Knysna", miles: 240, sail_knots: 5, motor_knots: 7, motoring_percent: 50 }
  expect need(leg, 0, sloop, Practice {}) == Need { burn: 50, with_reserve: 60 }
  expect need(Leg { ..leg, miles: 241 }, 0, sloop, Practice {})
    == Need { burn: 51, with_reserve: 62 }
  expect need(Leg { ..leg, motoring_percent: 0 }, 0, sloop, Practice {})
    == Need { burn: 0, with_reserve: 0 }
}

test "a leg's reserve is its percentage or the least reserve, whichever is more" {
  leg = Leg { to: "Knysna", miles: 240, sail_knots: 5, motor_knots: 7, motoring_percent: 50 }
  expect need(leg, 0, sloop, Practice { min_reserve_litres: 9 }).with_reserve == 60
  expect need(leg, 0, sloop, Practice { min_reserve_litres: 11 }).with_reserve == 61
  expect need(Leg { ..leg, motoring_percent: 0 }, 0, sloop, Practice { min_reserve_litres: 9 })
    == Need { burn: 0, with_reserve: 9 }
  expect need(leg, 0, sloop, Practice { min_reserve_litres: Int.max_value() }) fails :too_large
}

test "the percentage is of the earlier legs' burn too, and is rounded up once" {
  leg = Leg { to: "Knysna", miles: 241, sail_knots: 5, motor_knots: 7, motoring_percent: 50 }
  expect need(leg, 49, sloop, Practice {}) == Need { burn: 51, with_reserve: 71 }
  expect need(leg, 50, sloop, Practice {}) == Need { burn: 51, with_reserve: 72 }
  expect need(Leg { ..leg, motoring_percent: 0 }, 50, sloop, Practice {})
    == Need { burn: 0, with_reserve: 10 }
  expect need(leg, Int.max_value(), sloop, Practice {}) fails :too_large
}

test "a reserve that wasn't burned goes toward the next leg" {
  stops = plan(sailing([(50, 60), (50, 60), (5, 6), (10, 12)], sloop))
  expect stops.map(stop => stop.bought) == [60, 50, 0, 7]
  expect stops.map(stop => stop.left_over) == [10, 10, 5, 2]
}

test "the owner's fuel is used first" {
  stops = plan(sailing([(30, 36), (50, 60)], Yacht { ..sloop, litres_aboard: 80 }))
  expect stops.map(stop => stop.bought) == [0, 10]
}

test "cans take what the tanks can't, and are bought once" {
  stops = plan(sailing([(100, 100), (101, 101), (141, 141), (120, 120)], sloop))
  expect stops.map(stop => stop.cans) == [0, 1, 3, 1]
  expect cans_to_buy(stops) == 3
}

test "fuel left over can still be in cans on a leg that needs none" {
  expect plan(sailing([(30, 150), (0, 0)], sloop)).map(stop => stop.cans) == [3, 1]
}

test "a leg is refused at one litre more than the yacht can carry" {
  expect plan(sailing([(150, 160)], sloop))[0].cans == 3
  expect plan(sailing([(1, 2), (150, 161)], sloop)) fails :too_much_fuel(1, 161, 160)
}

test "permitting any number of cans doesn't overflow" {
  expect plan(sailing([(500, 600)], Yacht { ..sloop, max_cans: Int.max_value() }))[0].cans == 25
}

test "fuel is carried past ports with none, and the reserves don't add up" {
  stops = plan(sailing([(50, 60), (50, 60), (5, 15), (10, 12)], sloop, no_fuel: [1, 2]))
  expect stops.map(stop => stop.bought) == [115, 0, 0, 2]
  expect stops.map(stop => stop.cans) == [1, 0, 0, 0]
}

test "a run is refused whole, even if its last leg adds nothing" {
  route = sailing([(1, 2), (90, 100), (60, 71), (1, 2), (5, 6)], sloop, no_fuel: [2, 3])
  expect plan(route) fails :too_far_between_fuel(1, 3, 161, 160)
}

test "a leg that needs too much by itself is named, even inside a run" {
  route = sailing([(1, 2), (150, 161)], sloop, no_fuel: [each(0, 1)])
  expect plan(route) fails :too_much_fuel(1, 161, 160)
}

test "with no fuel at the first port, what's aboard has to reach the first that has" {
  var route = sailing([(30, 36), (20, 24), (50, 60)], sloop, no_fuel: [0, 1])
  route.yacht.litres_aboard = 53
  expect plan(route) fails :no_fuel_at_start("Cape Town", 54, 53)
  route.yacht.litres_aboard = 54
  expect plan(route).map(stop => stop.bought) == [0, 0, 56]
}

test "litres are only too large where they have to be carried together" {
  most = Int.max_value()
  tanker = Yacht { ..sloop, max_cans: most }
  expect plan(sailing([(most, most), (most, most)], tanker)).map(stop => stop.bought)
    == [most, most]
  expect plan(sailing([(most, most), (1, 1)], tanker, no_fuel: [1])) fails :too_large
}
