// This holds 100 litres in its tanks, and 160 with every can.
const sloop = Yacht { name: "Sloop", tank_litres: 100, litres_per_hour: 2.5, max_cans: 3 }

fn needs(litres: [(Count, Count)]) -> List<Need> {
  litres.map(((burn, with_reserve)) => Need { burn, with_reserve })
}

test "only the hours under engine burn fuel" {
  leg = Leg { to: "Knysna", miles: 240, sail_knots: 5, motor_knots: 7, motoring_percent: 50 }
  expect need(leg, sloop, Practice {}) == Need { burn: 50, with_reserve: 60 }
  expect need(Leg { ..leg, miles: 241 }, sloop, Practice {}) == Need { burn: 51, with_reserve: 62 }
  expect need(Leg { ..leg, motoring_percent: 0 }, sloop, Practice {})
    == Need { burn: 0, with_reserve: 0 }
}

test "a leg's reserve is its percentage or the least reserve, whichever is more" {
  leg = Leg { to: "Knysna", miles: 240, sail_knots: 5, motor_knots: 7, motoring_percent: 50 }
  expect need(leg, sloop, Practice { min_reserve_litres: 9 }).with_reserve == 60
  expect need(leg, sloop, Practice { min_reserve_litres: 11 }).with_reserve == 61
  expect need(Leg { ..leg, motoring_percent: 0 }, sloop, Practice { min_reserve_litres: 9 })
    == Need { burn: 0, with_reserve: 9 }
  expect need(leg, sloop, Practice { min_reserve_litres: Int.max_value() }) fails :too_large
}

test "a reserve that wasn't burned goes toward the next leg" {
  stops = plan(needs([(50, 60), (50, 60), (5, 6), (10, 12)]), sloop)
  expect stops.map(stop => stop.bought) == [60, 50, 0, 7]
  expect stops.map(stop => stop.left_over) == [10, 10, 5, 2]
}

test "the owner's fuel is used first" {
  stops = plan(needs([(30, 36), (50, 60)]), Yacht { ..sloop, litres_aboard: 80 })
  expect stops.map(stop => stop.bought) == [0, 10]
}

test "cans take what the tanks can't, and are bought once" {
  stops = plan(needs([(100, 100), (101, 101), (141, 141), (120, 120)]), sloop)
  expect stops.map(stop => stop.cans) == [0, 1, 3, 1]
  expect cans_to_buy(stops) == 3
}

test "fuel left over can still be in cans on a leg that needs none" {
  expect plan(needs([(30, 150), (0, 0)]), sloop).map(stop => stop.cans) == [3, 1]
}

test "a leg is refused at one litre more than the yacht can carry" {
  expect plan(needs([(150, 160)]), sloop)[0].cans == 3
  expect plan(needs([(1, 2), (150, 161)]), sloop) fails :too_much_fuel(1, 161, 160)
}

test "permitting any number of cans doesn't overflow" {
  expect plan(needs([(500, 600)]), Yacht { ..sloop, max_cans: Int.max_value() })[0].cans == 25
}
