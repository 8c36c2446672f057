import ./amounts
import ./delivery

fn leg(miles: Positive) -> Leg {
  Leg { to: "Knysna", miles, sail_knots: 5, motor_knots: 7, motoring_percent: 0 }
}

fn timing(leg: Leg) -> Timing { plan([leg], Practice {})[0] }

test "time at sea is the distance over the average speed, rounded up to an hour" {
  expect timing(leg(120)).sea_hours == 24
  expect timing(leg(121)).sea_hours == 25
  expect timing(Leg { ..leg(120), motoring_percent: 50 }).sea_hours == 20
  expect timing(Leg { ..leg(140), motoring_percent: 100 }).sea_hours == 20
}

test "weather adds a fifth, unless the leg has its own allowance" {
  expect timing(leg(250)).weather_hours == 10
  expect timing(leg(255)).weather_hours == 11
  expect timing(Leg { ..leg(250), weather_percent: 0 }).weather_hours == 0
  expect timing(Leg { ..leg(250), weather_percent: 150 }).weather_hours == 75
}

test "a leg can start on the day that the one before it ends" {
  timings = plan([leg(100), Leg { ..leg(50), port_hours: 6 }], Practice {})
  expect timings.map(each => (each.start, each.end)) == [(8, 32), (32, 50)]
  expect timings.map(each => (each.first_day(), each.last_day())) == [(1, 2), (2, 3)]
}

test "arriving at midnight doesn't take another day" {
  timings = plan([leg(100), leg(5)], Practice { start_hour: 0 })
  expect timings.map(each => (each.first_day(), each.last_day())) == [(1, 1), (2, 2)]
}

test "a time that doesn't fit is refused" {
  expect timing(leg(Int.max_value())) fails :too_large
  expect timing(Leg { ..leg(1), port_hours: Int.max_value() }) fails :too_large
}
