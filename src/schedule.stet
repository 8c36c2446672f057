// Lays the legs end to end on one clock, which counts hours from the midnight before the start.
// Keeping hours, and not whole days, is what lets two legs share a day.
import ./amounts { Count, Positive, add, multiply, percent_of }
import ./delivery { Leg, Practice }

// A leg takes up the hours in `start..end`.
pub data Timing {
  start: Count,
  port_hours: Count,
  sea_hours: Positive,
  weather_hours: Count,
  end: Count,
} where end - start == port_hours + sea_hours + weather_hours

// The delivery starts on day 1.
pub fn Timing.first_day(self) -> Positive { @start / 24 + 1 }

// A leg that ends on the stroke of midnight doesn't reach into the next day.
pub fn Timing.last_day(self) -> Positive { (@end - 1) / 24 + 1 }

// Returns the leg's average speed, in ten-thousandths of a knot so that nothing is rounded.
pub fn average_speed(leg: Leg) -> Positive {
  sailing = multiply(leg.sail_knots.units, 100 - leg.motoring_percent)
  motoring = multiply(leg.motor_knots.units, leg.motoring_percent)
  add(sailing, motoring)
}

fn time_leg(leg: Leg, start: Count, practice: Practice) -> Timing {
  claim if succeeds { result.start == start }

  sea_hours = multiply(leg.miles, 10_000).ceil_div(average_speed(leg))
  weather_hours = percent_of(sea_hours, leg.weather_percent else practice.weather_percent)
  end = add(add(start, leg.port_hours), add(sea_hours, weather_hours))
  Timing { start, port_hours: leg.port_hours, sea_hours, weather_hours, end }
}

// Each leg starts when the one before it ends.
pub spec fn is_unbroken(timings: [Timing]) -> Bool {
  every i in 1..timings.size { timings[i].start == timings[i - 1].end }
}

// No leg starts before an earlier one has ended.
pub spec fn is_in_order(timings: [Timing]) -> Bool {
  every later in 0..timings.size {
    every earlier in 0..later { timings[earlier].end <= timings[later].start }
  }
}

pub fn plan(legs: [Leg], practice: Practice) -> List<Timing> {
  claim if succeeds {
    result.size == legs.size and is_unbroken(result) and is_in_order(result)
  }

  var timings = List<Timing>()
  for leg in legs {
    start = timings.last()?.end else practice.start_hour
    timings.push(time_leg(leg, start, practice))
  }

  timings
}
