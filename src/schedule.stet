// Lays the legs end to end on one clock, which counts hours from the midnight before the start.
// Keeping hours, and not whole days, is what lets two legs share a day.
import ./amounts { Count, Positive, add, multiply, percent_of }
import ./delivery { Leg, Practice }
import ./ordinary

// A leg takes up the hours in `start..end`.
pub data Timing {
  start: Count,
  port_hours: Count,
  sea_hours: Positive,
  weather_hours: Count,
  end: Count,
} where end - start == port_hours + sea_hours + weather_hours

// The delivery starts on day 1.
pub fn Timing.first_day(self) -> Positive { @start / 24 + 1 }

// A leg that ends on the stroke of midnight doesn't reach into the next day.
pub fn Timing.last_day(self) -> Positive { (@end - 1) / 24 + 1 }

// Counts the days that a journey adds if it starts as this leg ends. It may share the leg's last
// day, which isn't counted again.
pub fn travel_days(last_leg: Timing, hours: Count) -> Count {
  add(last_leg.end, hours).ceil_div(24) - last_leg.last_day()
}

// How far the yacht goes in an hour under way, in ten-thousandths of a mile.
pub spec fn hourly_run(leg: Leg) -> Int {
  claim result > 0

  leg.sail_knots.units * (100 - leg.motoring_percent) + leg.motor_knots.units * leg.motoring_percent
}

// The hours at sea are the fewest that cover the miles, and those for weather are the fewest that
// cover their percentage.
pub spec fn is_time_for(timing: Timing, leg: Leg, practice: Practice) -> Bool {
  Timing { sea_hours, weather_hours, .. } = timing
  percent = leg.weather_percent else practice.weather_percent
  timing.port_hours == leg.port_hours
    and (sea_hours - 1) * hourly_run(leg) < leg.miles * 10_000 <= sea_hours * hourly_run(leg)
    and (weather_hours - 1) * 100 < sea_hours * percent <= weather_hours * 100
}

// Returns the leg's average speed, in ten-thousandths of a knot so that nothing is rounded.
pub fn average_speed(leg: Leg) -> Positive {
  claim if succeeds { result == hourly_run(leg) }

  sailing = multiply(leg.sail_knots.units, 100 - leg.motoring_percent)
  motoring = multiply(leg.motor_knots.units, leg.motoring_percent)
  add(sailing, motoring)
}

fn time_leg(leg: Leg, start: Count, practice: Practice) -> Timing {
  claim if succeeds { result.start == start and is_time_for(result, leg, practice) }
  claim if ordinary.is_leg(leg)
      and ordinary.is_weather(practice.weather_percent)
      and start <= ordinary.days * 24 {
    succeeds and result.end <= start + ordinary.leg_hours
  }

  sea_hours = multiply(leg.miles, 10_000).ceil_div(average_speed(leg))
  weather_hours = percent_of(sea_hours, leg.weather_percent else practice.weather_percent)
  end = add(add(start, leg.port_hours), add(sea_hours, weather_hours))
  Timing { start, port_hours: leg.port_hours, sea_hours, weather_hours, end }
}

// Each leg starts when the one before it ends.
pub spec fn is_unbroken(timings: [Timing]) -> Bool {
  every i in 1..timings.size { timings[i].start == timings[i - 1].end }
}

// No leg starts before an earlier one has ended.
pub spec fn is_in_order(timings: [Timing]) -> Bool {
  every later in 0..timings.size {
    every earlier in 0..later { timings[earlier].end <= timings[later].start }
  }
}

pub fn plan(legs: [Leg], practice: Practice) -> List<Timing> {
  claim succeeds or fails :too_large
  claim if succeeds {
    result.size == legs.size and is_unbroken(result) and is_in_order(result)
  }

  claim if succeeds and legs.size > 0 { result[0].start == practice.start_hour }
  claim if succeeds {
    every i, leg in legs { is_time_for(result[i], leg, practice) }
  }

  claim if ordinary.are_legs(legs, practice) {
    succeeds and every timing in result { timing.end <= ordinary.days * 24 }
  }

  var timings = List<Timing>()
  for at, leg in legs {
    invariant if ordinary.are_legs(legs, practice) {
      every timing in timings { timing.end <= 24 + at * ordinary.leg_hours }
    }

    start = timings.last()?.end else practice.start_hour
    timings.push(time_leg(leg, start, practice))
  }

  timings
}
