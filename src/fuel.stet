// Follows the fuel from port to port. All volumes are in whole litres.
import ./amounts { Count, add, multiply, percent_of }
import ./delivery { Leg, Practice, Yacht }
import ./ordinary
import ./refusal { Refusal }
import ./schedule

// What a leg should burn, and what it has to set out with, which includes the reserve.
pub data Need { burn: Count, with_reserve: Count } where burn <= with_reserve

pub data Fuelling {
  need: Need,
  carried_over: Count,  // aboard before any is bought
  bought: Count,
  cans: Count,  // holding fuel when the leg starts
  left_over: Count,
}

// The fewest litres that run the engine for its share of the time under way.
pub spec fn litres_burned(leg: Leg, yacht: Yacht) -> Int {
  claim result * schedule.hourly_run(leg)
    >= leg.miles * leg.motoring_percent * yacht.litres_per_hour.units

  // The leg takes miles * 10,000 / hourly_run hours. The share and the rate are each in hundredths.
  used = leg.miles * 10_000 * leg.motoring_percent * yacht.litres_per_hour.units
  used.ceil_div(schedule.hourly_run(leg) * 100 * 100)
}

// The fewest litres that cover the burn and its reserve.
pub spec fn litres_needed(leg: Leg, yacht: Yacht, practice: Practice) -> Int {
  burn = litres_burned(leg, yacht)
  max((burn * (100 + practice.reserve_percent)).ceil_div(100), burn + practice.min_reserve_litres)
}

pub fn need(leg: Leg, yacht: Yacht, practice: Practice) -> Need {
  claim succeeds or fails :too_large
  claim if succeeds { result.burn == litres_burned(leg, yacht) }
  claim if succeeds { result.with_reserve == litres_needed(leg, yacht, practice) }

  claim if ordinary.is_leg(leg) and ordinary.is_fuel_use(yacht, practice) {
    succeeds and result.with_reserve <= ordinary.leg_litres
  }

  // This is miles / speed * share * rate, where the units' powers of ten cancel out. It doesn't use
  // the leg's sea hours, which have been rounded.
  scaled = multiply(multiply(leg.miles, leg.motoring_percent), yacht.litres_per_hour.units)
  burn = scaled.ceil_div(schedule.average_speed(leg))
  reserve = max(percent_of(burn, practice.reserve_percent), practice.min_reserve_litres)
  Need { burn, with_reserve: add(burn, reserve) }
}

pub spec fn capacity(yacht: Yacht) -> Int { yacht.tank_litres + yacht.max_cans * yacht.can_litres }

// Returns the fewest cans that hold what the tanks can't.
fn cans_for(litres: Count, yacht: Yacht) -> Count {
  claim litres <= yacht.tank_litres + result * yacht.can_litres
  claim result == 0 or litres > yacht.tank_litres + (result - 1) * yacht.can_litres
  claim (result <= yacht.max_cans) == (litres <= capacity(yacht))

  max(litres - yacht.tank_litres, 0).ceil_div(yacht.can_litres)
}

// The leg sets out with all that it needs, in the tanks and the fewest permitted cans, and only
// what was lacking is bought.
pub spec fn is_sound(stop: Fuelling, yacht: Yacht) -> Bool {
  aboard = stop.carried_over + stop.bought
  aboard >= stop.need.with_reserve
    and (stop.bought == 0 or aboard == stop.need.with_reserve)
    and stop.cans <= yacht.max_cans
    and aboard <= yacht.tank_litres + stop.cans * yacht.can_litres
    and (stop.cans == 0 or aboard > yacht.tank_litres + (stop.cans - 1) * yacht.can_litres)
    and stop.left_over == aboard - stop.need.burn
}

// Returns what's in the tanks and cans after these legs.
pub spec fn left_after(stops: [Fuelling], yacht: Yacht) -> Int {
  stops.last()?.left_over else yacht.litres_aboard
}

// Buys at the start of each leg only what that leg lacks.
pub fn plan(needs: [Need], yacht: Yacht) -> List<Fuelling> {
  claim fails == needs.any(each => each.with_reserve > capacity(yacht))
  claim if fails refusal {
    refusal is :too_much_fuel(leg, needed, room)
      and leg < needs.size
      and needed == needs[leg].with_reserve
      and room == capacity(yacht)
      and needed > room
  }

  claim if succeeds {
    result.size == needs.size and every i, stop in result {
      stop.need == needs[i]
        and is_sound(stop, yacht)
        and stop.carried_over == left_after(result[..i], yacht)
    }
  }

  claim if succeeds and every each in needs { each.with_reserve <= ordinary.leg_litres } {
    every stop in result {
      stop.bought <= ordinary.leg_litres and stop.cans <= ordinary.leg_litres
    }
  }

  // Every litre that the owner had or paid for is either burned or still aboard at the end.
  claim if succeeds {
    yacht.litres_aboard + result.sum(stop => stop.bought)
      == result.sum(stop => stop.need.burn) + left_after(result, yacht)
  }

  var stops = List<Fuelling>(), carried_over: Count = yacht.litres_aboard
  for leg, need in needs {
    if cans_for(need.with_reserve, yacht) > yacht.max_cans {
      room = yacht.tank_litres + yacht.max_cans * yacht.can_litres
      fail Refusal.too_much_fuel(leg, need.with_reserve, room)
    }

    aboard = max(carried_over, need.with_reserve)
    left_over = aboard - need.burn
    cans = cans_for(aboard, yacht)
    stops.push(Fuelling { need, carried_over, bought: aboard - carried_over, cans, left_over })
    carried_over = left_over
  }

  stops
}

// Cans are refilled, so she buys just enough for the leg that uses most.
pub fn cans_to_buy(stops: [Fuelling]) -> Count {
  claim every stop in stops { stop.cans <= result }
  claim result == 0 or any stop in stops { stop.cans == result }

  stops.max_by(stop => stop.cans)?.cans else 0
}
