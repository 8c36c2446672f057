// Follows the fuel from port to port. All volumes are in whole litres.
import ./amounts { Count, add, multiply, percent_of }
import ./delivery { Delivery, Leg, Practice, Yacht }
import ./ordinary
import ./passage { Need, Passage, Stage, capacity }
import ./refusal { Refusal }
import ./runs { Run }
import ./schedule

pub data Fuelling {
  need: Need,
  carried_over: Count,  // aboard before any is bought
  bought: Count,
  cans: Count,  // holding fuel when the leg starts
  left_over: Count,
}

// The fewest litres that run the engine for its share of the time under way.
pub spec fn litres_burned(leg: Leg, yacht: Yacht) -> Int {
  claim result * schedule.hourly_run(leg)
    >= leg.miles * leg.motoring_percent * yacht.litres_per_hour.units

  // The leg takes miles * 10,000 / hourly_run hours. The share and the rate are each in hundredths.
  used = leg.miles * 10_000 * leg.motoring_percent * yacht.litres_per_hour.units
  used.ceil_div(schedule.hourly_run(leg) * 100 * 100)
}

// The fewest litres that cover the burn and its reserve.
pub spec fn litres_needed(leg: Leg, yacht: Yacht, practice: Practice) -> Int {
  burn = litres_burned(leg, yacht)
  max((burn * (100 + practice.reserve_percent)).ceil_div(100), burn + practice.min_reserve_litres)
}

pub fn need(leg: Leg, yacht: Yacht, practice: Practice) -> Need {
  claim succeeds or fails :too_large
  claim if succeeds { result.burn == litres_burned(leg, yacht) }
  claim if succeeds { result.with_reserve == litres_needed(leg, yacht, practice) }

  claim if ordinary.is_leg(leg) and ordinary.is_fuel_use(yacht, practice) {
    succeeds and result.with_reserve <= ordinary.leg_litres
  }

  // This is miles / speed * share * rate, where the units' powers of ten cancel out. It doesn't use
  // the leg's sea hours, which have been rounded.
  scaled = multiply(multiply(leg.miles, leg.motoring_percent), yacht.litres_per_hour.units)
  burn = scaled.ceil_div(schedule.average_speed(leg))
  reserve = max(percent_of(burn, practice.reserve_percent), practice.min_reserve_litres)
  Need { burn, with_reserve: add(burn, reserve) }
}

// Gathers what the fuel is planned from.
pub fn passage_of(delivery: Delivery) -> Passage {
  Delivery { yacht, rates, practice, .. } = delivery
  stages = delivery.legs.map(leg => Stage {
    need: need(leg, yacht, practice),
    on_sale: leg.fuel_on_sale,
    price: leg.fuel_per_litre else rates.fuel_per_litre,
  })

  Passage { yacht, from: delivery.from, stages, can_price: rates.fuel_can }
}

// The owner may permit any number of cans, so this needn't fit in an Int.
fn room_with(cans: Count, yacht: Yacht) -> i128 {
  i128(cans) * yacht.can_litres + yacht.tank_litres
}

// Returns the fewest cans that hold what the tanks can't.
fn cans_for(litres: Count, yacht: Yacht) -> Count {
  claim litres <= yacht.tank_litres + result * yacht.can_litres
  claim result == 0 or litres > yacht.tank_litres + (result - 1) * yacht.can_litres
  claim (result <= yacht.max_cans) == (litres <= capacity(yacht))

  max(litres - yacht.tank_litres, 0).ceil_div(yacht.can_litres)
}

// Returns what's in the tanks and cans after these legs.
pub spec fn left_after(stops: [Fuelling], yacht: Yacht) -> Int {
  stops.last()?.left_over else yacht.litres_aboard
}

// Refuses a passage that no plan can fuel.
fn check_range(route: Passage, ahead: [Run]) {
  require ahead.size == route.stages.size

  Passage { yacht, stages, .. } = route
  held = room_with(yacht.max_cans, yacht)
  if stages.find_where(stage => stage.need.with_reserve > held) is some(leg) {
    fail Refusal.too_much_fuel(leg, stages[leg].need.with_reserve, Int(held))
  }

  for leg, run in ahead {
    needed = run.need.with_reserve
    if stages[leg].on_sale {
      if needed > held {
        fail Refusal.too_far_between_fuel(leg, run.end - 1, needed, Int(held))
      }
    } else if leg == 0 and needed > yacht.litres_aboard {
      fail Refusal.no_fuel_at_start(route.from, needed, yacht.litres_aboard)
    }
  }
}

// Buys at each port with fuel what she lacks for the run ahead, as far as these cans leave room.
pub fn buy(route: Passage, ahead: [Run], can_count: Count) -> List<Fuelling> {
  require ahead.size == route.stages.size

  held = room_with(can_count, route.yacht)
  var stops = List<Fuelling>(), carried_over: Count = route.yacht.litres_aboard
  for leg, stage in route.stages {
    need = stage.need
    aboard = if stage.on_sale {
      max(carried_over, Int(min(i128(ahead[leg].need.with_reserve), held)))
    } else {
      carried_over
    }

    left_over = aboard - need.burn
    cans = cans_for(aboard, route.yacht)
    stops.push(Fuelling { need, carried_over, bought: aboard - carried_over, cans, left_over })
    carried_over = left_over
  }

  stops
}

// Buys at each port with fuel only what she lacks to reach the next.
pub fn plan(route: Passage) -> List<Fuelling> {
  claim if fails refusal { refusal is :too_large or route.is_short(refusal) }

  // Every litre that the owner had or paid for is either burned or still aboard at the end.
  claim if succeeds {
    route.yacht.litres_aboard + result.sum(stop => stop.bought)
      == result.sum(stop => stop.need.burn) + left_after(result, route.yacht)
  }

  ahead = runs.by_leg(route, :any_fuel)
  check_range(route, ahead)
  buy(route, ahead, route.yacht.max_cans)
}

// Cans are refilled, so she buys just enough for the leg that uses most.
pub fn cans_to_buy(stops: [Fuelling]) -> Count {
  claim every stop in stops { stop.cans <= result }
  claim result == 0 or any stop in stops { stop.cans == result }

  stops.max_by(stop => stop.cans)?.cans else 0
}
