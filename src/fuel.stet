// Follows the fuel from port to port. All volumes are in whole litres.

part proofs/fuel

import ./amounts { Count, add, multiply, percent_of }
import ./delivery { Delivery, Leg, Practice, Yacht }
import ./ordinary
import ./passage { Need, Passage, Plan, Stage, capacity, room }
import ./refusal { Refusal }
import ./runs { Run }
import ./schedule

pub data Fuelling {
  need: Need,
  carried_over: Count,  // aboard before any is bought
  bought: Count,
  cans: Count,  // holding fuel when the leg starts
  left_over: Count,
}

// The fewest litres that run the engine for its share of the time under way.
pub spec fn litres_burned(leg: Leg, yacht: Yacht) -> Int {
  claim result * schedule.hourly_run(leg)
    >= leg.miles * leg.motoring_percent * yacht.litres_per_hour.units

  // The leg takes miles * 10,000 / hourly_run hours. The share and the rate are each in hundredths.
  used = leg.miles * 10_000 * leg.motoring_percent * yacht.litres_per_hour.units
  used.ceil_div(schedule.hourly_run(leg) * 100 * 100)
}

// What's been burned by the end of this leg, since the last port with fuel or the first port.
pub spec fn burned_since_fuel(legs: [Leg], at: Int, yacht: Yacht) -> Int {
  claim result >= 0

  if not (0 <= at < legs.size) { return 0 }
  earlier = if legs[at].fuel_on_sale { 0 } else { burned_since_fuel(legs, at - 1, yacht) }
  earlier + litres_burned(legs[at], yacht)
}

pub spec fn litres_in_reserve(since_fuel: Int, practice: Practice) -> Int {
  max((since_fuel * practice.reserve_percent).ceil_div(100), practice.min_reserve_litres)
}

// The fewest litres that cover this leg's burn and its reserve.
pub spec fn litres_needed(delivery: Delivery, at: Int) -> Int {
  Delivery { yacht, legs, practice, .. } = delivery
  leg = legs.get(at) else return 0
  litres_burned(leg, yacht) + litres_in_reserve(burned_since_fuel(legs, at, yacht), practice)
}

// `earlier` is what the legs before this one have burned since the last port with fuel.
pub fn need(leg: Leg, earlier: Count, yacht: Yacht, practice: Practice) -> Need {
  claim succeeds or fails :too_large
  claim if succeeds { result.burn == litres_burned(leg, yacht) }
  claim if succeeds {
    result.with_reserve == result.burn + litres_in_reserve(earlier + result.burn, practice)
  }

  claim if ordinary.is_leg(leg)
      and ordinary.is_fuel_use(yacht, practice)
      and earlier <= (ordinary.leg_count - 1) * ordinary.leg_burn {
    succeeds and ordinary.is_need(result)
  }

  // This is miles / speed * share * rate, where the units' powers of ten cancel out. It doesn't use
  // the leg's sea hours, which have been rounded.
  scaled = multiply(multiply(leg.miles, leg.motoring_percent), yacht.litres_per_hour.units)
  burn = scaled.ceil_div(schedule.average_speed(leg))
  share = percent_of(add(earlier, burn), practice.reserve_percent)
  reserve = max(share, practice.min_reserve_litres)
  Need { burn, with_reserve: add(burn, reserve) }
}

pub spec fn is_passage_of(route: Passage, delivery: Delivery) -> Bool {
  route.yacht == delivery.yacht
    and route.from == delivery.from
    and route.can_price == delivery.rates.fuel_can
    and route.stages.size == delivery.legs.size
    and every i, stage in route.stages {
      leg = delivery.legs[i]
      stage.need.burn == litres_burned(leg, delivery.yacht)
        and stage.need.with_reserve == litres_needed(delivery, i)
        and stage.on_sale == leg.fuel_on_sale
        and stage.price == (leg.fuel_per_litre else delivery.rates.fuel_per_litre)
    }
}

// Gathers what the fuel is planned from.
pub fn passage_of(delivery: Delivery) -> Passage {
  claim succeeds or fails :too_large
  claim if succeeds { is_passage_of(result, delivery) }
  claim if ordinary.is_delivery(delivery) { succeeds and ordinary.is_passage(result) }

  Delivery { yacht, rates, practice, .. } = delivery
  var stages = List<Stage>(), since_fuel: Count = 0
  for at, leg in delivery.legs {
    invariant since_fuel == burned_since_fuel(delivery.legs, at - 1, yacht)
    invariant if ordinary.is_delivery(delivery) { since_fuel <= at * ordinary.leg_burn }

    if leg.fuel_on_sale { since_fuel = 0 }
    stage = Stage {
      need: need(leg, since_fuel, yacht, practice),
      on_sale: leg.fuel_on_sale,
      price: leg.fuel_per_litre else rates.fuel_per_litre,
    }

    since_fuel = add(since_fuel, stage.need.burn)
    stages.push(stage)
  }

  Passage { yacht, from: delivery.from, stages, can_price: rates.fuel_can }
}

// The owner may permit any number of cans, so this needn't fit in an Int.
fn room_with(cans: Count, yacht: Yacht) -> i128 {
  claim result == room(yacht, cans)

  i128(cans) * yacht.can_litres + yacht.tank_litres
}

// Returns the fewest cans that hold what the tanks can't.
fn cans_for(litres: Count, yacht: Yacht) -> Count {
  claim litres <= yacht.tank_litres + result * yacht.can_litres
  claim result == 0 or litres > yacht.tank_litres + (result - 1) * yacht.can_litres
  claim (result <= yacht.max_cans) == (litres <= capacity(yacht))

  max(litres - yacht.tank_litres, 0).ceil_div(yacht.can_litres)
}

// Returns what's in the tanks and cans after these legs.
pub spec fn left_after(stops: [Fuelling], yacht: Yacht) -> Int {
  stops.last()?.left_over else yacht.litres_aboard
}

// The leg uses the fewest cans, and ends with what it didn't burn.
pub spec fn is_sound(stop: Fuelling, yacht: Yacht) -> Bool {
  aboard = stop.carried_over + stop.bought
  aboard <= room(yacht, stop.cans)
    and (stop.cans == 0 or aboard > room(yacht, stop.cans - 1))
    and stop.left_over == aboard - stop.need.burn
}

// There's a stop for each leg, which starts with what the one before it left.
pub spec fn add_up(stops: [Fuelling], route: Passage) -> Bool {
  stops.size == route.stages.size and every i, stop in stops {
    stop.need == route.stages[i].need
      and is_sound(stop, route.yacht)
      and stop.carried_over
        == if i == 0 { route.yacht.litres_aboard } else { stops[i - 1].left_over }
  }
}

pub spec fn is_most_cans(cans: Int, stops: [Fuelling]) -> Bool {
  every stop in stops { stop.cans <= cans }
    and (cans == 0 or any stop in stops { stop.cans == cans })
}

pub spec fn plan_of(stops: [Fuelling], cans: Int) -> Plan {
  Plan { aboard: stops.map(stop => stop.carried_over + stop.bought), cans }
}

// These hold wherever she chooses to buy.
pub spec fn is_fit(stops: [Fuelling], cans: Int, route: Passage) -> Bool {
  add_up(stops, route)
    and route.allows(plan_of(stops, cans))
    and route.is_thrifty(plan_of(stops, cans))
    and if ordinary.is_passage(route) {
      cans <= ordinary.passage_litres and stops.sum(stop => stop.bought) <= ordinary.passage_litres
    }
}

// She buys just what she lacks to reach the next port with fuel, or the end.
pub spec fn buys_shortfalls(chosen: Plan, route: Passage) -> Bool {
  opaque
  every first in 0..route.stages.size {
    every end in first + 1..=route.stages.size {
      lacking = route.litres_for(first, end) - route.carried(chosen.aboard, first)
      if route.is_run(first, end) { route.bought(chosen.aboard, first) == max(lacking, 0) }
    }
  }
}

// A passage is only refused if no plan can fuel it, or its litres are beyond the ordinary.
pub spec fn is_fair(refusal: Refusal, route: Passage) -> Bool {
  if refusal is :too_large {
    not ordinary.is_passage(route)
  } else {
    route.is_short(refusal) and not route.has_plan()
  }
}

// Refuses a passage that no plan can fuel.
fn check_range(route: Passage, ahead: [Run]) {
  require ahead.size == route.stages.size
  proved require runs.are_of(ahead, route, :any_fuel)
  claim succeeds == route.is_in_range(route.yacht.max_cans)
  claim if fails refusal { route.is_short(refusal) }

  proof plain_runs_need_least(route, ahead)
  Passage { yacht, stages, .. } = route
  held = room_with(yacht.max_cans, yacht)
  if stages.find_where(stage => stage.need.with_reserve > held) is some(leg) {
    fail Refusal.too_much_fuel(leg, stages[leg].need.with_reserve, Int(held))
  }

  for leg, run in ahead {
    prove leg == 0 or stages[leg].on_sale or route.least(leg) <= route.least(leg - 1)
    needed = run.need.with_reserve
    if stages[leg].on_sale {
      if needed > held {
        fail Refusal.too_far_between_fuel(leg, run.end - 1, needed, Int(held))
      }
    } else if leg == 0 and needed > yacht.litres_aboard {
      fail Refusal.no_fuel_at_start(route.from, needed, yacht.litres_aboard)
    }
  }
}

// The litres that `buy` starts this leg with.
pub spec fn load(route: Passage, ahead: [Run], cans: Int, leg: Int) -> Int {
  if not (0 <= leg < min(route.stages.size, ahead.size)) { return 0 }
  had = if leg == 0 {
    route.yacht.litres_aboard
  } else {
    load(route, ahead, cans, leg - 1) - route.stages[leg - 1].need.burn
  }

  wanted = min(ahead[leg].need.with_reserve, room(route.yacht, cans))
  if route.stages[leg].on_sale { max(had, wanted) } else { had }
}

pub spec fn loading(route: Passage, ahead: [Run], cans: Int) -> Plan {
  opaque

  claim result.cans == cans and result.aboard.size == route.stages.size
  claim every leg, litres in result.aboard { litres == load(route, ahead, cans, leg) }

  Plan { aboard: range_list(0, route.stages.size).map(leg => load(route, ahead, cans, leg)), cans }
}

// The runs go on to fuel or the end, and the cans are enough to get there.
pub spec fn can_buy(route: Passage, ahead: [Run], cans: Int) -> Bool {
  route.is_in_range(cans)
    and (runs.are_of(ahead, route, :any_fuel) or runs.are_of(ahead, route, :as_cheap))
}

// Buys at each port with fuel what she lacks for the run ahead, as far as these cans leave room.
pub fn buy(route: Passage, ahead: [Run], can_count: Count) -> List<Fuelling> {
  require ahead.size == route.stages.size
  proved require can_buy(route, ahead, can_count)
  claim add_up(result, route)
  claim every leg, stop in result {
    stop.carried_over + stop.bought == load(route, ahead, can_count, leg)
  }

  // Every litre that the owner had or paid for is either burned or still aboard at the end.
  claim route.yacht.litres_aboard + result.sum(stop => stop.bought)
    == result.sum(stop => stop.need.burn) + left_after(result, route.yacht)

  held = room_with(can_count, route.yacht)
  var stops = List<Fuelling>(), carried_over: Count = route.yacht.litres_aboard
  for leg, stage in route.stages {
    invariant stops.size == leg and carried_over == left_after(stops, route.yacht)
    invariant every i, stop in stops {
      stop.need == route.stages[i].need
        and is_sound(stop, route.yacht)
        and stop.carried_over
          == if i == 0 { route.yacht.litres_aboard } else { stops[i - 1].left_over }
        and stop.carried_over + stop.bought == load(route, ahead, can_count, i)
    }

    proof load_lasts_and_fits(route, ahead, can_count, leg)
    need = stage.need
    aboard = if stage.on_sale {
      max(carried_over, Int(min(i128(ahead[leg].need.with_reserve), held)))
    } else {
      carried_over
    }

    left_over = aboard - need.burn
    cans = cans_for(aboard, route.yacht)
    stops.push(Fuelling { need, carried_over, bought: aboard - carried_over, cans, left_over })
    carried_over = left_over
  }

  stops
}

// Buys at each port with fuel only what she lacks to reach the next.
pub fn plan(route: Passage) -> List<Fuelling> {
  claim if fails refusal { is_fair(refusal, route) }
  claim if succeeds { is_fit(result, cans_to_buy(result), route) }
  claim if succeeds { buys_shortfalls(plan_of(result, cans_to_buy(result)), route) }
  claim if succeeds { route.needs_cans(cans_to_buy(result)) }

  proof out_of_range_has_no_plan(route)
  ahead = runs.by_leg(route, :any_fuel)
  check_range(route, ahead)
  stops = buy(route, ahead, route.yacht.max_cans)
  proof purchases_are_fit(route, ahead, route.yacht.max_cans, stops, cans_to_buy(stops))
  proof plain_loading_needs_its_cans(route, ahead, stops, cans_to_buy(stops))
  proof plain_loading_buys_shortfalls(route, ahead, plan_of(stops, cans_to_buy(stops)))
  stops
}

// Cans are refilled, so she buys just enough for the leg that uses most.
pub fn cans_to_buy(stops: [Fuelling]) -> Count {
  claim is_most_cans(result, stops)

  stops.max_by(stop => stop.cans)?.cans else 0
}
