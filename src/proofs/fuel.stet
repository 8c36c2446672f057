// Why buying for the run ahead gets her there, on no more litres than she needs.

part of fuel

pub proof fn more_cans_hold_more(yacht: Yacht, fewer: Int, more: Int) {
  claim if fewer <= more { room(yacht, fewer) + more - fewer <= room(yacht, more) }
}

proof fn out_of_range_has_no_plan(route: Passage) {
  claim if route.has_plan() { route.is_in_range(route.yacht.max_cans) }

  prove every other: Plan {
    if route.allows(other) { route.is_in_range(route.yacht.max_cans) }
  } by {
    passage.plan_is_in_range(route, other)
  }
}

proof fn plain_runs_need_least(route: Passage, ahead: [Run]) {
  require runs.are_of(ahead, route, :any_fuel)
  claim every leg, run in ahead {
    route.is_run(leg, run.end) and run.need.with_reserve == route.least(leg)
  } by {
    passage.least_reaches_fuel(route, leg, run.end)
  }
}

proof fn load_lasts_and_fits(route: Passage, ahead: [Run], cans: Int, leg: Int) {
  require can_buy(route, ahead, cans) and 0 <= leg < route.stages.size

  spec litres = load(route, ahead, cans, leg)
  claim route.stages[leg].need.with_reserve <= route.least(leg) <= litres <= room(route.yacht, cans)
  claim if ordinary.is_passage(route) {
    litres <= max(route.yacht.litres_aboard, ordinary.passage_litres)
  }

  passage.least_reaches_fuel(route, leg, ahead[leg].end)
  if leg > 0 { load_lasts_and_fits(route, ahead, cans, leg - 1) }
}

pub proof fn loading_is_allowed(route: Passage, ahead: [Run], cans: Int) {
  require can_buy(route, ahead, cans)
  claim route.allows(loading(route, ahead, cans))

  aboard = loading(route, ahead, cans).aboard
  prove every leg, stage in route.stages {
    stage.need.with_reserve <= aboard[leg] <= room(route.yacht, cans)
      and route.bought(aboard, leg) >= 0
      and (stage.on_sale or route.bought(aboard, leg) == 0)
  } by {
    load_lasts_and_fits(route, ahead, cans, leg)
  }
}

// She only buys toward a run, and any other plan has bought that much by the run's end.
pub proof fn loading_buys_no_more(route: Passage, ahead: [Run], cans: Int, other: Plan, end: Int) {
  require can_buy(route, ahead, cans) and route.allows(other) and 0 <= end <= route.stages.size
  claim route.supplied(loading(route, ahead, cans).aboard, end)
    <= route.supplied(other.aboard, route.stages.size)

  if end > 0 {
    loading_buys_no_more(route, ahead, cans, other, end - 1)
    passage.supply_keeps_up(route, other, end - 1, ahead[end - 1].end)
  }
}

proof fn purchases_are_small(route: Passage, ahead: [Run], cans: Int, stops: [Fuelling], end: Int) {
  require can_buy(route, ahead, cans) and add_up(stops, route) and 0 <= end <= stops.size
  require every leg, stop in stops {
    stop.carried_over + stop.bought == load(route, ahead, cans, leg)
  }

  require ordinary.is_passage(route)

  spec bought = stops[..end].sum(stop => stop.bought)
  claim route.burned(end) <= end * ordinary.leg_burn
  claim route.yacht.litres_aboard + bought
    == route.burned(end) + left_after(stops[..end], route.yacht)
  claim bought <= ordinary.passage_litres

  if end > 0 { purchases_are_small(route, ahead, cans, stops, end - 1) }
}

// The stops are what `buy` returns when it has room for `cans`, and they use `used` of them.
pub proof fn purchases_are_fit(
  route: Passage,
  ahead: [Run],
  cans: Int,
  stops: [Fuelling],
  used: Int,
) {
  require can_buy(route, ahead, cans) and add_up(stops, route) and is_most_cans(used, stops)
  require every leg, stop in stops {
    stop.carried_over + stop.bought == load(route, ahead, cans, leg)
  }

  claim plan_of(stops, used).aboard == loading(route, ahead, cans).aboard and used <= cans
  claim is_fit(stops, used, route)

  chosen = plan_of(stops, used)
  if ordinary.is_passage(route) { purchases_are_small(route, ahead, cans, stops, stops.size) }
  loading_is_allowed(route, ahead, cans)
  prove every leg, stop in stops {
    stop.cans <= cans
      and chosen.aboard[leg] <= room(route.yacht, used)
      and if ordinary.is_passage(route) { stop.cans <= ordinary.passage_litres }
  } by {
    load_lasts_and_fits(route, ahead, cans, leg)
  }

  prove every other: Plan {
    if route.allows(other) {
      route.supplied(chosen.aboard, route.stages.size)
        <= route.supplied(other.aboard, route.stages.size)
    }
  } by {
    loading_buys_no_more(route, ahead, cans, other, route.stages.size)
  }
}

proof fn plain_loading_buys_shortfalls(route: Passage, ahead: [Run], chosen: Plan) {
  require runs.are_of(ahead, route, :any_fuel) and route.is_in_range(route.yacht.max_cans)
  require chosen.aboard == loading(route, ahead, route.yacht.max_cans).aboard
  claim buys_shortfalls(chosen, route)

  plain_runs_need_least(route, ahead)
}

proof fn plain_load_fits_any_plan(route: Passage, ahead: [Run], cans: Int, leg: Int) {
  require runs.are_of(ahead, route, :any_fuel) and route.is_in_range(cans)
  require 0 <= leg < route.stages.size
  claim load(route, ahead, route.yacht.max_cans, leg) <= room(route.yacht, cans)

  plain_runs_need_least(route, ahead)
  if leg > 0 { plain_load_fits_any_plan(route, ahead, cans, leg - 1) }
}

proof fn plain_loading_needs_its_cans(route: Passage, ahead: [Run], stops: [Fuelling], used: Int) {
  require runs.are_of(ahead, route, :any_fuel)
    and add_up(stops, route)
    and is_most_cans(used, stops)
  require every leg, stop in stops {
    stop.carried_over + stop.bought == load(route, ahead, route.yacht.max_cans, leg)
  }

  claim route.needs_cans(used)

  prove every other: Plan {
    if route.allows(other) { used <= other.cans }
  } by {
    passage.plan_is_in_range(route, other)
    prove every leg, stop in stops { stop.cans <= other.cans } by {
      plain_load_fits_any_plan(route, ahead, other.cans, leg)
    }
  }
}
