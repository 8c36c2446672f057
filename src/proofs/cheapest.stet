// Why no plan beats the one that's chosen. For a given number of cans, `fuel.loading` gets each
// litre at the best price that any plan could. Its cost is convex in the cans, so halving finds the
// best number.

part of cheapest

// Number the litres in the order that they come aboard, with the owner's first. This is what's paid
// before the leg `end` for those up to `litre`.
spec fn paid(route: Passage, aboard: [Int], litre: Int, end: Int) -> Int {
  if not (0 < end <= route.stages.size) { return 0 }
  count = min(route.supplied(aboard, end), litre) - min(route.supplied(aboard, end - 1), litre)
  paid(route, aboard, litre, end - 1) + count * route.stages[end - 1].price.units
}

// The leg before `end` at whose start this litre is bought.
spec fn source(route: Passage, aboard: [Int], litre: Int, end: Int) -> Int {
  claim if route.yacht.litres_aboard < litre <= route.supplied(aboard, end) {
    0 <= result < end
      and route.supplied(aboard, result) < litre <= route.supplied(aboard, result + 1)
  }

  if end <= 0 { return 0 }
  if route.supplied(aboard, end - 1) < litre {
    end - 1
  } else {
    source(route, aboard, litre, end - 1)
  }
}

spec fn is_bought_at(route: Passage, aboard: [Int], litre: Int, leg: Int) -> Bool {
  0 <= leg < route.stages.size
    and route.supplied(aboard, leg) < litre <= route.supplied(aboard, leg + 1)
}

proof fn paid_is_part_of_spent(route: Passage, other: Plan, litre: Int, end: Int) {
  require route.allows(other) and 0 <= end <= route.stages.size

  spec so_far = paid(route, other.aboard, litre, end)
  claim so_far <= route.spent(other.aboard, end)
  claim if litre >= route.supplied(other.aboard, end) { so_far == route.spent(other.aboard, end) }
  claim if litre <= route.yacht.litres_aboard { so_far == 0 }

  if end > 0 { paid_is_part_of_spent(route, other, litre, end - 1) }
}

proof fn one_more_litre(route: Passage, other: Plan, litre: Int, leg: Int, end: Int) {
  require route.allows(other) and 0 <= end <= route.stages.size
  require is_bought_at(route, other.aboard, litre, leg)
  claim paid(route, other.aboard, litre, end) - paid(route, other.aboard, litre - 1, end)
    == if leg < end { route.stages[leg].price.units } else { 0 }

  if end > 0 {
    one_more_litre(route, other, litre, leg, end - 1)
    if end <= leg { passage.supply_keeps_up(route, other, end, leg) }
    if end > leg + 1 { passage.supply_keeps_up(route, other, leg + 1, end - 1) }
  }
}

// She reaches a dearer port with all that she could have bought for it at a cheaper one.
proof fn fills_up_first(route: Passage, ahead: [Run], cans: Int, cheap: Int, dear: Int) {
  require is_ready(route, ahead, cans) and 0 <= cheap < dear < route.stages.size
  require route.stages[cheap].on_sale and route.stages[cheap].price < route.stages[dear].price
  decreases dear - cheap
  claim route.supplied(loading(route, ahead, cans).aboard, dear) >= min(
    route.burned(cheap) + room(route.yacht, cans),
    route.burned(dear) + ahead[dear].need.with_reserve,
  )

  end = ahead[cheap].end
  prove runs.is_whole(ahead[dear], dear, route, :as_cheap)
  if end <= dear {
    fills_up_first(route, ahead, cans, end, dear)
  } else {
    passage.litres_split(route, cheap, dear, end)
    fuel.loading_is_allowed(route, ahead, cans)
    passage.supply_keeps_up(route, loading(route, ahead, cans), cheap + 1, dear)
  }
}

// Another plan pays no less for a litre, and pays more if it buys it later.
proof fn litre_is_cheapest(
  route: Passage,
  ahead: [Run],
  other: Plan,
  litre: Int,
  ours: Int,
  theirs: Int,
) {
  require is_ready(route, ahead, other.cans) and route.allows(other)
  require is_bought_at(route, loading(route, ahead, other.cans).aboard, litre, ours)
  require is_bought_at(route, other.aboard, litre, theirs)
  claim route.stages[ours].price <= route.stages[theirs].price
  claim if theirs > ours { route.stages[ours].price < route.stages[theirs].price }

  prove litre <= route.burned(ours) + ahead[ours].need.with_reserve
  prove runs.is_whole(ahead[ours], ours, route, :as_cheap)

  if theirs >= ahead[ours].end {
    passage.supply_keeps_up(route, other, ours, ahead[ours].end)
    passage.supply_keeps_up(route, other, ahead[ours].end, theirs)
  } else if theirs < ours and route.stages[theirs].price < route.stages[ours].price {
    fills_up_first(route, ahead, other.cans, theirs, ours)
  }
}

proof fn litres_are_cheapest(route: Passage, ahead: [Run], chosen: Plan, other: Plan, litre: Int) {
  require is_ready(route, ahead, other.cans) and route.allows(other) and route.allows(chosen)
  require chosen == loading(route, ahead, other.cans)

  spec size = route.stages.size

  require route.yacht.litres_aboard
    <= litre
    <= route.supplied(chosen.aboard, size)
    <= route.supplied(other.aboard, size)
  decreases litre

  claim paid(route, chosen.aboard, litre, size) <= paid(route, other.aboard, litre, size)
  claim if paid(route, chosen.aboard, litre, size) == paid(route, other.aboard, litre, size) {
    every end in 0..=size {
      min(route.supplied(chosen.aboard, end), litre) <= route.supplied(other.aboard, end)
    }
  }

  if litre == route.yacht.litres_aboard {
    paid_is_part_of_spent(route, chosen, litre, size)
    paid_is_part_of_spent(route, other, litre, size)
    prove every end in 0..=size { litre <= route.supplied(other.aboard, end) }
  } else {
    ours = source(route, chosen.aboard, litre, size)
    theirs = source(route, other.aboard, litre, size)
    litres_are_cheapest(route, ahead, chosen, other, litre - 1)
    litre_is_cheapest(route, ahead, other, litre, ours, theirs)

    // Each plan pays for this litre at the port where it buys it.
    one_more_litre(route, chosen, litre, ours, size)
    one_more_litre(route, other, litre, theirs, size)
    prove every end in 0..=size {
      theirs > ours
        or route.supplied(chosen.aboard, end) < litre
        or litre <= route.supplied(other.aboard, end)
    } by {
      if end <= ours { passage.supply_keeps_up(route, chosen, end, ours) }
    }
  }
}

proof fn loading_is_best_for_its_cans(route: Passage, ahead: [Run], other: Plan) {
  require is_ready(route, ahead, other.cans) and route.allows(other)
  claim route.is_as_good(loading(route, ahead, other.cans), other)

  size = route.stages.size
  chosen = loading(route, ahead, other.cans)
  last_litre = route.supplied(chosen.aboard, size)
  fuel.loading_is_allowed(route, ahead, other.cans)
  fuel.loading_buys_no_more(route, ahead, other.cans, other, size)
  litres_are_cheapest(route, ahead, chosen, other, last_litre)
  paid_is_part_of_spent(route, chosen, last_litre, size)
  paid_is_part_of_spent(route, other, last_litre, size)
}

// The plan halfway between two others. Its litres are rounded down if `odd` is 0, and up if it's 1.
spec fn halfway(a: Plan, b: Plan, odd: Int) -> Plan {
  opaque

  claim result.cans == a.cans + 1 and result.aboard.size == min(a.aboard.size, b.aboard.size)
  claim every leg, litres in result.aboard {
    0 <= a.aboard[leg] + b.aboard[leg] + odd - 2 * litres <= 1
  }

  legs = range_list(0, min(a.aboard.size, b.aboard.size))
  Plan {
    aboard: legs.map(leg => (a.aboard[leg] + b.aboard[leg] + odd).floor_div(2)),
    cans: a.cans + 1,
  }
}

proof fn pairs_spend_alike(route: Passage, a: [Int], b: [Int], down: [Int], up: [Int], end: Int) {
  require 0 <= end <= route.stages.size
  require a.size == route.stages.size
    and b.size == a.size
    and down.size == a.size
    and up.size == a.size
  require every leg in 0..a.size { a[leg] + b[leg] == down[leg] + up[leg] }
  claim route.spent(a, end) + route.spent(b, end) == route.spent(down, end) + route.spent(up, end)

  if end > 0 { pairs_spend_alike(route, a, b, down, up, end - 1) }
}

// The best plans with a can fewer and a can more average out to two plans with the number between.
proof fn each_can_saves_less(route: Passage, ahead: [Run], cans: Int) {
  require is_ready(route, ahead, cans) and cans + 2 <= route.yacht.max_cans
  claim saving(route, ahead, cans + 1) <= saving(route, ahead, cans)

  fuel.loading_is_allowed(route, ahead, cans)
  fuel.loading_is_allowed(route, ahead, cans + 2)
  a = loading(route, ahead, cans)
  b = loading(route, ahead, cans + 2)
  down = halfway(a, b, 0)
  up = halfway(a, b, 1)

  // Rounding keeps within limits that are whole numbers, so both are plans.
  prove route.allows(down) and route.allows(up)
  pairs_spend_alike(route, a.aboard, b.aboard, down.aboard, up.aboard, route.stages.size)
  loading_is_best_for_its_cans(route, ahead, down)
  loading_is_best_for_its_cans(route, ahead, up)
}

proof fn fewer_cans_cost_more(route: Passage, ahead: [Run], cans: Int, best: Int) {
  require is_ready(route, ahead, cans) and cans < best <= route.yacht.max_cans
  require saving(route, ahead, best - 1) > 0
  decreases best - cans
  claim saving(route, ahead, cans) > 0
  claim least_cost(route, ahead, cans) > least_cost(route, ahead, best)

  if cans + 1 < best {
    fewer_cans_cost_more(route, ahead, cans + 1, best)
    each_can_saves_less(route, ahead, cans)
  }
}

proof fn more_cans_save_nothing(route: Passage, ahead: [Run], best: Int, cans: Int) {
  require is_ready(route, ahead, best) and best < cans <= route.yacht.max_cans
  require saving(route, ahead, best) <= 0
  decreases cans - best
  claim saving(route, ahead, cans - 1) <= 0
  claim least_cost(route, ahead, cans) >= least_cost(route, ahead, best)

  if best + 1 < cans {
    more_cans_save_nothing(route, ahead, best, cans - 1)
    each_can_saves_less(route, ahead, cans - 2)
  }
}

proof fn last_can_that_pays_is_best(
  route: Passage,
  ahead: [Run],
  fewest: Int,
  best: Int,
  chosen: Plan,
) {
  require is_ready(route, ahead, best) and route.needs_cans(fewest)
  require is_last_that_pays(route, ahead, fewest, best)
  require chosen.aboard == loading(route, ahead, best).aboard and chosen.cans <= best
  claim route.is_cheapest(chosen)

  prove route.cost(chosen) <= least_cost(route, ahead, best)
  prove every other: Plan {
    if route.allows(other) { route.is_as_good(chosen, other) }
  } by {
    passage.plan_is_in_range(route, other)
    loading_is_best_for_its_cans(route, ahead, other)
    if other.cans < best { fewer_cans_cost_more(route, ahead, other.cans, best) }
    if other.cans > best { more_cans_save_nothing(route, ahead, best, other.cans) }
  }
}
