// Finds the plan whose fuel and cans together cost least.

part proofs/cheapest

import ./amounts { Count }
import ./fuel { Fuelling, loading }
import ./ordinary
import ./passage { Passage, Plan, room }
import ./refusal { Refusal }
import ./runs { Run }

spec fn is_ready(route: Passage, ahead: [Run], cans: Int) -> Bool {
  runs.are_of(ahead, route, :as_cheap) and route.is_in_range(cans)
}

spec fn least_cost(route: Passage, ahead: [Run], cans: Int) -> Int {
  route.cost(loading(route, ahead, cans))
}

// What one more can would save, after paying for it.
spec fn saving(route: Passage, ahead: [Run], cans: Int) -> Int {
  least_cost(route, ahead, cans) - least_cost(route, ahead, cans + 1)
}

spec fn is_last_that_pays(route: Passage, ahead: [Run], fewest: Int, cans: Int) -> Bool {
  (cans == fewest or saving(route, ahead, cans - 1) > 0)
    and (cans == route.yacht.max_cans or saving(route, ahead, cans) <= 0)
}

// Returns the least that she can spend if she buys this many cans, in cents. That's an i128, so
// that a plan which she won't choose doesn't make the delivery too large.
fn cost_with(route: Passage, ahead: [Run], cans: Count) -> i128 {
  require ahead.size == route.stages.size
  proved require fuel.can_buy(route, ahead, cans)
  claim succeeds or (fails :too_large and not ordinary.is_passage(route))
  claim if succeeds { result == least_cost(route, ahead, cans) }

  spec aboard = loading(route, ahead, cans).aboard
  var cost = i128(cans) * route.can_price.units
  for leg, stop in fuel.buy(route, ahead, cans) {
    invariant cost == route.spent(aboard, leg) + cans * route.can_price.units
    invariant if ordinary.is_passage(route) { cost <= (leg + 1) * ordinary.purchase_cents }

    prove stop.bought == route.bought(aboard, leg)
    spent = i128(stop.bought) * route.stages[leg].price.units
    cost = cost.checked_add(spent) else fail Refusal.too_large
  }

  cost
}

// Each can saves no more than the one before it did, so this searches by halves for the first that
// doesn't pay for itself.
fn best_cans(route: Passage, ahead: [Run], fewest: Count) -> Count {
  require ahead.size == route.stages.size
  proved require is_ready(route, ahead, fewest)
  claim succeeds or (fails :too_large and not ordinary.is_passage(route))
  claim if succeeds {
    route.is_in_range(result) and is_last_that_pays(route, ahead, fewest, result)
  }

  var low: Count = fewest, high: Count = route.yacht.max_cans
  while low < high {
    decreases high - low
    invariant fewest <= low <= high <= route.yacht.max_cans and route.is_in_range(low)

    // The last of `low` cans pays for itself.
    invariant low == fewest or saving(route, ahead, low - 1) > 0

    // One more than `high` wouldn't.
    invariant high == route.yacht.max_cans or saving(route, ahead, high) <= 0

    middle = low + (high - low) / 2
    if cost_with(route, ahead, middle + 1) < cost_with(route, ahead, middle) {
      low = middle + 1
    } else {
      high = middle
    }
  }

  low
}

// Buys at each port with fuel what she lacks to reach the next that's as cheap, or as much of that
// as there's room for.
pub fn plan(route: Passage) -> List<Fuelling> {
  claim if fails refusal { fuel.is_fair(refusal, route) }
  claim if succeeds { fuel.is_fit(result, fuel.cans_to_buy(result), route) }
  claim if succeeds {
    route.is_cheapest(fuel.plan_of(result, fuel.cans_to_buy(result)))
  }

  // The plain plan decides whether there's enough fuel, and no plan uses fewer cans.
  plain = fuel.plan(route)
  fewest = fuel.cans_to_buy(plain)
  proof passage.plan_is_in_range(route, fuel.plan_of(plain, fewest))
  ahead = runs.by_leg(route, :as_cheap)
  cans = best_cans(route, ahead, fewest)
  stops = fuel.buy(route, ahead, cans)
  proof fuel.purchases_are_fit(route, ahead, cans, stops, fuel.cans_to_buy(stops))
  proof last_can_that_pays_is_best(
    route,
    ahead,
    fewest,
    cans,
    fuel.plan_of(stops, fuel.cans_to_buy(stops)),
  )
  stops
}
