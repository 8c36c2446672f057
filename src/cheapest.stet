// Finds the plan whose fuel and cans together cost least.
import ./amounts { Count }
import ./fuel { Fuelling }
import ./passage { Passage }
import ./refusal { Refusal }
import ./runs { Run }

// Returns the least that she can spend if she buys this many cans, in cents. That's an i128, so
// that a plan which she won't choose doesn't make the delivery too large.
fn cost_with(route: Passage, ahead: [Run], cans: Count) -> i128 {
  require ahead.size == route.stages.size

  var cost = i128(cans) * route.can_price.units
  for leg, stop in fuel.buy(route, ahead, cans) {
    spent = i128(stop.bought) * route.stages[leg].price.units
    cost = cost.checked_add(spent) else fail Refusal.too_large
  }

  cost
}

// Each can saves no more than the one before it did, so this searches by halves for the first that
// doesn't pay for itself.
fn best_cans(route: Passage, ahead: [Run], fewest: Count) -> Count {
  require ahead.size == route.stages.size

  var low: Count = fewest, high: Count = route.yacht.max_cans
  while low < high {
    decreases high - low

    middle = low + (high - low) / 2
    if cost_with(route, ahead, middle + 1) < cost_with(route, ahead, middle) {
      low = middle + 1
    } else {
      high = middle
    }
  }

  low
}

// Buys at each port with fuel what she lacks to reach the next that's as cheap, or as much of that
// as there's room for.
pub fn plan(route: Passage) -> List<Fuelling> {
  // The plain plan decides whether there's enough fuel, and no plan uses fewer cans.
  fewest = fuel.cans_to_buy(fuel.plan(route))
  ahead = runs.by_leg(route, :as_cheap)
  fuel.buy(route, ahead, best_cans(route, ahead, fewest))
}
