// What follows for any plan that a passage allows.

part of passage

pub proof fn litres_split(route: Passage, first: Int, middle: Int, end: Int) {
  require 0 <= first <= middle <= end <= route.stages.size
  decreases middle - first
  claim route.burned(first) <= route.burned(middle)
  claim route.litres_for(first, end) == max(
    route.litres_for(first, middle),
    route.burned(middle) - route.burned(first) + route.litres_for(middle, end),
  )

  if first < middle { litres_split(route, first + 1, middle, end) }
}

pub proof fn least_reaches_fuel(route: Passage, first: Int, end: Int) {
  require 0 <= first < end <= route.stages.size
  require end == route.stages.size or route.stages[end].on_sale
  decreases end - first
  claim route.least(first) <= route.litres_for(first, end)
  claim if route.is_run(first, end) { route.least(first) == route.litres_for(first, end) }

  if first + 1 < end { least_reaches_fuel(route, first + 1, end) }
}

pub proof fn plan_is_in_range(route: Passage, plan: Plan) {
  require route.allows(plan)
  claim route.is_in_range(plan.cans)

  prove every leg in 0..route.stages.size { route.least(leg) <= plan.aboard[leg] }
}

// By the end of any legs, a plan has taken on all that they need.
pub proof fn supply_keeps_up(route: Passage, plan: Plan, first: Int, end: Int) {
  require route.allows(plan) and 0 <= first <= end <= route.stages.size
  decreases end - first
  claim route.supplied(plan.aboard, first) <= route.supplied(plan.aboard, end)
  claim route.burned(first) + route.litres_for(first, end) <= route.supplied(plan.aboard, end)

  if first < end { supply_keeps_up(route, plan, first + 1, end) }
}
