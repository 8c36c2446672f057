// Chooses between the two ways of buying fuel: just what she lacks, or wherever it costs least.
import ./cheapest
import ./delivery { Practice }
import ./fuel { Fuelling }
import ./passage { Passage }

pub fn plan(route: Passage, practice: Practice) -> List<Fuelling> {
  claim if fails refusal { fuel.is_fair(refusal, route) }
  claim if succeeds {
    fuel.is_fit(result, fuel.cans_to_buy(result), route) and route.has_plan()
  }

  claim if succeeds and not practice.cheapest_fuel {
    fuel.buys_shortfalls(fuel.plan_of(result, fuel.cans_to_buy(result)), route)
  }

  claim if succeeds and practice.cheapest_fuel {
    route.is_cheapest(fuel.plan_of(result, fuel.cans_to_buy(result)))
  }

  if practice.cheapest_fuel { cheapest.plan(route) } else { fuel.plan(route) }
}
