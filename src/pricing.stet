// Turns a Delivery into a Quote, one step after another.

part proofs/pricing

import ./amounts { total_of }
import ./crew
import ./delivery { Delivery }
import ./expenses
import ./fuel { Fuelling }
import ./itinerary
import ./ordinary
import ./passage { Passage }
import ./pay
import ./quote { Quote }
import ./reasons
import ./refuelling
import ./refusal { Refusal }
import ./rules
import ./schedule

pub fn price(delivery: Delivery) -> Quote fails Refusal {
  // When it's refused, and why.
  claim if fails refusal { reasons.is_true(refusal, delivery) }
  claim if fails refusal and reasons.is_for_fuel(refusal) { reasons.has_no_fuel_plan(delivery) }
  claim if succeeds { reasons.is_workable(delivery) }
  claim if reasons.is_workable(delivery) { succeeds or fails :too_large }
  claim if reasons.is_workable(delivery) and ordinary.is_delivery(delivery) { succeeds }

  // What the quote says.
  claim if succeeds { rules.repeats_what_was_entered(delivery, result) }
  claim if succeeds { rules.hours_follow_the_legs(delivery, result) }
  claim if succeeds { rules.hold_for_crew(delivery, result) }
  claim if succeeds { rules.hold_for_pay(delivery, result) }
  claim if succeeds { rules.hold_for_fuel(delivery, result) } by {
    rules.reserves_cover_every_run(delivery, result)
  }

  claim if succeeds { rules.hold_for_money(delivery, result) }

  // The fuel depends on nothing else, which changes.stet relies on.
  claim if succeeds {
    result.legs.map(leg => leg.fuel)
      == refuelling.plan(fuel.passage_of(delivery), delivery.practice)
  }

  Delivery { yacht, rates, practice, .. } = delivery
  timings = schedule.plan(delivery.legs, practice)
  stints = crew.plan(delivery.legs, timings, delivery.crew, practice.crew_rules)
  route = fuel.passage_of(delivery)
  stops = refuelling.plan(route, practice)
  cans = fuel.cans_to_buy(stops)
  proof fuel_suits_the_legs(delivery, route, stops, cans)
  members = pay.engage_crew(delivery, timings, stints)
  legs = itinerary.plan(delivery, timings, stops, members)
  fixed_fee = pay.fixed_fee(members)
  at_cost = expenses.add_up(delivery, legs, members, cans)
  Quote {
    yacht: yacht.name,
    currency: rates.currency,
    legs,
    crew: members,
    cans,
    fixed_fee,
    expenses: at_cost,
    total: total_of([fixed_fee, at_cost.total]),
  }
}
