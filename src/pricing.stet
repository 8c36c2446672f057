// Turns a Delivery into a Quote, one step after another.
import ./amounts { total_of }
import ./crew
import ./delivery { Delivery }
import ./expenses
import ./fuel
import ./itinerary
import ./ordinary
import ./passage
import ./pay
import ./quote { Quote }
import ./reasons
import ./refuelling
import ./refusal { Refusal }
import ./rules
import ./schedule

pub fn price(delivery: Delivery) -> Quote fails Refusal {
  claim if fails refusal { reasons.is_true(refusal, delivery) }
  claim if fails refusal and reasons.is_for_fuel(refusal) { reasons.has_no_fuel_plan(delivery) }

  claim if succeeds { reasons.is_workable(delivery) }
  claim if reasons.is_workable(delivery) { succeeds or fails :too_large }
  claim if reasons.is_workable(delivery) and ordinary.is_delivery(delivery) { succeeds }
  claim if succeeds { rules.repeats_what_was_entered(delivery, result) }
  claim if succeeds { rules.shows_where_people_join_and_leave(result) }
  claim if succeeds { rules.shows_the_crew_required(delivery, result) }
  claim if succeeds { rules.every_leg_is_crewed(delivery, result) }
  claim if succeeds { rules.nobody_is_alone_unasked(delivery, result) }
  claim if succeeds { rules.nobody_is_spare(delivery, result) }
  claim if succeeds { rules.nobody_is_paid_twice(delivery, result) }
  claim if succeeds { rules.no_day_is_unpaid(delivery, result) }
  claim if succeeds { rules.pay_follows_the_days(delivery, result) }
  claim if succeeds { rules.hours_follow_the_legs(delivery, result) }
  claim if succeeds { rules.fuel_fits_and_lasts(delivery, result) }
  claim if succeeds { rules.litres_follow_the_legs(delivery, result) }
  claim if succeeds { rules.never_runs_dry(delivery, result) }
  claim if succeeds { rules.reserve_covers_the_run(delivery, result) } by {
    rules.reserves_cover_every_run(delivery, result)
  }

  claim if succeeds { rules.cans_are_just_enough(delivery, result) }
  claim if succeeds { rules.fuel_is_carried_over(delivery, result) }
  claim if succeeds { rules.no_fuel_is_bought_again(delivery, result) }
  claim if succeeds { rules.fuel_is_bought_where_sold(delivery, result) }
  claim if succeeds { rules.fuel_is_bought_as_she_chose(delivery, result) }
  claim if succeeds { rules.everyone_gets_home(delivery, result) }
  claim if succeeds { rules.expenses_are_at_cost(delivery, result) }
  claim if succeeds { rules.fee_is_apart_from_expenses(result) }

  // The fuel depends on nothing else, which proved.stet relies on.
  claim if succeeds {
    result.legs.map(leg => leg.fuel)
      == refuelling.plan(fuel.passage_of(delivery), delivery.practice)
  }

  Delivery { yacht, rates, practice, .. } = delivery
  timings = schedule.plan(delivery.legs, practice)
  stints = crew.plan(delivery.legs, timings, delivery.crew, practice.crew_rules)
  route = fuel.passage_of(delivery)
  stops = refuelling.plan(route, practice)

  // These keep the proof that the delivery is workable short.
  proof fuel.more_cans_hold_more(yacht, fuel.cans_to_buy(stops), yacht.max_cans)
  prove every i in 0..delivery.legs.size {
    fuel.litres_needed(delivery, i) == route.stages[i].need.with_reserve
      and route.stages[i].need.with_reserve <= passage.capacity(yacht)
  }

  members = pay.engage_crew(delivery, timings, stints)
  legs = itinerary.plan(delivery, timings, stops, members)
  prove every i, leg in legs {
    leg.fuel.carried_over + leg.fuel.bought >= fuel.litres_burned(delivery.legs[i], yacht)
  }

  prove every place, member in members {
    person = delivery.crew[place]
    first_hour = legs[member.stint.first_leg].timing.start
    last_hour = rules.home_at(person, legs[member.stint.last_leg]) - 1
    member.stint.days() + member.travel_days == last_hour / 24 - first_hour / 24 + 1
      and member.pay + member.travel_pay
        == person.day_rate * (member.stint.days() + member.travel_days)
  }

  cans = fuel.cans_to_buy(stops)
  prove legs.map(leg => leg.fuel) == stops
  fixed_fee = pay.fixed_fee(members)
  at_cost = expenses.add_up(delivery, legs, members, cans)
  total = total_of([fixed_fee, at_cost.total])
  Quote {
    yacht: yacht.name,
    currency: rates.currency,
    legs,
    crew: members,
    cans,
    fixed_fee,
    expenses: at_cost,
    total,
  }
}
