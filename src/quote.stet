// The library's entry point: `price` turns a Delivery into a Quote.
import ./amounts { Count, Positive, Price, cost_of, total_of }
import ./cheapest
import ./crew { Stint }
import ./delivery { Delivery, Name, Practice }
import ./fuel { Fuelling }
import ./ordinary
import ./passage { Passage }
import ./ports
import ./reasons
import ./refusal { Refusal }
import ./rules
import ./schedule { Timing }

pub data Quote {
  yacht: Name,
  currency: Name,
  legs: List<LegPlan>,     // in the order of the delivery's legs
  crew: List<CrewMember>,  // those who sail, in the order of the crew list
  cans: Count,             // to buy
  fixed_fee: Price,
  expenses: Expenses,
  total: Price,
}

pub data LegPlan {
  from: Name,
  to: Name,
  miles: Positive,
  timing: Timing,
  crew_required: Positive,
  crew_aboard: Count,
  fuel_on_sale: Bool,  // at `from`
  fuel: Fuelling,
  fuel_cost: Price,
}

pub data CrewMember {
  name: Name,
  joins_at: Name,
  leaves_at: Name,
  stint: Stint,
  day_rate: Price,
  pay: Price,          // for their days aboard
  travel_days: Count,  // of their journey home, after their last day aboard
  travel_pay: Price,
  provisions: Price,
  fare_home: Price,
}

// These are estimates of what she'll pay others, which she passes on at cost.
pub data Expenses {
  fuel: Price,
  cans: Price,
  provisions: Price,
  port_fees: Price,
  travel_home: Price,
  total: Price,
}

// The pay, travel pay, provisions and fares are each small enough to add to the rest.
spec fn costs_are_small(members: [CrewMember]) -> Bool {
  members.sum(member => member.pay).units <= ordinary.subtotal_cents
    and members.sum(member => member.travel_pay).units <= ordinary.subtotal_cents
    and members.sum(member => member.provisions).units <= ordinary.subtotal_cents
    and members.sum(member => member.fare_home).units <= ordinary.subtotal_cents
}

fn engage(delivery: Delivery, timings: [Timing], place: Size, stint: Stint) -> CrewMember {
  require timings.size == delivery.legs.size
  require place < delivery.crew.size and stint.last_leg < delivery.legs.size

  person = delivery.crew[place]
  leaves_at = delivery.legs[stint.last_leg].to
  pay = cost_of(stint.days(), person.day_rate)
  provisions = cost_of(stint.days(), delivery.rates.provisions_per_day)
  fare_home =
    ports.find(person.fares_home, leaves_at) else fail Refusal.no_fare_home(person.name, leaves_at)
  hours_home = if person.hours_home.is_empty() {
    0
  } else {
    ports.find(person.hours_home, leaves_at) else fail Refusal.no_hours_home(person.name, leaves_at)
  }

  travel_days = schedule.travel_days(timings[stint.last_leg], hours_home)
  CrewMember {
    name: person.name,
    joins_at: delivery.port_before(stint.first_leg),
    leaves_at,
    stint,
    day_rate: person.day_rate,
    pay,
    travel_days,
    travel_pay: cost_of(travel_days, person.day_rate),
    provisions,
    fare_home,
  }
}

fn engage_crew(delivery: Delivery, timings: [Timing], stints: [Stint]) -> List<CrewMember> {
  require timings.size == delivery.legs.size and stints.size <= delivery.crew.size
  proved require every stint in stints { stint.last_leg < delivery.legs.size }
  claim if fails refusal {
    refusal is :too_large or any place, stint in stints {
      reasons.is_lacking(refusal, delivery.crew[place], delivery.legs[stint.last_leg].to)
    }
  }

  spec is_ordinary = ordinary.is_delivery(delivery)
    and every stint in stints { stint.last_day <= ordinary.days }
    and every timing in timings { timing.end <= ordinary.days * 24 }
  claim if is_ordinary {
    if succeeds {
      costs_are_small(result)
    } else {
      fails :no_fare_home(_, _) | :no_hours_home(_, _)
    }
  }

  claim if succeeds { result.map(member => member.stint) == stints }
  claim if succeeds {
    every i in 0..delivery.legs.size {
      result.count(member => member.stint.sails(i)) == stints.count(stint => stint.sails(i))
    }
  }

  claim if succeeds {
    every place, member in result {
      person = delivery.crew[place]
      member.name == person.name
        and member.joins_at == delivery.port_before(member.stint.first_leg)
        and member.leaves_at == delivery.legs[member.stint.last_leg].to
        and member.day_rate == person.day_rate
        and member.pay == person.day_rate * member.stint.days()
        and member.provisions == delivery.rates.provisions_per_day * member.stint.days()
        and ports.find(person.fares_home, delivery.legs[member.stint.last_leg].to)
          == member.fare_home
    }
  }

  claim if succeeds {
    every place, member in result {
      end = timings[member.stint.last_leg].end
      hours = ports.find(delivery.crew[place].hours_home, member.leaves_at) else 0
      reasons.has_hours(delivery.crew[place], member.leaves_at)
        and member.travel_days == (end + hours - 1) / 24 - (end - 1) / 24
        and member.travel_pay == delivery.crew[place].day_rate * member.travel_days
    }
  }

  var members = List<CrewMember>()
  for place, stint in stints {
    invariant if is_ordinary {
      members.sum(member => member.pay).units <= place * ordinary.person_cents
    }

    invariant if is_ordinary {
      members.sum(member => member.travel_pay).units <= place * ordinary.person_cents
    }

    invariant if is_ordinary {
      members.sum(member => member.provisions).units <= place * ordinary.person_cents
    }

    invariant if is_ordinary {
      members.sum(member => member.fare_home).units <= place * ordinary.person_cents
    }

    members.push(engage(delivery, timings, place, stint))
  }

  members
}

pub fn plan_fuel(route: Passage, practice: Practice) -> List<Fuelling> {
  claim if fails refusal { fuel.is_fair(refusal, route) }
  claim if succeeds {
    fuel.is_fit(result, fuel.cans_to_buy(result), route) and route.has_plan()
  }

  claim if succeeds and not practice.cheapest_fuel {
    fuel.buys_shortfalls(fuel.plan_of(result, fuel.cans_to_buy(result)), route)
  }

  claim if succeeds and practice.cheapest_fuel {
    route.is_cheapest(fuel.plan_of(result, fuel.cans_to_buy(result)))
  }

  if practice.cheapest_fuel { cheapest.plan(route) } else { fuel.plan(route) }
}

fn plan_legs(
  delivery: Delivery,
  timings: [Timing],
  stops: [Fuelling],
  members: [CrewMember],
) -> List<LegPlan> {
  require timings.size == delivery.legs.size and stops.size == delivery.legs.size
  proved require crew.are_covered(delivery.legs, delivery.practice.crew_rules)
  claim succeeds or fails :too_large
  spec is_ordinary =
    ordinary.is_delivery(delivery) and stops.sum(stop => stop.bought) <= ordinary.passage_litres
  claim if is_ordinary {
    succeeds and result.sum(leg => leg.fuel_cost).units <= ordinary.subtotal_cents
  }

  claim if succeeds {
    result.size == delivery.legs.size and every i, leg in result {
      leg.from == delivery.port_before(i)
        and leg.to == delivery.legs[i].to
        and leg.miles == delivery.legs[i].miles
        and leg.timing == timings[i]
        and crew.is_required(leg.crew_required, leg.miles, delivery.practice.crew_rules)
        and leg.fuel_on_sale == delivery.legs[i].fuel_on_sale
        and leg.fuel == stops[i]
        and leg.crew_aboard == members.count(member => member.stint.sails(i))
        and leg.fuel_cost
          == (delivery.legs[i].fuel_per_litre else delivery.rates.fuel_per_litre) * leg.fuel.bought
    }
  }

  crew_required = crew.required_by_leg(delivery.legs, delivery.practice.crew_rules)
  var legs = List<LegPlan>()
  for i, leg in delivery.legs {
    invariant if is_ordinary {
      legs.sum(each => each.fuel_cost).units
        <= stops[..i].sum(stop => stop.bought) * ordinary.price_cents
    }

    spec each_litre = leg.fuel_per_litre else delivery.rates.fuel_per_litre
    prove if is_ordinary {
      stops[i].bought * each_litre.units <= stops[i].bought * ordinary.price_cents
    }

    legs.push(LegPlan {
      from: delivery.port_before(i),
      to: leg.to,
      miles: leg.miles,
      timing: timings[i],
      crew_required: crew_required[i],
      crew_aboard: members.count(member => member.stint.sails(i)),
      fuel_on_sale: leg.fuel_on_sale,
      fuel: stops[i],
      fuel_cost: cost_of(stops[i].bought, leg.fuel_per_litre else delivery.rates.fuel_per_litre),
    })
  }

  legs
}

fn add_up_expenses(
  delivery: Delivery,
  legs: [LegPlan],
  members: [CrewMember],
  can_count: Count,
) -> Expenses {
  claim succeeds or fails :too_large
  spec is_ordinary = ordinary.is_delivery(delivery)
    and legs.sum(leg => leg.fuel_cost).units <= ordinary.subtotal_cents
    and costs_are_small(members)
    and can_count <= ordinary.passage_litres
  claim if is_ordinary { succeeds and result.total.units <= ordinary.expenses_cents }
  claim if succeeds {
    result.fuel == legs.sum(leg => leg.fuel_cost)
      and result.cans == delivery.rates.fuel_can * can_count
      and result.provisions == members.sum(member => member.provisions)
      and result.port_fees == delivery.port_fee + delivery.legs.sum(leg => leg.port_fee)
      and result.travel_home == members.sum(member => member.fare_home)
      and result.total
        == result.fuel + result.cans + result.provisions + result.port_fees + result.travel_home
  }

  prove if is_ordinary {
    delivery.legs.sum(leg => leg.port_fee).units <= ordinary.leg_count * ordinary.price_cents
  } by {
    sum_bounds(delivery.legs, leg => leg.port_fee.units, 0, ordinary.price_cents)
  }

  fuel_cost = total_of(legs.map(leg => leg.fuel_cost))
  cans = cost_of(can_count, delivery.rates.fuel_can)
  provisions = total_of(members.map(member => member.provisions))
  port_fees = total_of([delivery.port_fee, total_of(delivery.legs.map(leg => leg.port_fee))])
  travel_home = total_of(members.map(member => member.fare_home))
  total = total_of([fuel_cost, cans, provisions, port_fees, travel_home])
  Expenses { fuel: fuel_cost, cans, provisions, port_fees, travel_home, total }
}

pub fn price(delivery: Delivery) -> Quote fails Refusal {
  claim if fails refusal { reasons.is_true(refusal, delivery) }
  claim if fails refusal and reasons.is_for_fuel(refusal) { reasons.has_no_fuel_plan(delivery) }

  claim if succeeds { reasons.is_workable(delivery) }
  claim if reasons.is_workable(delivery) { succeeds or fails :too_large }
  claim if reasons.is_workable(delivery) and ordinary.is_delivery(delivery) { succeeds }
  claim if succeeds { rules.repeats_what_was_entered(delivery, result) }
  claim if succeeds { rules.shows_where_people_join_and_leave(result) }
  claim if succeeds { rules.shows_the_crew_required(delivery, result) }
  claim if succeeds { rules.every_leg_is_crewed(delivery, result) }
  claim if succeeds { rules.no_crew_is_guessed(delivery, result) }
  claim if succeeds { rules.nobody_is_alone_unasked(delivery, result) }
  claim if succeeds { rules.nobody_is_spare(delivery, result) }
  claim if succeeds { rules.nobody_is_paid_twice(delivery, result) }
  claim if succeeds { rules.no_day_is_unpaid(delivery, result) }
  claim if succeeds { rules.travel_days_follow_the_journey(delivery, result) }
  claim if succeeds { rules.no_travel_day_is_unpaid(delivery, result) }
  claim if succeeds { rules.no_journey_is_guessed(delivery, result) }
  claim if succeeds { rules.hours_follow_the_legs(delivery, result) }
  claim if succeeds { rules.fuel_fits_and_lasts(delivery, result) }
  claim if succeeds { rules.litres_follow_the_legs(delivery, result) }
  claim if succeeds { rules.never_runs_dry(delivery, result) }
  claim if succeeds { rules.reserve_covers_the_run(delivery, result) } by {
    rules.reserves_cover_every_run(delivery, result)
  }

  claim if succeeds { rules.cans_are_just_enough(delivery, result) }
  claim if succeeds { rules.fuel_is_carried_over(delivery, result) }
  claim if succeeds { rules.no_fuel_is_bought_again(delivery, result) }
  claim if succeeds { rules.fuel_is_bought_where_sold(delivery, result) }
  claim if succeeds { rules.fuel_is_bought_as_she_chose(delivery, result) }
  claim if succeeds { rules.everyone_gets_home(delivery, result) }
  claim if succeeds { rules.expenses_are_at_cost(delivery, result) }
  claim if succeeds { rules.fee_is_apart_from_expenses(result) }

  // The fuel depends on nothing else, which proved.stet relies on.
  claim if succeeds {
    result.legs.map(leg => leg.fuel) == plan_fuel(fuel.passage_of(delivery), delivery.practice)
  }

  Delivery { yacht, rates, practice, .. } = delivery
  timings = schedule.plan(delivery.legs, practice)
  stints = crew.plan(delivery.legs, timings, delivery.crew, practice.crew_rules)
  route = fuel.passage_of(delivery)
  stops = plan_fuel(route, practice)

  // These keep the proof that the delivery is workable short.
  proof fuel.more_cans_hold_more(yacht, fuel.cans_to_buy(stops), yacht.max_cans)
  prove every i in 0..delivery.legs.size {
    fuel.litres_needed(delivery, i) == route.stages[i].need.with_reserve
      and route.stages[i].need.with_reserve <= passage.capacity(yacht)
  }

  members = engage_crew(delivery, timings, stints)
  legs = plan_legs(delivery, timings, stops, members)
  prove every i, leg in legs {
    leg.fuel.carried_over + leg.fuel.bought >= fuel.litres_burned(delivery.legs[i], yacht)
  }

  prove every place, member in members {
    person = delivery.crew[place]
    first_hour = legs[member.stint.first_leg].timing.start
    last_hour = rules.home_at(person, legs[member.stint.last_leg]) - 1
    member.stint.days() + member.travel_days == last_hour / 24 - first_hour / 24 + 1
      and member.pay + member.travel_pay
        == person.day_rate * (member.stint.days() + member.travel_days)
  }

  cans = fuel.cans_to_buy(stops)
  prove legs.map(leg => leg.fuel) == stops
  pay_aboard = total_of(members.map(member => member.pay))
  fixed_fee = total_of([pay_aboard, total_of(members.map(member => member.travel_pay))])
  expenses = add_up_expenses(delivery, legs, members, cans)
  total = total_of([fixed_fee, expenses.total])
  Quote {
    yacht: yacht.name,
    currency: rates.currency,
    legs,
    crew: members,
    cans,
    fixed_fee,
    expenses,
    total,
  }
}
