// Why each part of a quote is the same for two deliveries that differ only as they may.

part of changes

proof fn same_legs_and_expenses(may: Changes, a: Delivery, b: Delivery) {
  require differ_only_in(may, a, b) and not may.fuel_and_fees
  claim if pricing.price(a) returns first and pricing.price(b) returns second {
    first.legs == second.legs
      and first.cans == second.cans
      and first.expenses == second.expenses
      and differ_only_in_travel_days(first.crew, second.crew)
      and (may.hours_home or first.crew == second.crew)
  }

  if pricing.price(a) returns first and pricing.price(b) returns second {
    same_hours(may, a, b, first, second, a.legs.size)
    same_passage(may, a, b, fuel.passage_of(a), fuel.passage_of(b))
    prove first.legs.map(leg => leg.fuel) == second.legs.map(leg => leg.fuel)
    prove every i, leg in first.legs { leg.fuel == second.legs[i].fuel }
    same_crew(may, a, b, first, second)
    same_legs(may, a, b, first, second)
    prove a.legs.map(leg => leg.port_fee) == b.legs.map(leg => leg.port_fee)
    prove first.crew.map(member => member.provisions)
      == second.crew.map(member => member.provisions)
    prove first.crew.map(member => member.fare_home) == second.crew.map(member => member.fare_home)
  }
}

proof fn same_legs(may: Changes, a: Delivery, b: Delivery, first: Quote, second: Quote) {
  require differ_only_in(may, a, b) and not may.fuel_and_fees
  require rules.repeats_what_was_entered(a, first) and rules.repeats_what_was_entered(b, second)
  require rules.shows_the_crew_required(a, first) and rules.shows_the_crew_required(b, second)
  require rules.expenses_are_at_cost(a, first) and rules.expenses_are_at_cost(b, second)
  require every i, leg in first.legs {
    leg.timing == second.legs[i].timing
      and leg.fuel == second.legs[i].fuel
      and leg.crew_aboard == second.legs[i].crew_aboard
  }

  claim every i, leg in first.legs { leg == second.legs[i] }
}

proof fn is_workable_too(may: Changes, a: Delivery, b: Delivery) {
  require differ_only_in(may, a, b) and not may.fuel_and_fees and not may.hours_home
  require reasons.is_workable(a) and fuel.passage_of(a) returns _
  claim reasons.is_workable(b)

  // The same people leave after the same legs, so they need the same fares.
  prove every place in 0..a.crew.size {
    every i in 0..a.legs.size {
      if reasons.leaves_after(b, place, i) { reasons.leaves_after(a, place, i) }
    }
  }

  prove every i in 0..a.legs.size { fuel.litres_needed(a, i) == fuel.litres_needed(b, i) } by {
    same_burn(may, a, b, i)
  }

  if fuel.passage_of(a) returns first and fuel.passage_of(b) returns second {
    same_passage(may, a, b, first, second)
  }
}

// Each leg starts where the one before it ends, so this goes by induction on the first `count`
// legs.
proof fn same_hours(
  may: Changes,
  a: Delivery,
  b: Delivery,
  first: Quote,
  second: Quote,
  count: Size,
) {
  require differ_only_in(may, a, b) and count <= a.legs.size
  require rules.hours_follow_the_legs(a, first) and rules.hours_follow_the_legs(b, second)
  claim every i in 0..count { first.legs[i].timing == second.legs[i].timing }

  if count > 0 {
    same_hours(may, a, b, first, second, count - 1)
    prove schedule.hourly_run(a.legs[count - 1]) == schedule.hourly_run(b.legs[count - 1])
    prove first.legs[count - 1].timing.sea_hours == second.legs[count - 1].timing.sea_hours
  }
}

proof fn same_passage(may: Changes, a: Delivery, b: Delivery, first: Passage, second: Passage) {
  require differ_only_in(may, a, b) and not may.fuel_and_fees
  require fuel.is_passage_of(first, a) and fuel.is_passage_of(second, b)
  claim first == second

  prove every i in 0..a.legs.size { fuel.litres_needed(a, i) == fuel.litres_needed(b, i) } by {
    same_burn(may, a, b, i)
  }
}

proof fn same_burn(may: Changes, a: Delivery, b: Delivery, leg: Int) {
  require differ_only_in(may, a, b) and not may.fuel_and_fees
  claim fuel.burned_since_fuel(a.legs, leg, a.yacht) == fuel.burned_since_fuel(b.legs, leg, b.yacht)
  claim fuel.litres_needed(a, leg) == fuel.litres_needed(b, leg)

  if leg > 0 { same_burn(may, a, b, leg - 1) }
}

spec fn is_crewed(trip: Delivery, priced: Quote) -> Bool {
  rules.repeats_what_was_entered(trip, priced)
    and rules.every_leg_is_crewed(trip, priced)
    and rules.nobody_is_spare(trip, priced)
    and rules.shows_where_people_join_and_leave(priced)
    and rules.pay_follows_the_days(trip, priced)
    and rules.everyone_gets_home(trip, priced)
    and rules.expenses_are_at_cost(trip, priced)
}

proof fn same_crew(may: Changes, a: Delivery, b: Delivery, first: Quote, second: Quote) {
  require differ_only_in(may, a, b) and is_crewed(a, first) and is_crewed(b, second)
  require every i, leg in first.legs { leg.timing == second.legs[i].timing }
  claim differ_only_in_travel_days(first.crew, second.crew)
  claim if not may.hours_home { first.crew == second.crew }
  claim every i, leg in first.legs { leg.crew_aboard == second.legs[i].crew_aboard } by {
    prove first.crew.map(member => member.stint.sails(i))
      == second.crew.map(member => member.stint.sails(i))
  }

  prove every place, member in first.crew {
    place < second.crew.count(other => other.stint.sails(member.stint.first_leg))
  }

  prove every place, member in second.crew {
    place < first.crew.count(other => other.stint.sails(member.stint.first_leg))
  }

  prove first.crew.size == second.crew.size
  prove every place, member in first.crew {
    member.stint.first_leg == second.crew[place].stint.first_leg
      and member.stint.last_leg == second.crew[place].stint.last_leg
  }

  prove every place, member in first.crew { member.stint == second.crew[place].stint }
  prove every i, leg in first.legs { leg.from == second.legs[i].from }
  prove if not may.hours_home {
    every place, member in first.crew { member == second.crew[place] }
  }
}
