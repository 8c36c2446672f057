// A speed that isn't used never changes a quote, the fuel settings never change its fixed fee, and
// `hours_home` never changes its expenses. Each compares two deliveries, so it can't be one of the
// claims on `pricing.price`. They follow from those, which leave no figure of a quote open.
import ./crew
import ./delivery { Delivery, Leg, Person }
import ./fuel
import ./ordinary
import ./passage { Passage }
import ./pricing
import ./quote { CrewMember, Quote }
import ./reasons
import ./rules
import ./schedule

pub spec fn are_legs_sailed_alike(a: Leg, b: Leg) -> Bool {
  a.to == b.to
    and a.miles == b.miles
    and a.motoring_percent == b.motoring_percent
    and (a.motoring_percent == 100 or a.sail_knots == b.sail_knots)
    and (a.motoring_percent == 0 or a.motor_knots == b.motor_knots)
    and a.port_hours == b.port_hours
    and a.weather_percent == b.weather_percent
}

pub spec fn are_legs_alike(a: Leg, b: Leg) -> Bool {
  are_legs_sailed_alike(a, b)
    and a.fuel_per_litre == b.fuel_per_litre
    and a.port_fee == b.port_fee
    and a.fuel_on_sale == b.fuel_on_sale
}

// The two deliveries differ only in speeds that aren't used.
pub spec fn are_alike(a: Delivery, b: Delivery) -> Bool {
  identical(b, Delivery { ..a, legs: b.legs })
    and a.legs.size == b.legs.size
    and every i, leg in a.legs { are_legs_alike(leg, b.legs[i]) }
}

pub proof fn unused_speeds_change_no_quote(a: Delivery, b: Delivery) {
  require are_alike(a, b)
  claim if pricing.price(a) returns first and pricing.price(b) returns second { first == second }

  if pricing.price(a) returns first and pricing.price(b) returns second {
    same_hours(a, b, first, second, a.legs.size)
    same_passage(a, b, fuel.passage_of(a), fuel.passage_of(b))
    prove first.legs.map(leg => leg.fuel) == second.legs.map(leg => leg.fuel)
    prove every i, leg in first.legs { leg.fuel == second.legs[i].fuel }
    same_crew(a, b, first, second)
    prove every i, leg in first.legs { leg == second.legs[i] }
    prove a.legs.map(leg => leg.port_fee) == b.legs.map(leg => leg.port_fee)
  }
}

// Beyond the ordinary sizes, no claim says just when a delivery is too large, so that's only
// tested.
pub proof fn unused_speeds_cause_no_refusal(a: Delivery, b: Delivery) {
  require are_alike(a, b) and ordinary.is_delivery(a)
  claim if pricing.price(a) succeeds { pricing.price(b) succeeds } by {
    prove ordinary.is_delivery(b)
    is_workable_too(a, b)
  }
}

proof fn is_workable_too(a: Delivery, b: Delivery) {
  require are_alike(a, b) and reasons.is_workable(a) and fuel.passage_of(a) returns _
  claim reasons.is_workable(b)

  // The same people leave after the same legs, so they need the same fares.
  prove every place in 0..a.crew.size {
    every i in 0..a.legs.size {
      if reasons.leaves_after(b, place, i) { reasons.leaves_after(a, place, i) }
    }
  }

  prove every i in 0..a.legs.size { fuel.litres_needed(a, i) == fuel.litres_needed(b, i) } by {
    same_burn(a, b, i)
  }

  if fuel.passage_of(a) returns first and fuel.passage_of(b) returns second {
    same_passage(a, b, first, second)
  }
}

// The two crew lists differ only in `hours_home`.
pub spec fn are_people_alike(a: [Person], b: [Person]) -> Bool {
  a.size == b.size and every place, person in a {
    person.name == b[place].name
      and person.day_rate == b[place].day_rate
      and identical(person.fares_home, b[place].fares_home)
  }
}

// The two deliveries have the same people and sailing. They may differ in `hours_home`, and in
// anything to do with fuel.
pub spec fn are_sailed_alike(a: Delivery, b: Delivery) -> Bool {
  a.from == b.from
    and are_people_alike(a.crew, b.crew)
    and a.rates.provisions_per_day == b.rates.provisions_per_day
    and a.practice.start_hour == b.practice.start_hour
    and a.practice.weather_percent == b.practice.weather_percent
    and a.practice.crew_rules == b.practice.crew_rules
    and a.legs.size == b.legs.size
    and every i, leg in a.legs { are_legs_sailed_alike(leg, b.legs[i]) }
}

pub proof fn fuel_changes_no_fee(a: Delivery, b: Delivery) {
  require are_sailed_alike(a, b) and identical(a.crew, b.crew)
  claim if pricing.price(a) returns first and pricing.price(b) returns second {
    first.fixed_fee == second.fixed_fee
  }

  if pricing.price(a) returns first and pricing.price(b) returns second {
    same_hours(a, b, first, second, a.legs.size)
    same_crew(a, b, first, second)
  }
}

pub spec fn differ_only_in_hours_home(a: Delivery, b: Delivery) -> Bool {
  identical(b, Delivery { ..a, crew: b.crew }) and are_people_alike(a.crew, b.crew)
}

// Everyone has the same time and pay aboard, provisions and fare.
pub spec fn differ_only_in_travel_days(a: [CrewMember], b: [CrewMember]) -> Bool {
  a.size == b.size and every place, member in a {
    member
      == CrewMember { ..b[place], travel_days: member.travel_days, travel_pay: member.travel_pay }
  }
}

pub proof fn hours_home_changes_no_expense(a: Delivery, b: Delivery) {
  require differ_only_in_hours_home(a, b)
  claim if pricing.price(a) returns first and pricing.price(b) returns second {
    first.expenses == second.expenses
      and first.legs == second.legs
      and first.cans == second.cans
      and differ_only_in_travel_days(first.crew, second.crew)
  }

  if pricing.price(a) returns first and pricing.price(b) returns second {
    same_hours(a, b, first, second, a.legs.size)
    same_passage(a, b, fuel.passage_of(a), fuel.passage_of(b))
    prove first.legs.map(leg => leg.fuel) == second.legs.map(leg => leg.fuel)
    prove every i, leg in first.legs { leg.fuel == second.legs[i].fuel }
    same_crew(a, b, first, second)
    prove every i, leg in first.legs { leg == second.legs[i] }
    prove first.crew.map(member => member.provisions)
      == second.crew.map(member => member.provisions)
    prove first.crew.map(member => member.fare_home) == second.crew.map(member => member.fare_home)
  }
}

// Each leg starts where the one before it ends, so this goes by induction on the first `count`
// legs.
proof fn same_hours(a: Delivery, b: Delivery, first: Quote, second: Quote, count: Size) {
  require are_sailed_alike(a, b) and count <= a.legs.size
  require rules.hours_follow_the_legs(a, first) and rules.hours_follow_the_legs(b, second)
  claim every i in 0..count { first.legs[i].timing == second.legs[i].timing }

  if count > 0 {
    same_hours(a, b, first, second, count - 1)
    prove schedule.hourly_run(a.legs[count - 1]) == schedule.hourly_run(b.legs[count - 1])
    prove first.legs[count - 1].timing.sea_hours == second.legs[count - 1].timing.sea_hours
  }
}

proof fn same_passage(a: Delivery, b: Delivery, first: Passage, second: Passage) {
  require are_alike(a, b) or differ_only_in_hours_home(a, b)
  require fuel.is_passage_of(first, a) and fuel.is_passage_of(second, b)
  claim first == second

  prove every i in 0..a.legs.size { fuel.litres_needed(a, i) == fuel.litres_needed(b, i) } by {
    same_burn(a, b, i)
  }
}

proof fn same_burn(a: Delivery, b: Delivery, leg: Int) {
  require are_alike(a, b) or differ_only_in_hours_home(a, b)
  claim fuel.burned_since_fuel(a.legs, leg, a.yacht) == fuel.burned_since_fuel(b.legs, leg, b.yacht)
  claim fuel.litres_needed(a, leg) == fuel.litres_needed(b, leg)

  if leg > 0 { same_burn(a, b, leg - 1) }
}

spec fn is_crewed(trip: Delivery, priced: Quote) -> Bool {
  rules.repeats_what_was_entered(trip, priced)
    and rules.every_leg_is_crewed(trip, priced)
    and rules.nobody_is_spare(trip, priced)
    and rules.shows_where_people_join_and_leave(priced)
    and rules.pay_follows_the_days(trip, priced)
    and rules.everyone_gets_home(trip, priced)
    and rules.expenses_are_at_cost(trip, priced)
}

proof fn same_crew(a: Delivery, b: Delivery, first: Quote, second: Quote) {
  require are_sailed_alike(a, b) and is_crewed(a, first) and is_crewed(b, second)
  require every i, leg in first.legs { leg.timing == second.legs[i].timing }
  claim differ_only_in_travel_days(first.crew, second.crew)
  claim if identical(a.crew, b.crew) { first.crew == second.crew }
  claim every i, leg in first.legs { leg.crew_aboard == second.legs[i].crew_aboard } by {
    prove first.crew.map(member => member.stint.sails(i))
      == second.crew.map(member => member.stint.sails(i))
  }

  prove every place, member in first.crew {
    place < second.crew.count(other => other.stint.sails(member.stint.first_leg))
  }

  prove every place, member in second.crew {
    place < first.crew.count(other => other.stint.sails(member.stint.first_leg))
  }

  prove first.crew.size == second.crew.size
  prove every place, member in first.crew {
    member.stint.first_leg == second.crew[place].stint.first_leg
      and member.stint.last_leg == second.crew[place].stint.last_leg
  }

  prove every place, member in first.crew { member.stint == second.crew[place].stint }
  prove every i, leg in first.legs { leg.from == second.legs[i].from }
  prove if identical(a.crew, b.crew) {
    every place, member in first.crew { member == second.crew[place] }
  }
}
