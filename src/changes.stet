// What stays the same when a delivery is changed. Each of these rules compares two deliveries, so
// it can't be one of the claims on `pricing.price`. They follow from those, which leave no figure
// of a quote open.

part proofs/changes

import ./delivery { Delivery, Leg, Person }
import ./fuel
import ./ordinary
import ./passage { Passage }
import ./pricing
import ./quote { CrewMember, Quote }
import ./reasons
import ./rules
import ./schedule

// What may differ between two deliveries.
pub data Changes {
  unused_speeds: Bool = false,
  hours_home: Bool = false,

  // Anything to do with fuel, which includes the whole yacht, and the port fees and currency too.
  fuel_and_fees: Bool = false,
}

pub spec fn differ_only_in(may: Changes, a: Delivery, b: Delivery) -> Bool {
  (may.fuel_and_fees or identical(b, Delivery { ..a, legs: b.legs, crew: b.crew }))
    and a.from == b.from
    and a.rates.provisions_per_day == b.rates.provisions_per_day
    and a.practice.start_hour == b.practice.start_hour
    and a.practice.weather_percent == b.practice.weather_percent
    and a.practice.crew_rules == b.practice.crew_rules
    and a.legs.size == b.legs.size
    and a.crew.size == b.crew.size
    and every i, leg in a.legs { legs_differ_only_in(may, leg, b.legs[i]) }
    and every place, person in a.crew { people_differ_only_in(may, person, b.crew[place]) }
}

spec fn legs_differ_only_in(may: Changes, a: Leg, b: Leg) -> Bool {
  a.to == b.to
    and a.miles == b.miles
    and a.motoring_percent == b.motoring_percent
    and a.port_hours == b.port_hours
    and a.weather_percent == b.weather_percent
    and (a.sail_knots == b.sail_knots or (may.unused_speeds and a.motoring_percent == 100))
    and (a.motor_knots == b.motor_knots or (may.unused_speeds and a.motoring_percent == 0))
    and if not may.fuel_and_fees {
      a.fuel_per_litre == b.fuel_per_litre
        and a.fuel_on_sale == b.fuel_on_sale
        and a.port_fee == b.port_fee
    }
}

spec fn people_differ_only_in(may: Changes, a: Person, b: Person) -> Bool {
  a.name == b.name
    and a.day_rate == b.day_rate
    and identical(a.fares_home, b.fares_home)
    and (may.hours_home or identical(a.hours_home, b.hours_home))
}

// Everyone has the same time and pay aboard, provisions and fare.
pub spec fn differ_only_in_travel_days(a: [CrewMember], b: [CrewMember]) -> Bool {
  a.size == b.size and every place, member in a {
    member
      == CrewMember { ..b[place], travel_days: member.travel_days, travel_pay: member.travel_pay }
  }
}

pub proof fn unused_speeds_change_no_quote(a: Delivery, b: Delivery) {
  require differ_only_in(Changes { unused_speeds: true }, a, b)
  claim if pricing.price(a) returns first and pricing.price(b) returns second { first == second }

  same_legs_and_expenses(Changes { unused_speeds: true }, a, b)
}

// Beyond the ordinary sizes, no claim says just when a delivery is too large, so that's only
// tested.
pub proof fn unused_speeds_cause_no_refusal(a: Delivery, b: Delivery) {
  require differ_only_in(Changes { unused_speeds: true }, a, b) and ordinary.is_delivery(a)
  claim if pricing.price(a) succeeds { pricing.price(b) succeeds } by {
    prove ordinary.is_delivery(b)
    is_workable_too(Changes { unused_speeds: true }, a, b)
  }
}

pub proof fn fuel_changes_no_fee(a: Delivery, b: Delivery) {
  require differ_only_in(Changes { fuel_and_fees: true, unused_speeds: true }, a, b)
  claim if pricing.price(a) returns first and pricing.price(b) returns second {
    first.fixed_fee == second.fixed_fee
  }

  if pricing.price(a) returns first and pricing.price(b) returns second {
    may = Changes { fuel_and_fees: true, unused_speeds: true }
    same_hours(may, a, b, first, second, a.legs.size)
    same_crew(may, a, b, first, second)
  }
}

pub proof fn hours_home_changes_no_expense(a: Delivery, b: Delivery) {
  require differ_only_in(Changes { hours_home: true }, a, b)
  claim if pricing.price(a) returns first and pricing.price(b) returns second {
    first.expenses == second.expenses
      and first.legs == second.legs
      and first.cans == second.cans
      and differ_only_in_travel_days(first.crew, second.crew)
  }

  same_legs_and_expenses(Changes { hours_home: true }, a, b)
}
