// What's true of every quote that `pricing.price` returns. It claims each subject's rules
// together, so a new rule goes in that subject's `hold_for_` function.
//
// This is where each rule in NOTES.md that must always hold is kept. The other functions here pin
// down the rest of a quote's figures.
//
//  1  Enough crew           every_leg_is_crewed, nobody_is_alone_unasked
//  2  Each day paid once    nobody_is_paid_twice, no_day_is_unpaid, pay_follows_the_days
//  3  A trip home           everyone_gets_home
//  4  Enough fuel           fuel_is_bought_where_sold, fuel_fits_and_lasts, never_runs_dry,
//                           reserve_covers_the_run, and for refusals reasons.has_no_fuel_plan
//  5  No fuel bought again  fuel_is_carried_over, no_fuel_is_bought_again
//  6  The cheapest plan     fuel_is_bought_as_she_chose
//  7  Fee and expenses      expenses_are_at_cost, fee_is_apart_from_expenses
//  8  Unused speeds         changes.unused_speeds_change_no_quote
//  9  The fuel settings     changes.fuel_changes_no_fee
// 10  Hours home            changes.hours_home_changes_no_expense
// 11  Retyping a port       ports.find, by names.key, which is only tested (names.tests)

part proofs/rules

import ./crew { Stint }
import ./delivery { Delivery, Person }
import ./fuel
import ./passage { Plan }
import ./ports
import ./quote { LegPlan, Quote }
import ./reasons
import ./schedule

// The other rules take this for granted.
pub spec fn lines_up(delivery: Delivery, quote: Quote) -> Bool {
  quote.legs.size == delivery.legs.size
    and quote.crew.size <= delivery.crew.size
    and every place, member in quote.crew {
      member.name == delivery.crew[place].name and member.stint.last_leg < delivery.legs.size
    }
}

// The names, ports, miles and rates that a quote shows are the ones that were entered.
pub spec fn repeats_what_was_entered(delivery: Delivery, quote: Quote) -> Bool {
  lines_up(delivery, quote)
    and quote.yacht == delivery.yacht.name
    and quote.currency == delivery.rates.currency
    and quote.legs[0].from == delivery.from
    and every i in 1..quote.legs.size { quote.legs[i].from == quote.legs[i - 1].to }
    and every i, leg in delivery.legs {
      quote.legs[i].to == leg.to
        and quote.legs[i].miles == leg.miles
        and quote.legs[i].fuel_on_sale == leg.fuel_on_sale
    }
    and every place, member in quote.crew { member.day_rate == delivery.crew[place].day_rate }
}

// The clock

// The clock runs from the start hour without a gap, and gives each leg just the hours that it
// takes.
pub spec fn hours_follow_the_legs(delivery: Delivery, quote: Quote) -> Bool {
  lines_up(delivery, quote)
    and quote.legs[0].timing.start == delivery.practice.start_hour
    and every i in 1..quote.legs.size { quote.legs[i].timing.start == quote.legs[i - 1].timing.end }
    and every i, leg in delivery.legs {
      schedule.is_time_for(quote.legs[i].timing, leg, delivery.practice)
    }
}

// The day that an hour falls on. The clock starts at the midnight before day 1.
spec fn day_of(hour: Int) -> Int { hour / 24 + 1 }

// The last day that's reached by a time that ends at this hour. Midnight doesn't start another.
spec fn last_day_by(end: Int) -> Int { day_of(end - 1) }

// Crew

pub spec fn hold_for_crew(delivery: Delivery, quote: Quote) -> Bool {
  shows_the_crew_required(delivery, quote)
    and every_leg_is_crewed(delivery, quote)
    and nobody_is_alone_unasked(delivery, quote)
    and nobody_is_spare(delivery, quote)
    and shows_where_people_join_and_leave(quote)
}

// A leg's `crew_required` is the most that any rule asks of it.
pub spec fn shows_the_crew_required(delivery: Delivery, quote: Quote) -> Bool {
  lines_up(delivery, quote) and every i, leg in delivery.legs {
    crew.is_required(quote.legs[i].crew_required, leg.miles, delivery.practice.crew_rules)
  }
}

pub spec fn every_leg_is_crewed(delivery: Delivery, quote: Quote) -> Bool {
  lines_up(delivery, quote) and every i, leg in delivery.legs {
    aboard = quote.crew.count(member => member.stint.sails(i))
    aboard >= 1
      and quote.legs[i].crew_aboard == aboard
      and every rule in delivery.practice.crew_rules {
        if leg.miles >= rule.from_miles { aboard >= rule.crew }
      }
  }
}

// This is the harm that the crew rules are there to stop.
pub spec fn nobody_is_alone_unasked(delivery: Delivery, quote: Quote) -> Bool {
  every i, leg in delivery.legs {
    quote.crew.count(member => member.stint.sails(i)) >= 2
      or any rule in delivery.practice.crew_rules {
        leg.miles >= rule.from_miles and rule.crew == 1
      }
  }
}

// The owner pays only for people whom a leg needs, from the first such leg to the last.
pub spec fn nobody_is_spare(delivery: Delivery, quote: Quote) -> Bool {
  every place, member in quote.crew {
    crew.is_stint_of(member.stint, place, delivery.legs, delivery.practice.crew_rules)
  }
}

// Each person is shown joining where and when their first leg starts, and leaving as their last
// ends.
pub spec fn shows_where_people_join_and_leave(quote: Quote) -> Bool {
  every member in quote.crew {
    member.stint.last_leg < quote.legs.size
      and member.joins_at == quote.legs[member.stint.first_leg].from
      and member.leaves_at == quote.legs[member.stint.last_leg].to
      and member.stint.first_day == day_of(quote.legs[member.stint.first_leg].timing.start)
      and member.stint.last_day == last_day_by(quote.legs[member.stint.last_leg].timing.end)
  }
}

// Pay, and the way home

pub spec fn hold_for_pay(delivery: Delivery, quote: Quote) -> Bool {
  pay_follows_the_days(delivery, quote)
    and nobody_is_paid_twice(delivery, quote)
    and no_day_is_unpaid(delivery, quote)
    and everyone_gets_home(delivery, quote)
}

// The hour at which this person gets home, if they leave as this leg ends.
spec fn home_at(person: Person, last_leg: LegPlan) -> Int {
  last_leg.timing.end + (ports.find(person.hours_home, last_leg.to) else 0)
}

// Each day that's shown is paid at the person's rate. Travel days are those that their journey
// reaches after their last day aboard.
pub spec fn pay_follows_the_days(delivery: Delivery, quote: Quote) -> Bool {
  lines_up(delivery, quote) and every place, member in quote.crew {
    person = delivery.crew[place]
    last_leg = quote.legs[member.stint.last_leg]
    member.travel_days == last_day_by(home_at(person, last_leg)) - last_day_by(last_leg.timing.end)
      and member.pay == person.day_rate * member.stint.days()
      and member.travel_pay == person.day_rate * member.travel_days
  }
}

// This harm is stated from the clock, and not from the days that are shown. Nobody appears twice,
// and each gets one day's rate for each date from their first hour's to their last hour's. That
// holds of their time aboard, and of that with their journey home.
pub spec fn nobody_is_paid_twice(delivery: Delivery, quote: Quote) -> Bool {
  lines_up(delivery, quote)
    and crew.are_distinct(delivery.crew)
    and every place, member in quote.crew {
      person = delivery.crew[place]
      first_day = day_of(quote.legs[member.stint.first_leg].timing.start)
      last_leg = quote.legs[member.stint.last_leg]
      member.pay == person.day_rate * (last_day_by(last_leg.timing.end) - first_day + 1)
        and member.pay + member.travel_pay
          == person.day_rate * (last_day_by(home_at(person, last_leg)) - first_day + 1)
    }
}

// This is the opposite harm. Every hour of a leg that someone sails, and of their journey home, is
// within the days that they're paid for.
pub spec fn no_day_is_unpaid(delivery: Delivery, quote: Quote) -> Bool {
  lines_up(delivery, quote) and every place, member in quote.crew {
    Stint { first_day, last_day, .. } = member.stint
    last_leg = quote.legs[member.stint.last_leg]
    every i, leg in quote.legs {
      if member.stint.sails(i) {
        first_day <= day_of(leg.timing.start) and last_day_by(leg.timing.end) <= last_day
      }
    }
      and first_day <= day_of(last_leg.timing.end)
      and last_day_by(home_at(delivery.crew[place], last_leg)) <= last_day + member.travel_days
  }
}

// Each person has one fare, from the port where they leave, and their hours from there aren't
// guessed.
pub spec fn everyone_gets_home(delivery: Delivery, quote: Quote) -> Bool {
  lines_up(delivery, quote)
    and quote.expenses.travel_home == quote.crew.sum(member => member.fare_home)
    and every place, member in quote.crew {
      person = delivery.crew[place]
      port = delivery.legs[member.stint.last_leg].to
      ports.find(person.fares_home, port) == member.fare_home and reasons.has_hours(person, port)
    }
}

// Fuel

pub spec fn hold_for_fuel(delivery: Delivery, quote: Quote) -> Bool {
  litres_follow_the_legs(delivery, quote)
    and fuel_is_bought_where_sold(delivery, quote)
    and fuel_fits_and_lasts(delivery, quote)
    and never_runs_dry(delivery, quote)
    and reserve_covers_the_run(delivery, quote)
    and cans_are_just_enough(delivery, quote)
    and fuel_is_carried_over(delivery, quote)
    and no_fuel_is_bought_again(delivery, quote)
    and fuel_is_bought_as_she_chose(delivery, quote)
}

pub spec fn litres_follow_the_legs(delivery: Delivery, quote: Quote) -> Bool {
  lines_up(delivery, quote) and every i, leg in delivery.legs {
    need = quote.legs[i].fuel.need
    need.burn == fuel.litres_burned(leg, delivery.yacht)
      and need.with_reserve == fuel.litres_needed(delivery, i)
  }
}

pub spec fn fuel_is_bought_where_sold(delivery: Delivery, quote: Quote) -> Bool {
  lines_up(delivery, quote)
    and every i, leg in quote.legs { delivery.legs[i].fuel_on_sale or leg.fuel.bought == 0 }
}

pub spec fn fuel_fits_and_lasts(delivery: Delivery, quote: Quote) -> Bool {
  every leg in quote.legs {
    leg.fuel.need.with_reserve
        <= leg.fuel.carried_over + leg.fuel.bought
        <= passage.capacity(delivery.yacht)
      and leg.fuel.cans <= quote.cans <= delivery.yacht.max_cans
  }
}

// This is the harm that the fuel rules are there to stop. It's stated from what was entered, with
// no rounding: the fuel aboard would run the engine for all of the leg's motoring.
pub spec fn never_runs_dry(delivery: Delivery, quote: Quote) -> Bool {
  lines_up(delivery, quote) and every i, leg in delivery.legs {
    aboard = quote.legs[i].fuel.carried_over + quote.legs[i].fuel.bought
    aboard * schedule.hourly_run(leg)
      >= leg.miles * leg.motoring_percent * delivery.yacht.litres_per_hour.units
  }
}

// However a run without fuel is cut into legs, each of them ends with her percentage of all that's
// been burned on the run so far.
pub spec fn reserve_covers_the_run(delivery: Delivery, quote: Quote) -> Bool {
  lines_up(delivery, quote) and every last, leg in quote.legs {
    every first in 0..=last {
      burned = quote.legs[first..last + 1].sum(each => each.fuel.need.burn)
      if every i in first + 1..=last { not delivery.legs[i].fuel_on_sale } {
        leg.fuel.left_over * 100 >= burned * delivery.practice.reserve_percent
      }
    }
  }
}

// Each leg's cans hold what the tanks can't, with none to spare, and some leg uses all that are
// bought.
pub spec fn cans_are_just_enough(delivery: Delivery, quote: Quote) -> Bool {
  yacht = delivery.yacht
  every leg in quote.legs {
    in_cans = leg.fuel.carried_over + leg.fuel.bought - yacht.tank_litres
    in_cans <= leg.fuel.cans * yacht.can_litres
      and (leg.fuel.cans == 0 or in_cans > (leg.fuel.cans - 1) * yacht.can_litres)
  } and (quote.cans == 0 or any leg in quote.legs { leg.fuel.cans == quote.cans })
}

// Each leg starts with what the last one left.
pub spec fn fuel_is_carried_over(delivery: Delivery, quote: Quote) -> Bool {
  every i, leg in quote.legs {
    had = if i == 0 { delivery.yacht.litres_aboard } else { quote.legs[i - 1].fuel.left_over }
    leg.fuel.carried_over == had
      and leg.fuel.left_over == had + leg.fuel.bought - leg.fuel.need.burn
  }
}

spec fn fuel_plan(quote: Quote) -> Plan {
  fuel.plan_of(quote.legs.map(leg => leg.fuel), quote.cans)
}

pub spec fn no_fuel_is_bought_again(delivery: Delivery, quote: Quote) -> Bool {
  fuel.passage_of(delivery) returns route and route.is_thrifty(fuel_plan(quote))
}

pub spec fn fuel_is_bought_as_she_chose(delivery: Delivery, quote: Quote) -> Bool {
  fuel.passage_of(delivery) returns route
    and if delivery.practice.cheapest_fuel {
      route.is_cheapest(fuel_plan(quote))
    } else {
      fuel.buys_shortfalls(fuel_plan(quote), route)
    }
}

// Money

pub spec fn hold_for_money(delivery: Delivery, quote: Quote) -> Bool {
  expenses_are_at_cost(delivery, quote) and fee_is_apart_from_expenses(quote)
}

pub spec fn expenses_are_at_cost(delivery: Delivery, quote: Quote) -> Bool {
  rates = delivery.rates
  expenses = quote.expenses
  lines_up(delivery, quote)
    and every i, leg in quote.legs {
      leg.fuel_cost == (delivery.legs[i].fuel_per_litre else rates.fuel_per_litre) * leg.fuel.bought
    }
    and every member in quote.crew {
      member.provisions == rates.provisions_per_day * member.stint.days()
    }
    and expenses.fuel == quote.legs.sum(leg => leg.fuel_cost)
    and expenses.cans == rates.fuel_can * quote.cans
    and expenses.provisions == quote.crew.sum(member => member.provisions)
    and expenses.port_fees == delivery.port_fee + delivery.legs.sum(leg => leg.port_fee)
}

pub spec fn fee_is_apart_from_expenses(quote: Quote) -> Bool {
  expenses = quote.expenses
  quote.fixed_fee
      == quote.crew.sum(member => member.pay) + quote.crew.sum(member => member.travel_pay)
    and expenses.total
      == expenses.fuel
        + expenses.cans
        + expenses.provisions
        + expenses.port_fees
        + expenses.travel_home
    and quote.total == quote.fixed_fee + expenses.total
}
