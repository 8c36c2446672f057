// The rules in NOTES.md, stated about a finished quote. `pricing.price` claims each of them.

part proofs/rules

import ./crew
import ./delivery { Delivery, Person }
import ./fuel
import ./passage { Plan }
import ./ports
import ./quote { LegPlan, Quote }
import ./schedule

// The other rules take this for granted.
pub spec fn lines_up(delivery: Delivery, quote: Quote) -> Bool {
  quote.legs.size == delivery.legs.size
    and quote.crew.size <= delivery.crew.size
    and every place, member in quote.crew {
      member.name == delivery.crew[place].name and member.stint.last_leg < delivery.legs.size
    }
}

// The names, ports, miles and rates that a quote shows are the ones that were entered.
pub spec fn repeats_what_was_entered(delivery: Delivery, quote: Quote) -> Bool {
  lines_up(delivery, quote)
    and quote.yacht == delivery.yacht.name
    and quote.currency == delivery.rates.currency
    and quote.legs[0].from == delivery.from
    and every i in 1..quote.legs.size { quote.legs[i].from == quote.legs[i - 1].to }
    and every i, leg in delivery.legs {
      quote.legs[i].to == leg.to
        and quote.legs[i].miles == leg.miles
        and quote.legs[i].fuel_on_sale == leg.fuel_on_sale
    }
    and every place, member in quote.crew { member.day_rate == delivery.crew[place].day_rate }
}

// Each person is shown joining where and when their first leg starts, and leaving as their last
// ends.
pub spec fn shows_where_people_join_and_leave(quote: Quote) -> Bool {
  every member in quote.crew {
    member.stint.last_leg < quote.legs.size
      and member.joins_at == quote.legs[member.stint.first_leg].from
      and member.leaves_at == quote.legs[member.stint.last_leg].to
      and member.stint.first_day == quote.legs[member.stint.first_leg].timing.start / 24 + 1
      and member.stint.last_day == (quote.legs[member.stint.last_leg].timing.end - 1) / 24 + 1
  }
}

// A leg's `crew_required` is the most that any rule asks of it.
pub spec fn shows_the_crew_required(delivery: Delivery, quote: Quote) -> Bool {
  lines_up(delivery, quote) and every i, leg in delivery.legs {
    crew.is_required(quote.legs[i].crew_required, leg.miles, delivery.practice.crew_rules)
  }
}

pub spec fn every_leg_is_crewed(delivery: Delivery, quote: Quote) -> Bool {
  lines_up(delivery, quote) and every i, leg in delivery.legs {
    aboard = quote.crew.count(member => member.stint.sails(i))
    aboard >= 1
      and quote.legs[i].crew_aboard == aboard
      and every rule in delivery.practice.crew_rules {
        if leg.miles >= rule.from_miles { aboard >= rule.crew }
      }
  }
}

// Each leg's crew is one that she asked for: some rule gives that number for a leg of its length.
pub spec fn no_crew_is_guessed(delivery: Delivery, quote: Quote) -> Bool {
  every leg in quote.legs {
    any rule in delivery.practice.crew_rules {
      leg.miles >= rule.from_miles
        and leg.crew_aboard >= rule.crew
        and leg.crew_required == rule.crew
    }
  }
}

// This is the harm that the crew rules are there to stop.
pub spec fn nobody_is_alone_unasked(delivery: Delivery, quote: Quote) -> Bool {
  every i, leg in delivery.legs {
    quote.crew.count(member => member.stint.sails(i)) >= 2
      or any rule in delivery.practice.crew_rules {
        leg.miles >= rule.from_miles and rule.crew == 1
      }
  }
}

// The owner pays only for people whom a leg needs, from the first such leg to the last.
pub spec fn nobody_is_spare(delivery: Delivery, quote: Quote) -> Bool {
  every place, member in quote.crew {
    crew.is_stint_of(member.stint, place, delivery.legs, delivery.practice.crew_rules)
  }
}

// The hour at which this person gets home, if they leave as this leg ends.
pub spec fn home_at(person: Person, last_leg: LegPlan) -> Int {
  last_leg.timing.end + (ports.find(person.hours_home, last_leg.to) else 0)
}

// Nobody appears twice, and each gets one day's rate for each date from their first hour's to their
// last hour's. That holds of their time aboard, and of that with their journey home.
pub spec fn nobody_is_paid_twice(delivery: Delivery, quote: Quote) -> Bool {
  lines_up(delivery, quote)
    and crew.are_distinct(delivery.crew)
    and every place, member in quote.crew {
      first_hour = quote.legs[member.stint.first_leg].timing.start
      last_hour = quote.legs[member.stint.last_leg].timing.end - 1
      person = delivery.crew[place]
      last_hour_away = home_at(person, quote.legs[member.stint.last_leg]) - 1
      member.pay == person.day_rate * (last_hour / 24 - first_hour / 24 + 1)
        and member.pay + member.travel_pay
          == person.day_rate * (last_hour_away / 24 - first_hour / 24 + 1)
    }
}

// Every hour of a leg that someone sails is within their paid days.
pub spec fn no_day_is_unpaid(delivery: Delivery, quote: Quote) -> Bool {
  every place, member in quote.crew {
    place < delivery.crew.size
      and member.pay == delivery.crew[place].day_rate * member.stint.days()
      and every i, leg in quote.legs {
        if member.stint.sails(i) {
          (member.stint.first_day - 1) * 24 <= leg.timing.start
            and leg.timing.end <= member.stint.last_day * 24
        }
      }
  }
}

// Travel days are the dates that a journey reaches after the last one aboard.
pub spec fn travel_days_follow_the_journey(delivery: Delivery, quote: Quote) -> Bool {
  lines_up(delivery, quote) and every place, member in quote.crew {
    last_leg = quote.legs[member.stint.last_leg]
    member.travel_days
      == (home_at(delivery.crew[place], last_leg) - 1) / 24 - (last_leg.timing.end - 1) / 24
  }
}

// Every hour of someone's journey home is within their paid days.
pub spec fn no_travel_day_is_unpaid(delivery: Delivery, quote: Quote) -> Bool {
  lines_up(delivery, quote) and every place, member in quote.crew {
    person = delivery.crew[place]
    last_leg = quote.legs[member.stint.last_leg]
    member.travel_pay == person.day_rate * member.travel_days
      and (member.stint.first_day - 1) * 24 <= last_leg.timing.end
      and home_at(person, last_leg) <= (member.stint.last_day + member.travel_days) * 24
  }
}

// Whoever sails and gave any hours home is quoted with those from the port where they leave.
pub spec fn no_journey_is_guessed(delivery: Delivery, quote: Quote) -> Bool {
  lines_up(delivery, quote) and every place, member in quote.crew {
    hours_home = delivery.crew[place].hours_home
    hours_home.is_empty()
      or ports.find(hours_home, delivery.legs[member.stint.last_leg].to) is not none
  }
}

// The clock runs from the start hour without a gap, and gives each leg just the hours that it
// takes.
pub spec fn hours_follow_the_legs(delivery: Delivery, quote: Quote) -> Bool {
  lines_up(delivery, quote)
    and quote.legs[0].timing.start == delivery.practice.start_hour
    and every i in 1..quote.legs.size { quote.legs[i].timing.start == quote.legs[i - 1].timing.end }
    and every i, leg in delivery.legs {
      schedule.is_time_for(quote.legs[i].timing, leg, delivery.practice)
    }
}

pub spec fn litres_follow_the_legs(delivery: Delivery, quote: Quote) -> Bool {
  lines_up(delivery, quote) and every i, leg in delivery.legs {
    need = quote.legs[i].fuel.need
    need.burn == fuel.litres_burned(leg, delivery.yacht)
      and need.with_reserve == fuel.litres_needed(delivery, i)
  }
}

// This is the harm that the fuel rules are there to stop. It's stated from what was entered, with
// no rounding: the fuel aboard would run the engine for all of the leg's motoring.
pub spec fn never_runs_dry(delivery: Delivery, quote: Quote) -> Bool {
  lines_up(delivery, quote) and every i, leg in delivery.legs {
    aboard = quote.legs[i].fuel.carried_over + quote.legs[i].fuel.bought
    aboard * schedule.hourly_run(leg)
      >= leg.miles * leg.motoring_percent * delivery.yacht.litres_per_hour.units
  }
}

// However a run without fuel is cut into legs, each of them ends with her percentage of all that's
// been burned on the run so far.
pub spec fn reserve_covers_the_run(delivery: Delivery, quote: Quote) -> Bool {
  lines_up(delivery, quote) and every last, leg in quote.legs {
    every first in 0..=last {
      burned = quote.legs[first..last + 1].sum(each => each.fuel.need.burn)
      if every i in first + 1..=last { not delivery.legs[i].fuel_on_sale } {
        leg.fuel.left_over * 100 >= burned * delivery.practice.reserve_percent
      }
    }
  }
}

pub spec fn fuel_fits_and_lasts(delivery: Delivery, quote: Quote) -> Bool {
  every leg in quote.legs {
    leg.fuel.need.with_reserve
        <= leg.fuel.carried_over + leg.fuel.bought
        <= passage.capacity(delivery.yacht)
      and leg.fuel.cans <= quote.cans <= delivery.yacht.max_cans
  }
}

// Each leg's cans hold what the tanks can't, with none to spare, and some leg uses all that are
// bought.
pub spec fn cans_are_just_enough(delivery: Delivery, quote: Quote) -> Bool {
  yacht = delivery.yacht
  every leg in quote.legs {
    in_cans = leg.fuel.carried_over + leg.fuel.bought - yacht.tank_litres
    in_cans <= leg.fuel.cans * yacht.can_litres
      and (leg.fuel.cans == 0 or in_cans > (leg.fuel.cans - 1) * yacht.can_litres)
  } and (quote.cans == 0 or any leg in quote.legs { leg.fuel.cans == quote.cans })
}

// Each leg starts with what the last one left.
pub spec fn fuel_is_carried_over(delivery: Delivery, quote: Quote) -> Bool {
  every i, leg in quote.legs {
    had = if i == 0 { delivery.yacht.litres_aboard } else { quote.legs[i - 1].fuel.left_over }
    leg.fuel.carried_over == had
      and leg.fuel.left_over == had + leg.fuel.bought - leg.fuel.need.burn
  }
}

pub spec fn fuel_is_bought_where_sold(delivery: Delivery, quote: Quote) -> Bool {
  lines_up(delivery, quote)
    and every i, leg in quote.legs { delivery.legs[i].fuel_on_sale or leg.fuel.bought == 0 }
}

pub spec fn fuel_plan(quote: Quote) -> Plan {
  fuel.plan_of(quote.legs.map(leg => leg.fuel), quote.cans)
}

pub spec fn no_fuel_is_bought_again(delivery: Delivery, quote: Quote) -> Bool {
  fuel.passage_of(delivery) returns route and route.is_thrifty(fuel_plan(quote))
}

pub spec fn fuel_is_bought_as_she_chose(delivery: Delivery, quote: Quote) -> Bool {
  fuel.passage_of(delivery) returns route
    and if delivery.practice.cheapest_fuel {
      route.is_cheapest(fuel_plan(quote))
    } else {
      fuel.buys_shortfalls(fuel_plan(quote), route)
    }
}

pub spec fn everyone_gets_home(delivery: Delivery, quote: Quote) -> Bool {
  lines_up(delivery, quote)
    and quote.expenses.travel_home == quote.crew.sum(member => member.fare_home)
    and every place, member in quote.crew {
      ports.find(delivery.crew[place].fares_home, delivery.legs[member.stint.last_leg].to)
        == member.fare_home
    }
}

pub spec fn expenses_are_at_cost(delivery: Delivery, quote: Quote) -> Bool {
  rates = delivery.rates
  expenses = quote.expenses
  lines_up(delivery, quote)
    and every i, leg in quote.legs {
      leg.fuel_cost == (delivery.legs[i].fuel_per_litre else rates.fuel_per_litre) * leg.fuel.bought
    }
    and every member in quote.crew {
      member.provisions == rates.provisions_per_day * member.stint.days()
    }
    and expenses.fuel == quote.legs.sum(leg => leg.fuel_cost)
    and expenses.cans == rates.fuel_can * quote.cans
    and expenses.provisions == quote.crew.sum(member => member.provisions)
    and expenses.port_fees == delivery.port_fee + delivery.legs.sum(leg => leg.port_fee)
}

pub spec fn fee_is_apart_from_expenses(quote: Quote) -> Bool {
  expenses = quote.expenses
  quote.fixed_fee
      == quote.crew.sum(member => member.pay) + quote.crew.sum(member => member.travel_pay)
    and expenses.total
      == expenses.fuel
        + expenses.cans
        + expenses.provisions
        + expenses.port_fees
        + expenses.travel_home
    and quote.total == quote.fixed_fee + expenses.total
}
