// The library's entry point: `price` turns a Delivery into a Quote.
import ./amounts { Count, Positive, Price, cost_of, total_of }
import ./crew { Stint }
import ./delivery { Delivery, Name }
import ./fuel { Fuelling }
import ./refusal { Refusal }
import ./schedule { Timing }

pub data Quote {
  yacht: Name,
  currency: Name,
  legs: List<LegPlan>,     // in the order of the delivery's legs
  crew: List<CrewMember>,  // those who sail, in the order of the crew list
  cans: Count,             // to buy
  fixed_fee: Price,
  expenses: Expenses,
  total: Price,
}

pub data LegPlan {
  from: Name,
  to: Name,
  miles: Positive,
  timing: Timing,
  crew_required: Positive,
  crew_aboard: Count,
  fuel: Fuelling,
  fuel_cost: Price,
}

pub data CrewMember {
  name: Name,
  joins_at: Name,
  leaves_at: Name,
  stint: Stint,
  day_rate: Price,
  pay: Price,
  provisions: Price,
  fare_home: Price,
}

// These are estimates of what she'll pay others, which she passes on at cost.
pub data Expenses {
  fuel: Price,
  cans: Price,
  provisions: Price,
  port_fees: Price,
  travel_home: Price,
  total: Price,
}

fn engage(delivery: Delivery, place: Size, stint: Stint) -> CrewMember {
  require place < delivery.crew.size and stint.last_leg < delivery.legs.size

  person = delivery.crew[place]
  leaves_at = delivery.legs[stint.last_leg].to
  CrewMember {
    name: person.name,
    joins_at: delivery.port_before(stint.first_leg),
    leaves_at,
    stint,
    day_rate: person.day_rate,
    pay: cost_of(stint.days(), person.day_rate),
    provisions: cost_of(stint.days(), delivery.rates.provisions_per_day),
    fare_home: person.fares_home.get(leaves_at)
      else fail Refusal.no_fare_home(person.name, leaves_at),
  }
}

fn add_up_expenses(
  delivery: Delivery,
  legs: [LegPlan],
  members: [CrewMember],
  can_count: Count,
) -> Expenses {
  fuel_cost = total_of(legs.map(leg => leg.fuel_cost))
  cans = cost_of(can_count, delivery.rates.fuel_can)
  provisions = total_of(members.map(member => member.provisions))
  port_fees = total_of([delivery.port_fee, total_of(delivery.legs.map(leg => leg.port_fee))])
  travel_home = total_of(members.map(member => member.fare_home))
  total = total_of([fuel_cost, cans, provisions, port_fees, travel_home])
  Expenses { fuel: fuel_cost, cans, provisions, port_fees, travel_home, total }
}

pub fn price(delivery: Delivery) -> Quote fails Refusal {
  Delivery { yacht, rates, practice, .. } = delivery
  timings = schedule.plan(delivery.legs, practice)
  stints = crew.plan(delivery.legs, timings, delivery.crew, practice.crew_rules)
  needs = delivery.legs.map(leg => fuel.need(leg, yacht, practice.reserve_percent))
  stops = fuel.plan(needs, yacht)

  var legs = List<LegPlan>()
  for i, leg in delivery.legs {
    legs.push(LegPlan {
      from: delivery.port_before(i),
      to: leg.to,
      miles: leg.miles,
      timing: timings[i],
      crew_required: crew.required(leg.miles, practice.crew_rules),
      crew_aboard: stints.count(stint => stint.sails(i)),
      fuel: stops[i],
      fuel_cost: cost_of(stops[i].bought, leg.fuel_per_litre else rates.fuel_per_litre),
    })
  }

  var members = List<CrewMember>()
  for place, stint in stints { members.push(engage(delivery, place, stint)) }

  cans = fuel.cans_to_buy(stops)
  fixed_fee = total_of(members.map(member => member.pay))
  expenses = add_up_expenses(delivery, legs, members, cans)
  total = total_of([fixed_fee, expenses.total])
  Quote {
    yacht: yacht.name,
    currency: rates.currency,
    legs,
    crew: members,
    cans,
    fixed_fee,
    expenses,
    total,
  }
}
