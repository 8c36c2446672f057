// What a quote holds. `pricing.price` works one out.
import ./amounts { Count, Positive, Price }
import ./crew { Stint }
import ./delivery { Name }
import ./fuel { Fuelling }
import ./schedule { Timing }

pub data Quote {
  yacht: Name,
  currency: Name,
  legs: List<LegPlan>,     // in the order of the delivery's legs
  crew: List<CrewMember>,  // those who sail, in the order of the crew list
  cans: Count,             // to buy
  fixed_fee: Price,
  expenses: Expenses,
  total: Price,
}

pub data LegPlan {
  from: Name,
  to: Name,
  miles: Positive,
  timing: Timing,
  crew_required: Positive,
  crew_aboard: Count,
  fuel_on_sale: Bool,  // at `from`
  fuel: Fuelling,
  fuel_cost: Price,
}

pub data CrewMember {
  name: Name,
  joins_at: Name,
  leaves_at: Name,
  stint: Stint,
  day_rate: Price,
  pay: Price,          // for their days aboard
  travel_days: Count,  // of their journey home, after their last day aboard
  travel_pay: Price,
  provisions: Price,
  fare_home: Price,
}

// These are estimates of what she'll pay others, which she passes on at cost.
pub data Expenses {
  fuel: Price,
  cans: Price,
  provisions: Price,
  port_fees: Price,
  travel_home: Price,
  total: Price,
}
