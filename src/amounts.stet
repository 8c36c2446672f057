// Counts and prices, with arithmetic that refuses a result that doesn't fit. The figures that a
// skipper enters have no upper limits, so any sum or product of them could overflow.
import ./refusal { Refusal }

pub type Count = Int where it >= 0
pub type Positive = Int where it >= 1
pub type Money = Decimal(2)
pub type Price = Money where it >= 0

pub fn add(a: Count, b: Count) -> Count {
  claim fails == (a + b > Int.max_value())
  claim if succeeds { result == a + b }

  a.checked_add(b) else fail Refusal.too_large
}

pub fn multiply(a: Count, b: Count) -> Count {
  claim fails == (a * b > Int.max_value())
  claim if succeeds { result == a * b }

  a.checked_mul(b) else fail Refusal.too_large
}

// Rounds up, because an allowance that falls short is worse than one with a little to spare.
pub fn percent_of(amount: Count, percent: Count) -> Count {
  claim if succeeds { (result - 1) * 100 < amount * percent <= result * 100 }

  multiply(amount, percent).ceil_div(100)
}

pub fn cost_of(count: Count, each: Price) -> Price {
  claim if succeeds { result == each * count }

  Money.units(multiply(count, each.units))
}

pub fn total_of(prices: [Price]) -> Price {
  claim succeeds or fails :too_large
  claim fails == (prices.sum(price => price).units > Int.max_value())
  claim if succeeds { result == prices.sum(price => price) }

  var total: Price = 0
  for price in prices { total = Money.units(add(total.units, price.units)) }
  total
}

expect cost_of(3, 21.95) == 65.85
expect total_of([0.10, 0.20]) == 0.30
expect percent_of(50, 20) == 10
expect percent_of(51, 20) == 11
expect percent_of(51, 0) == 0
expect add(Int.max_value(), 1) fails :too_large
expect multiply(1 << 32, 1 << 31) fails :too_large
