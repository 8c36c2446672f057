// Prices sailing someone else's yacht between ports. This is all that another project imports.

pub module

import ./src/amounts
import ./src/crew
import ./src/delivery
import ./src/fuel
import ./src/passage
import ./src/pricing
import ./src/quote
import ./src/refusal
import ./src/report
import ./src/schedule

// What the skipper enters.
pub type Delivery = delivery.Delivery
pub type Yacht = delivery.Yacht
pub type Leg = delivery.Leg
pub type Person = delivery.Person
pub type Rates = delivery.Rates
pub type Practice = delivery.Practice
pub type CrewRule = delivery.CrewRule

// The types of their fields.
pub type Count = amounts.Count
pub type Positive = amounts.Positive
pub type Money = amounts.Money
pub type Price = amounts.Price
pub type Name = delivery.Name
pub type Hundredths = delivery.Hundredths
pub type Knots = delivery.Knots
pub type FuelRate = delivery.FuelRate
pub type Share = delivery.Share
pub type HourOfDay = delivery.HourOfDay
pub type Legs = delivery.Legs

// What she gets back.
pub type Quote = quote.Quote
pub type LegPlan = quote.LegPlan
pub type CrewMember = quote.CrewMember
pub type Expenses = quote.Expenses
pub type Timing = schedule.Timing
pub type Stint = crew.Stint
pub type Fuelling = fuel.Fuelling
pub type Need = passage.Need
pub type Refusal = refusal.Refusal

// Plans the passage and prices it, or says why it can't be done.
pub fn price(trip: Delivery) -> Quote fails Refusal {
  // These pass on to callers all that's proved of quotes and refusals.
  claim if succeeds { result == pricing.price(trip) }
  claim if fails reason { pricing.price(trip) fails same and same == reason }

  pricing.price(trip)
}

// Lays a quote out as plain text for the yacht's owner.
pub fn to_text(priced: Quote) -> Text {
  claim result == report.text(priced)

  report.text(priced)
}
