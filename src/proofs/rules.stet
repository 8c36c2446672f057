// Why the reserve that's worked out for each leg covers its whole run.

part of rules

pub proof fn reserves_cover_every_run(delivery: Delivery, quote: Quote) {
  require litres_follow_the_legs(delivery, quote)
  require fuel_fits_and_lasts(delivery, quote) and fuel_is_carried_over(delivery, quote)
  claim reserve_covers_the_run(delivery, quote)

  prove every last in 0..quote.legs.size {
    every first in 0..=last {
      if every i in first + 1..=last { not delivery.legs[i].fuel_on_sale } {
        quote.legs[first..last + 1].sum(each => each.fuel.need.burn)
          <= fuel.burned_since_fuel(delivery.legs, last, delivery.yacht)
      }
    }
  } by {
    run_is_counted(delivery, quote, first, last)
  }
}

proof fn run_is_counted(delivery: Delivery, quote: Quote, first: Int, last: Int) {
  require litres_follow_the_legs(delivery, quote) and 0 <= first <= last < quote.legs.size
  claim if every i in first + 1..=last { not delivery.legs[i].fuel_on_sale } {
    quote.legs[first..last + 1].sum(each => each.fuel.need.burn)
      <= fuel.burned_since_fuel(delivery.legs, last, delivery.yacht)
  }

  if first < last { run_is_counted(delivery, quote, first, last - 1) }
}
