// Why the fuel that's planned for a passage is enough for the legs that were entered.

part of pricing

proof fn fuel_suits_the_legs(delivery: Delivery, route: Passage, stops: [Fuelling], cans: Int) {
  require fuel.is_passage_of(route, delivery) and fuel.is_fit(stops, cans, route)
  claim every i, stop in stops {
    fuel.litres_needed(delivery, i) == route.stages[i].need.with_reserve
      and route.stages[i].need.with_reserve <= passage.capacity(delivery.yacht)
      and stop.carried_over + stop.bought >= fuel.litres_burned(delivery.legs[i], delivery.yacht)
  }

  // Each leg fits in the cans that she buys, and so in all that are permitted.
  fuel.more_cans_hold_more(delivery.yacht, cans, delivery.yacht.max_cans)
}
