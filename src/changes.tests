// Tries two of the rules in changes.stet on generated deliveries. model.tests tries the third.
import ./delivery { CrewRule, Practice }
import ./samples { Sample, with_all_hours }

test "the fuel settings don't change the fixed fee" (sample: Sample) {
  var trip = with_all_hours(sample.delivery())
  trip.practice.crew_rules = [CrewRule { from_miles: 0, crew: 2 }]
  trip.yacht.max_cans = Int.max_value()
  trip.legs[0].fuel_on_sale = true
  fee = pricing.price(trip).fixed_fee

  trip.practice = Practice { ..trip.practice, min_reserve_litres: 0, cheapest_fuel: false }
  for edit leg in trip.legs { leg.fuel_on_sale = true }
  expect pricing.price(trip).fixed_fee == fee
}

test "hours_home doesn't change an expense" (sample: Sample) {
  var trip = with_all_hours(sample.delivery())
  trip.practice.crew_rules = [
    CrewRule { from_miles: 0, crew: 2 },
    CrewRule { from_miles: 100, crew: 3 },
  ]
  trip.yacht.max_cans = Int.max_value()
  trip.legs[0].fuel_on_sale = true
  expenses = pricing.price(trip).expenses

  for edit person in trip.crew { person.hours_home = Map() }
  expect pricing.price(trip).expenses == expenses
}
