// Compares quotes with a slow model, which sails an hour at a time, pumps a litre at a time and
// ticks off each person's days in a set. It calls none of the library's code.
import ./amounts { Money }
import ./delivery { CrewRule, Delivery, Hundredths, Leg }
import ./pricing
import ./refusal { Refusal }
import ./samples { Sample, with_all_hours }

type Outcome =
  | priced(fee: Money, expenses: Money, days: List<Int>, travel_days: List<Int>, bought: List<Int>)
  | refused(Refusal)

fn least(is_enough: fn(Int) -> Bool) -> Int {
  var n = 0
  while not is_enough(n) { n += 1 }
  n
}

// An hour under way covers this many ten-thousandths of a mile.
fn hourly_run(leg: Leg) -> Int {
  leg.sail_knots.units * (100 - leg.motoring_percent) + leg.motor_knots.units * leg.motoring_percent
}

data Use { burn: Int, needed: Int }

fn fuel_uses(trip: Delivery) -> List<Use> {
  Delivery { yacht, practice, .. } = trip
  var uses = List<Use>(), since_fuel = 0
  for leg in trip.legs {
    // The engine uses share / 100 * rate / 100 litres in each hour's run.
    used = leg.miles * 10_000 * leg.motoring_percent * yacht.litres_per_hour.units
    burn = least(n => n * 10_000 * hourly_run(leg) >= used)
    if leg.fuel_on_sale { since_fuel = 0 }
    since_fuel += burn
    reserve = least(n => {
      n * 100 >= since_fuel * practice.reserve_percent and n >= practice.min_reserve_litres
    })

    uses.push(Use { burn, needed: burn + reserve })
  }

  uses
}

fn lasts(litres: Int, legs: [Use]) -> Bool {
  var left = litres
  for leg in legs {
    if left < leg.needed { return false }
    left -= leg.burn
  }

  true
}

fn least_purchases(trip: Delivery) -> List<Int> fails Refusal {
  legs = fuel_uses(trip)
  held = trip.yacht.tank_litres + trip.yacht.max_cans * trip.yacht.can_litres
  for i, leg in legs {
    if leg.needed > held { fail :too_much_fuel(i, leg.needed, held) }
  }

  var litres: Int = trip.yacht.litres_aboard, bought = List<Int>()
  for i, leg in legs {
    end = least(n => n > i and (n == legs.size or trip.legs[n].fuel_on_sale))
    bought.push(least(n => lasts(litres + n, legs[i..end])))
    if bought[i] > 0 and not trip.legs[i].fuel_on_sale {
      fail :no_fuel_at_start(trip.from, litres + bought[i], litres)
    }

    litres += bought[i]
    if litres > held { fail :too_far_between_fuel(i, end - 1, litres, held) }
    litres -= leg.burn
  }

  bought
}

// Returns the least that the rest of the passage can cost in cents, by leg and then by the litres
// aboard. It's none if she can't finish from there.
fn costs_to_finish(trip: Delivery, legs: [Use], room: Int) -> List<List<Int?>> {
  var costs: List<List<Int?>> = List.filled(legs.size + 1, List.filled(room + 1, some(0)))
  for i, leg in reverse legs {
    price = (trip.legs[i].fuel_per_litre else trip.rates.fuel_per_litre).units
    for litres in reverse 0..room + 1 {
      var choices = List<Int>()
      if litres >= leg.needed and costs[i + 1][litres - leg.burn] is some(rest) {
        choices.push(rest)
      }

      if trip.legs[i].fuel_on_sale and litres < room and costs[i][litres + 1] is some(rest) {
        choices.push(price + rest)
      }

      costs[i][litres] = choices.min()
    }
  }

  costs
}

// Tries each number of cans, and casts off from each port as soon as that costs no more.
fn cheapest_purchases(trip: Delivery) -> List<Int> {
  yacht = trip.yacht
  legs = fuel_uses(trip)
  var plans = List<(Int, Int, List<Int>)>()
  for cans in 0..=yacht.max_cans {
    costs = costs_to_finish(trip, legs, yacht.tank_litres + cans * yacht.can_litres)
    cost = costs[0][yacht.litres_aboard] else continue
    var litres: Int = yacht.litres_aboard, bought = List<Int>()
    for i, leg in legs {
      bought.push(least(n => {
        litres + n >= leg.needed and costs[i + 1][litres + n - leg.burn] == costs[i][litres + n]
      }))

      litres += bought[i] - leg.burn
    }

    plans.push((cost + cans * trip.rates.fuel_can.units, cans, bought))
  }

  (plans.min() else panic("the passage wasn't refused")).2
}

fn fuel_and_cans(trip: Delivery, bought: [Int]) -> Money {
  Delivery { yacht, rates, .. } = trip
  var cost: Money = 0, litres: Int = yacht.litres_aboard, cans = 0
  for i, leg in fuel_uses(trip) {
    for _ in 0..bought[i] {
      if litres == yacht.tank_litres + cans * yacht.can_litres {
        cans += 1
        cost += rates.fuel_can
      }

      litres += 1
      cost += trip.legs[i].fuel_per_litre else rates.fuel_per_litre
    }

    litres -= leg.burn
  }

  cost
}

fn modeled(trip: Delivery) -> Outcome {
  Delivery { rates, practice, .. } = trip
  for i, leg in trip.legs {
    if practice.crew_rules.all(rule => leg.miles < rule.from_miles) {
      return :refused(:no_crew_rule(i, leg.miles))
    }
  }

  sizes = trip.legs.map(leg => least(n => {
    practice.crew_rules.all(rule => leg.miles < rule.from_miles or n >= rule.crew)
  }))

  if sizes.find_where(size => size > trip.crew.size) is some(leg) {
    return :refused(:too_few_crew(leg, sizes[leg], trip.crew.size))
  }

  var bought = least_purchases(trip) catch refusal { return :refused(refusal) }
  if practice.cheapest_fuel { bought = cheapest_purchases(trip) }
  var hour: Int = practice.start_hour
  var expenses: Money = trip.port_fee + fuel_and_cans(trip, bought), worked = Set<(Int, Int)>()
  var travelled = Set<(Int, Int)>(), lacking = List<(Int, Text)>()
  for i, leg in trip.legs {
    at_sea = least(hours => hours * hourly_run(leg) >= leg.miles * 10_000)
    weather =
      least(hours => hours * 100 >= at_sea * (leg.weather_percent else practice.weather_percent))
    for place, person in trip.crew {
      is_needed_later = sizes[i + 1..].any(size => size > place)
      if sizes[i] > place or (is_needed_later and sizes[..i].any(size => size > place)) {
        for passed in 0..leg.port_hours + at_sea + weather {
          _ = worked.add((place, (hour + passed) / 24))
        }

        if not is_needed_later {
          expenses += person.fares_home.get(leg.to) else panic("all have fares")
          if person.hours_home.size > 0 and not person.hours_home.has(leg.to) {
            lacking.push((place, leg.to))
          }

          for passed in 0..(person.hours_home.get(leg.to) else 0) {
            _ = travelled.add((place, (hour + leg.port_hours + at_sea + weather + passed) / 24))
          }
        }
      }
    }

    hour += leg.port_hours + at_sea + weather
    expenses += leg.port_fee
  }

  if lacking.min() is some((place, port)) {
    return :refused(:no_hours_home(trip.crew[place].name, port))
  }

  var fee: Money = 0, days = List.filled(trip.crew.size, 0)
  for (place, _) in worked {
    days[place] += 1
    fee += trip.crew[place].day_rate
    expenses += rates.provisions_per_day
  }

  days.retain(count => count > 0)
  var travel_days = List.filled(days.size, 0)
  for (place, _) in travelled.difference(worked) {
    travel_days[place] += 1
    fee += trip.crew[place].day_rate
  }

  :priced(fee, expenses, days, travel_days, bought)
}

fn quoted(trip: Delivery) -> Outcome {
  priced = pricing.price(trip) catch e { return :refused(e) }
  days: List<Int> = priced.crew.map(member => member.stint.days())
  travel_days: List<Int> = priced.crew.map(member => member.travel_days)
  bought: List<Int> = priced.legs.map(leg => leg.fuel.bought)
  :priced(priced.fixed_fee, priced.expenses.total, days, travel_days, bought)
}

test "a quote, or its refusal, matches the model" (sample: Sample) {
  var trip = sample.delivery()
  expect quoted(trip) == modeled(trip)

  // Drawn rules often leave a leg out, so this lets those passages be priced too.
  trip.practice.crew_rules.push(CrewRule { from_miles: 0, crew: 1 })
  expect quoted(trip) == modeled(trip)

  trip = with_all_hours(trip)
  expect quoted(trip) == modeled(trip)
}

test "a speed that isn't used changes nothing, even if it's 0 or huge" (sample: Sample) {
  var trip = with_all_hours(sample.delivery())
  trip.practice.crew_rules.push(CrewRule { from_miles: 0, crew: 1 })
  for edit leg in trip.legs { leg.motoring_percent = leg.motoring_percent % 2 * 100 }
  expected = modeled(trip)

  for unused in [0, 1, Int.max_value()].map(units => Hundredths.units(units)) {
    for edit leg in trip.legs {
      if leg.motoring_percent == 100 { leg.sail_knots = unused } else { leg.motor_knots = unused }
    }

    expect quoted(trip) == expected
  }
}
