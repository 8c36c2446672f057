// Figures that are roomy enough for a real delivery in rand, and are proved never to be refused as
// too large. They aren't limits: a delivery beyond them is still priced if its arithmetic fits.
// Only claims and proofs use them.
import ./amounts { Price }
import ./delivery { Delivery, FuelRate, Knots, Leg, Practice, Yacht }
import ./passage { Need, Passage }

// The most of each figure that's entered. To change one, change it here and in README.md's table.
pub const leg_count = 1000
pub const crew_count = 100
const miles = 30_000
const knots: Knots = 100
const port_hours = 10_000
const weather_percent = 300
const reserve_percent = 300
const min_reserve_litres = 10_000
const litres_per_hour: FuelRate = 100
const hours_home = 1000
pub const price_cents = 1_000_000 * 100  // for each price, rate, fee and fare

// The most that can follow from those, which the proof passes from one step to the next.
const sea_hours = miles  // at 1 knot
pub const leg_hours = port_hours + sea_hours + sea_hours * weather_percent / 100
pub const days = (1 + leg_count * leg_hours / 24).round_up(1_000_000)
pub const leg_burn = sea_hours * litres_per_hour.units / 100
const passage_burn = leg_count * leg_burn
pub const reserve_litres = max(passage_burn * reserve_percent / 100, min_reserve_litres)
pub const passage_litres = passage_burn + reserve_litres

// A plan that she won't choose may buy any number of litres or cans at once.
pub const purchase_cents = i128(Int.max_value()) * price_cents

// A quote's total is made of seven subtotals: the pay aboard, the travel pay and the five expenses.
// Each comes to at most `subtotal_cents`, so the total fits.
const expense_count = 5
pub const subtotal_cents = Int.max_value() / (2 + expense_count)
pub const expenses_cents = expense_count * subtotal_cents
pub const person_cents = subtotal_cents / crew_count  // one person's share of a subtotal

pub spec fn is_price(price: Price) -> Bool { price.units <= price_cents }

pub spec fn is_leg(leg: Leg) -> Bool {
  leg.miles <= miles
    and (leg.motoring_percent == 100 or 1 <= leg.sail_knots <= knots)
    and (leg.motoring_percent == 0 or 1 <= leg.motor_knots <= knots)
    and leg.port_hours <= port_hours
    and is_weather(leg.weather_percent else 0)
    and is_price(leg.fuel_per_litre else 0)
    and is_price(leg.port_fee)
}

pub spec fn is_weather(percent: Int) -> Bool { percent <= weather_percent }

pub spec fn are_legs(legs: [Leg], practice: Practice) -> Bool {
  legs.size <= leg_count
    and is_weather(practice.weather_percent)
    and every leg in legs { is_leg(leg) }
}

pub spec fn is_fuel_use(yacht: Yacht, practice: Practice) -> Bool {
  yacht.litres_per_hour <= litres_per_hour
    and practice.reserve_percent <= reserve_percent
    and practice.min_reserve_litres <= min_reserve_litres
}

pub spec fn is_delivery(delivery: Delivery) -> Bool {
  are_legs(delivery.legs, delivery.practice)
    and is_fuel_use(delivery.yacht, delivery.practice)
    and is_price(delivery.port_fee)
    and is_price(delivery.rates.fuel_per_litre)
    and is_price(delivery.rates.fuel_can)
    and is_price(delivery.rates.provisions_per_day)
    and delivery.crew.size <= crew_count
    and every person in delivery.crew {
      is_price(person.day_rate)
        and every _, fare in person.fares_home { is_price(fare) }
        and every _, hours in person.hours_home { hours <= hours_home }
    }
}

pub spec fn is_need(need: Need) -> Bool {
  need.burn <= leg_burn and need.with_reserve <= need.burn + reserve_litres
}

pub spec fn is_passage(route: Passage) -> Bool {
  route.stages.size <= leg_count
    and is_price(route.can_price)
    and every stage in route.stages { is_need(stage.need) and is_price(stage.price) }
}
