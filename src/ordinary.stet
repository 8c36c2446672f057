// Figures that are roomy enough for a real delivery in rand, and are proved never to be refused as
// too large. They aren't limits: a delivery beyond them is still priced if its arithmetic fits.
import ./amounts { Price }
import ./delivery { Delivery, Leg, Practice, Yacht }
import ./passage { Need, Passage }

pub spec fn is_price(price: Price) -> Bool { price <= 1_000_000 }

pub spec fn is_leg(leg: Leg) -> Bool {
  leg.miles <= 30_000
    and (leg.motoring_percent == 100 or 1 <= leg.sail_knots <= 100)
    and (leg.motoring_percent == 0 or 1 <= leg.motor_knots <= 100)
    and leg.port_hours <= 10_000
    and (leg.weather_percent else 0) <= 300
    and is_price(leg.fuel_per_litre else 0)
    and is_price(leg.port_fee)
}

pub spec fn is_passage(legs: [Leg], practice: Practice) -> Bool {
  legs.size <= 1000 and practice.weather_percent <= 300 and every leg in legs { is_leg(leg) }
}

pub spec fn is_fuel_use(yacht: Yacht, practice: Practice) -> Bool {
  yacht.litres_per_hour <= 100
    and practice.reserve_percent <= 300
    and practice.min_reserve_litres <= 10_000
}

pub spec fn is_delivery(delivery: Delivery) -> Bool {
  is_passage(delivery.legs, delivery.practice)
    and is_fuel_use(delivery.yacht, delivery.practice)
    and is_price(delivery.port_fee)
    and is_price(delivery.rates.fuel_per_litre)
    and is_price(delivery.rates.fuel_can)
    and is_price(delivery.rates.provisions_per_day)
    and delivery.crew.size <= 100
    and every person in delivery.crew {
      is_price(person.day_rate)
        and every _, fare in person.fares_home { is_price(fare) }
        and every _, hours in person.hours_home { hours <= 1000 }
    }
}

// These follow from the figures above, and are what the proof passes from one step to the next.
pub const leg_hours = 130_000  // 30,000 at sea, three times that for weather and 10,000 in port
pub const leg_burn = 3_000_000  // 100 litres for each hour at sea
pub const days = 6_000_000  // for 1,000 such legs
pub const reserve_litres = 3 * 1000 * leg_burn  // after all of them, with no fuel on the way
pub const passage_litres = 1000 * leg_burn + reserve_litres

pub spec fn is_need(need: Need) -> Bool {
  need.burn <= leg_burn and need.with_reserve <= need.burn + reserve_litres
}

pub spec fn is_route(route: Passage) -> Bool {
  route.stages.size <= 1000
    and is_price(route.can_price)
    and every stage in route.stages { is_need(stage.need) and is_price(stage.price) }
}

// The pay aboard, the travel pay and each of the five expenses come to at most this many cents, so
// their total fits.
pub const subtotal = Int.max_value() / 7
