// Turns generated values into the inputs of tests.
import ./amounts { Count, Money }
import ./delivery {
  CrewRule, Delivery, Hundredths, HourOfDay, Leg, Person, Practice, Rates, Share, Yacht,
}

// Chooses an item by a generated number of any size.
pub fn pick<T: Copy>(items: [T], which: Size) -> T { items[which % items.size] }

type Few = Int where 0 <= it <= 4
type Small = Int where 0 <= it <= 60
type Hours = Int where 0 <= it <= 80
type Miles = Int where 1 <= it <= 300
type Speed = Int where 150 <= it <= 900  // in hundredths of a knot
type Cents = Int where 0 <= it <= 500_000
type Legs = List<Hop> where 1 <= it.size <= 6

data Hop {
  miles: Miles,
  sail: Speed,
  motor: Speed,
  motoring: Share,
  port_hours: Small,
  weather: Small?,
  fuel_price: Cents?,
  port_fee: Cents,
  has_no_fuel: Bool,   // unless it has a price
  hours_home: Hours?,  // for the skipper
}

pub data Sample {
  hops: Legs,
  rules: List<(Miles, Few)>,
  start_hour: HourOfDay,
  weather: Small,
  reserve: Small,
  min_reserve: Small?,
  thirst: Small,
  aboard: Small,
  max_cans: Few,
  is_short_handed: Bool,
  cheapest_fuel: Bool,
}

const names: List<Text> = ["Thandi", "Pieter", "Aisha", "Sipho", "Johan"]

// Every rate, fare and journey is different, so that using the wrong one shows.
pub fn Sample.delivery(self) -> Delivery {
  Delivery {
    yacht: Yacht {
      name: "Petrel",
      tank_litres: 60,
      litres_per_hour: Hundredths.units(@thirst * 7),
      litres_aboard: @aboard,
      max_cans: @max_cans,
      can_litres: 25,
    },
    from: "Cape Town",
    port_fee: 12.34,
    legs: List.filled_by(@hops.size, i => Leg {
      to: "Port {i}",
      miles: @hops[i].miles,
      sail_knots: Hundredths.units(@hops[i].sail),
      motor_knots: Hundredths.units(@hops[i].motor),
      motoring_percent: @hops[i].motoring,
      port_hours: @hops[i].port_hours,
      weather_percent: @hops[i].weather,
      fuel_per_litre: @hops[i].fuel_price.map(cents => Money.units(cents)),
      port_fee: Money.units(@hops[i].port_fee),
      fuel_on_sale: @hops[i].fuel_price is not none or not @hops[i].has_no_fuel,
    }),
    crew: List.filled_by(if @is_short_handed { 3 } else { 5 }, place => Person {
      name: names[place],
      day_rate: Money(2000 - place * 301),
      fares_home: Map.of_pairs(
        List.filled_by(@hops.size, i => ("Port {i}", Money(place * 100 + i)))
      ),
      hours_home: @hours_home(place),
    }),
    rates: Rates { fuel_per_litre: 21.95, fuel_can: 299.99, provisions_per_day: 180.50 },
    practice: Practice {
      start_hour: @start_hour,
      weather_percent: @weather,
      reserve_percent: @reserve,
      min_reserve_litres: @min_reserve else 0,
      cheapest_fuel: @cheapest_fuel,
      crew_rules: @rules.map(((from_miles, hands)) => CrewRule { from_miles, crew: hands + 1 }),
    },
  }
}

fn Sample.hours_home(self, place: Size) -> Map<Text, Count> {
  var by_port = Map<Text, Count>()
  for i, hop in @hops {
    if hop.hours_home is some(hours) { by_port["Port {i}"] = hours + place * 5 }
  }

  by_port
}

// Drawn hours often leave a port out, so this gives 0 there to whoever has any.
pub fn with_all_hours(take trip: Delivery) -> Delivery {
  var filled = trip
  for edit person in filled.crew {
    if person.hours_home.is_empty() { continue }
    for port in person.fares_home.keys() { _ = person.hours_home.get_or_insert(port, 0) }
  }

  filled
}
