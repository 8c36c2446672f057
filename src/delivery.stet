// What the skipper enters.
import json { Json }
import ./amounts { Count, Positive, Price }
import ./names
import ./ports

pub type Name = Text where not names.is_blank(it), "can't be blank"
pub type Hundredths = Decimal(2)
pub type Knots = Hundredths where it >= 0, "can't be negative"
pub type FuelRate = Hundredths where it >= 0
pub type Share = Int where 0 <= it <= 100
pub type HourOfDay = Int where 0 <= it <= 23
pub type Legs = List<Leg> where it.size > 0, "needs at least one leg"

pub data Delivery is Json {
  yacht: Yacht,
  from: Name,
  port_fee: Price = 0,  // at `from`
  legs: Legs,
  crew: List<Person>,  // the skipper, and then her hands in the order that she'd take them
  rates: Rates,
  practice: Practice = Practice {},
}

// Returns the port where the leg with this index starts.
pub fn Delivery.port_before(self, leg: Size) -> Name {
  require leg < @legs.size

  if leg == 0 { @from } else { @legs[leg - 1].to }
}

pub data Yacht {
  name: Name,
  tank_litres: Count,         // all of the tanks together
  litres_per_hour: FuelRate,  // under engine
  litres_aboard: Count = 0,   // in the tanks at the start
  max_cans: Count = 0,        // how many the owner permits
  can_litres: Positive = 20,
} where litres_aboard <= tank_litres, "has more fuel aboard than its tanks hold"

// A leg starts at the port where the one before it ended.
pub data Leg {
  to: Name,
  miles: Positive,  // nautical miles
  sail_knots: Knots,
  motor_knots: Knots,
  motoring_percent: Share,         // of the time under way, and not of the distance
  port_hours: Count = 0,           // spent preparing or resting before casting off
  weather_percent: Count? = none,  // replaces the usual allowance for this leg
  fuel_per_litre: Price? = none,   // replaces the usual price, where this leg starts
  port_fee: Price = 0,             // at `to`
  fuel_on_sale: Bool = true,       // where this leg starts
}
  where sail_knots > 0 or motoring_percent == 100,
    "sail_knots must be more than 0 unless motoring_percent is 100",
    motor_knots > 0 or motoring_percent == 0,
    "motor_knots must be more than 0 unless motoring_percent is 0",
    fuel_on_sale or fuel_per_litre is none,
    "fuel_per_litre can't be given when fuel_on_sale is false"

pub data Person {
  name: Name,
  day_rate: Price,
  fares_home: Map<Text, Price> = Map(),  // by the port that they might leave at
  hours_home: Map<Text, Count> = Map(),  // that the journey takes, or empty for no travel pay
}
  where ports.keys(fares_home).size == fares_home.size,
    "has two spellings of one port in fares_home",
    ports.keys(hours_home).size == hours_home.size, "has two spellings of one port in hours_home",
    // Nobody can leave at a port that they have no fare from, so such a port is likely misspelled.
    ports.keys(fares_home).has_all(ports.keys(hours_home)),
    "has a port in hours_home that isn't in fares_home"

pub data Rates {
  currency: Name = "ZAR",  // only a label, which every price shares
  fuel_per_litre: Price,
  fuel_can: Price,            // empty
  provisions_per_day: Price,  // for one person
}

// A leg of at least this length needs at least this many people, counting the skipper.
pub data CrewRule { from_miles: Count, crew: Positive }

// How she runs a delivery.
pub data Practice {
  start_hour: HourOfDay = 8,      // when work starts on the first day
  weather_percent: Count = 20,    // of the time under way
  reserve_percent: Count = 20,    // of the fuel burned since the last port that sells it
  min_reserve_litres: Count = 0,  // for any leg whose percentage comes to less
  cheapest_fuel: Bool = false,    // whether to buy ahead where that costs less
  crew_rules: List<CrewRule> = [  // in any order
    CrewRule { from_miles: 0, crew: 2 },
    CrewRule { from_miles: 200, crew: 3 },
    CrewRule { from_miles: 1000, crew: 4 },
  ],
}
