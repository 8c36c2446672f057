// What the skipper enters.
import ./amounts { Count, Positive }

pub type Name = Text where not it.is_blank(), "can't be blank"
pub type Hundredths = Decimal(2)
pub type Knots = Hundredths where it > 0
pub type FuelRate = Hundredths where it >= 0
pub type Share = Int where 0 <= it <= 100
pub type HourOfDay = Int where 0 <= it <= 23

pub data Yacht {
  tank_litres: Count,         // all of the tanks together
  litres_per_hour: FuelRate,  // under engine
  litres_aboard: Count = 0,   // in the tanks at the start
  max_cans: Count = 0,        // how many the owner permits
  can_litres: Positive = 20,
} where litres_aboard <= tank_litres, "has more fuel aboard than its tanks hold"

// A leg starts at the port where the one before it ended.
pub data Leg {
  to: Name,
  miles: Positive,  // nautical miles
  sail_knots: Knots,
  motor_knots: Knots,
  motoring_percent: Share,         // of the time under way, and not of the distance
  port_hours: Count = 0,           // spent preparing or resting before casting off
  weather_percent: Count? = none,  // replaces the usual allowance for this leg
}

pub data Person { name: Name }

// A leg of at least this length needs at least this many people, counting the skipper.
pub data CrewRule { from_miles: Count, crew: Positive }

// How she runs a delivery.
pub data Practice {
  start_hour: HourOfDay = 8,      // when work starts on the first day
  weather_percent: Count = 20,    // of the time under way
  reserve_percent: Count = 20,    // of the fuel that a leg should burn
  crew_rules: List<CrewRule> = [  // in any order
    CrewRule { from_miles: 0, crew: 2 },
    CrewRule { from_miles: 200, crew: 3 },
    CrewRule { from_miles: 1000, crew: 4 },
  ],
}
