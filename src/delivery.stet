// What the skipper enters.
import ./amounts { Count, Positive }

pub type Name = Text where not it.is_blank(), "can't be blank"
pub type Hundredths = Decimal(2)
pub type Knots = Hundredths where it > 0
pub type Share = Int where 0 <= it <= 100
pub type HourOfDay = Int where 0 <= it <= 23

// A leg starts at the port where the one before it ended.
pub data Leg {
  to: Name,
  miles: Positive,  // nautical miles
  sail_knots: Knots,
  motor_knots: Knots,
  motoring_percent: Share,         // of the time under way, and not of the distance
  port_hours: Count = 0,           // spent preparing or resting before casting off
  weather_percent: Count? = none,  // replaces the usual allowance for this leg
}

// How she runs a delivery.
pub data Practice {
  start_hour: HourOfDay = 8,    // when work starts on the first day
  weather_percent: Count = 20,  // of the time under way
}
