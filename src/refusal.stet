// The reasons why a delivery can't be quoted.
import ./names { shown }

// A leg is given by its index in the delivery's list, though messages count from 1.
pub type Refusal =
  | no_crew_rule(leg: Size, miles: Int)  // the first leg that no rule covers
  | too_few_crew(leg: Size, required: Int, listed: Int)
  | listed_twice(name: Text)
  | no_fare_home(name: Text, from: Text)
  | no_hours_home(name: Text, from: Text)                 // though they have some from other ports
  | too_much_fuel(leg: Size, needed: Int, capacity: Int)  // in litres
  | too_far_between_fuel(first_leg: Size, last_leg: Size, needed: Int, capacity: Int)
  | no_fuel_at_start(port: Text, needed: Int, aboard: Int)
  | too_large  // A time, a volume or a price doesn't fit in 64 bits.

pub Refusal is Shown {
  fn text(self) -> Text {
    match self {
      :no_crew_rule(leg, miles) =>
        "no crew rule covers leg {leg + 1}; add one with from_miles of {miles} or less"
      :too_few_crew(leg, required, listed) =>
        "leg {leg + 1} needs a crew of {required}, but the crew list has {listed}"
      :listed_twice(name) => "{shown(name)} is on the crew list twice"
      :no_fare_home(name, from) =>
        "{shown(name)} leaves at {shown(from)}, but has no fare home from there"
      :no_hours_home(name, from) =>
        "{shown(name)} leaves at {shown(from)}, but has no hours home from there"
      :too_much_fuel(leg, needed, capacity) => {
        "leg {leg + 1} needs {needed} L of fuel with its reserve, "
          + "but the tanks and permitted cans hold {capacity} L"
      }
      :too_far_between_fuel(first_leg, last_leg, needed, capacity) => {
        "legs {first_leg + 1} to {last_leg + 1} need {needed} L of fuel with the reserve, "
          + "but the tanks and permitted cans hold {capacity} L"
      }
      :no_fuel_at_start(port, needed, aboard) =>
        "no fuel is sold at {shown(port)}, where the yacht needs {needed} L but has {aboard} L"
      :too_large => "the figures are too large to work with"
    }
  }
}
