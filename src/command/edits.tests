// Changes to an example's JSON that tests of several subjects make.
import ../examples { Edit }

// Returns the text of an example from just after `start` to the next `end`.
pub fn between(example: Str, start: Str, end: Str) -> Text {
  rest = example.cut_text(start).1 else panic("the example has no such text")
  rest.cut_text(end).0
}

// This is for the Knysna example.
pub fn max_cans(count: Int) -> Edit { (`"max_cans": 2`, "\"max_cans\": {count}") }

// This is for an example that has no practice of its own.
pub fn practice(fields: Str) -> Edit { (`"rates"`, `"practice": {` + fields + `}, "rates"`) }

// Gives her own crew rules, each of which is its `from_miles` and its crew.
pub fn crew_rules(rules: [(Int, Int)]) -> Edit {
  listed = rules.map(((miles, crew)) => "\{\"from_miles\": {miles}, \"crew\": {crew}}").join(", ")
  practice("\"crew_rules\": [{listed}]")
}

pub fn speeds_json(sail: Int, motor: Int, percent: Int) -> Text {
  "\"sail_knots\": {sail}, \"motor_knots\": {motor},\n     \"motoring_percent\": {percent}"
}

// Gives the person with this name these entries as their `hours_home`.
pub fn hours_home(name: Str, entries: Str) -> Edit {
  ("\"{name}\"", "\"{name}\", \"hours_home\": \{{entries}}")
}
