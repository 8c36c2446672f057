import json
import ./delivery { Delivery }

const knysna: [u8] = embed "../examples/knysna.json"

// Every name, port and currency in the example.
const labels: List<Text> = [
  "Petrel",
  "Cape Town",
  "Mossel Bay",
  "Knysna",
  "Thandi",
  "Pieter",
  "Aisha",
  "ZAR",
]

// Returns the example with something else for each of its labels, and a journey home for Thandi.
fn relabeled(instead: [Text]) -> Delivery {
  var input = knysna.utf8_lossy()
    .replace(`"rates": {`, `"rates": {"currency": "ZAR", `)
    .replace(`{"Knysna": 700}`, `{"Knysna": 700}, "hours_home": {"Knysna": 8}`)
  for i, label in labels {
    input = input.replace(json.encode(label), json.encode(instead[i]))
  }

  json.decode_strict<Delivery>(input)
}

// Returns a refusal of each kind that names someone or somewhere.
fn refusals(trip: Delivery) -> List<Text> {
  var twice = trip, no_fare = trip, no_hours = trip, no_fuel = trip
  twice.crew.push(trip.crew[1])
  no_fare.crew[1].fares_home = Map()
  no_hours.crew[2].fares_home["Elsewhere"] = 1
  no_hours.crew[2].hours_home["Elsewhere"] = 1
  no_fuel.legs[0].fuel_on_sale = false
  [twice, no_fare, no_hours, no_fuel].map(refused => {
    _ = quote.price(refused) catch refusal { return "{refusal}" }
    panic("it wasn't refused")
  })
}

const direction_marks = "\u{61c}\u{200e}\u{200f}\u{202a}\u{202b}\u{202c}\u{202d}\u{202e}"
  + "\u{2066}\u{2067}\u{2068}\u{2069}"

const breaks = "\t\n\u{b}\u{c}\r\u{85}\u{2028}\u{2029}"

fn pick(chars: Str, which: Size) -> Char { chars.char_list()[which % chars.char_count()] }

// Something that comes along when a name is pasted.
type Stray = mark(which: Size, at: Size) | before(which: Size) | after(which: Size)

fn pasted(name: Str, strays: [Stray]) -> Text {
  var chars = name.char_list()
  for stray in strays {
    match stray {
      :mark(which, at) => chars.insert(at % (chars.size + 1), pick(direction_marks, which))
      :before(which) => chars.insert(0, pick(breaks + direction_marks, which))
      :after(which) => chars.push(pick(breaks + direction_marks, which))
    }
  }

  chars.map(char => "{char}").join("")
}

test "what's pasted with a name never shows on a quote or in a refusal" (strays: List<Stray>) {
  typed = relabeled(labels)
  trip = relabeled(labels.map(label => pasted(label, strays)))
  priced = quote.price(trip)
  expect text(priced) == text(quote.price(typed))
  expect refusals(trip) == refusals(typed)
  expect priced.crew[0].name == pasted("Thandi", strays)
}
