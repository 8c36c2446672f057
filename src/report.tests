import json
import ./delivery { Delivery }
import ./direction { Base, displayed }
import ./examples { edited, knysna, replaced }
import ./pricing
import ./samples { pick }

// Every name, port and currency in the example.
const labels: List<Text> = [
  "Petrel",
  "Cape Town",
  "Mossel Bay",
  "Knysna",
  "Thandi",
  "Pieter",
  "Aisha",
  "ZAR",
]

// Returns the example with something else for each of its labels, and a journey home for Thandi.
fn relabeled(instead: [Text]) -> Delivery {
  var input = edited(knysna, [
    (`"rates": {`, `"rates": {"currency": "ZAR", `),
    (`{"Knysna": 700}`, `{"Knysna": 700}, "hours_home": {"Knysna": 8}`),
  ])
  for i, label in labels {
    input = replaced(input, json.encode(label), json.encode(instead[i]))
  }

  json.decode_strict<Delivery>(input)
}

// Returns a refusal of each kind that names someone or somewhere.
fn refusals(trip: Delivery) -> List<Text> {
  var twice = trip, no_fare = trip, no_hours = trip, no_fuel = trip
  twice.crew.push(trip.crew[1])
  no_fare.crew[1].fares_home = Map()
  no_hours.crew[2].fares_home["Elsewhere"] = 1
  no_hours.crew[2].hours_home["Elsewhere"] = 1
  no_fuel.legs[0].fuel_on_sale = false
  [twice, no_fare, no_hours, no_fuel].map(refused => {
    _ = pricing.price(refused) catch refusal { return "{refusal}" }
    panic("it wasn't refused")
  })
}

const direction_marks =
  "\u{61c}\u{200e}\u{200f}\u{202a}\u{202b}\u{202c}\u{202d}\u{202e}".char_list()
    + "\u{2066}\u{2067}\u{2068}\u{2069}".char_list()

const breaks = "\t\n\u{b}\u{c}\r\u{85}\u{2028}\u{2029}".char_list()

// Something that comes along when a name is pasted.
type Stray = mark(which: Size, at: Size) | before(which: Size) | after(which: Size)

fn pasted(name: Str, strays: [Stray]) -> Text {
  var chars = name.char_list()
  for stray in strays {
    match stray {
      :mark(which, at) => chars.insert(at % (chars.size + 1), pick(direction_marks, which))
      :before(which) => chars.insert(0, pick(breaks + direction_marks, which))
      :after(which) => chars.push(pick(breaks + direction_marks, which))
    }
  }

  chars.map(char => "{char}").join("")
}

test "what's pasted with a name never shows on a quote or in a refusal" (strays: List<Stray>) {
  typed = relabeled(labels)
  trip = relabeled(labels.map(label => pasted(label, strays)))
  priced = pricing.price(trip)
  expect text(priced) == text(pricing.price(typed))
  expect refusals(trip) == refusals(typed)
  expect priced.crew[0].name == pasted("Thandi", strays)
}

// These start and end with letters of either direction, with figures and with punctuation.
const foreign: List<Text> = [
  "אילת",
  "תל אביב",
  "רציף 12",
  "12 רציף",
  "Marina חיפה",
  "עכו Marina",
  "יפו!",
  "-אשדוד-",
  "דוד  לוי",
  "دبي",
  "رصيف ٣",
  "٤ رصيف",
  "مسقط 7",
  "Pier؟",
  "Pier ٣",
]

// Returns the lines of the quote, with each label in just the columns that are set aside for it.
// Greek letters hold those columns while it's laid out, and `written` says what goes there.
fn laid_out(instead: [Text], written: fn(Str) -> Text) -> List<Text> {
  greek = "αβγδεζηθ".char_list()
  holders = List.filled_by(instead.size, i => "{greek[i]}".repeat(instead[i].char_count()))
  var page = text(pricing.price(relabeled(holders)))
  for i, holder in holders { page = page.replace(holder, written(instead[i])) }
  page.lines().map(line => "{line}")
}

test "every name and figure is seen in its place, in whichever direction it's written" (
  first: Size,
  is_foreign: [Bool; 8],
) {
  instead = List.filled_by(labels.size, i => {
    if is_foreign[i] { foreign[(first + i) % foreign.size] } else { labels[i] }
  })

  page = text(pricing.price(relabeled(instead)))
  expected = laid_out(instead, name => displayed(name, :left_to_right))
  for base in Base.all {
    expect page.lines().map(line => displayed(line, base)) == expected
  }

  // Marks are all that's added, and only to lines with right-to-left letters.
  for i, plain in laid_out(instead, name => "{name}") {
    line = page.lines()[i]
    expect line.replace("\u{200e}", "") == plain
    expect line == plain or direction.has_right_to_left(plain)
  }
}
