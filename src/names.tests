// The proofs take on trust which names are blank and which are the same, so both are tested here.
import json
import unicode
import ./amounts { Money }
import ./delivery { CrewRule, Delivery, Leg, Name, Person, Practice, Rates, Yacht }
import ./examples { edited, knysna }
import ./pricing
import ./quote { CrewMember, LegPlan, Quote }
import ./samples { pick }

// No two of these read alike, though some are close.
const people: List<Text> = [
  "Thandi",
  "Thandi Nkosi",
  "Zoë van der Merwe",
  "Zoe van der Merwe",
  "Jo Anne",
  "Joanne",
  "נועה לוי",
  "李 明",
]

const spaces = chars_with("White_Space")
const invisibles = chars_with("Default_Ignorable_Code_Point")

fn chars_with(property: Str) -> List<Char> {
  ranges = unicode.property_ranges(property) else panic("Unicode has this property")
  var chars = List<Char>()
  for at in 0..ranges.size by 2 {
    for code in ranges[at]..=ranges[at + 1] { chars.push(Char(u32(code))) }
  }

  chars
}

// A change to how a name is typed that leaves it reading as the same name.
type Retyping =
  | hide(which: Size, at: Size)
  | respace(which: Size)
  | double_spaces
  | pad(which: Size)
  | capitalize
  | split_accents

fn retyped(name: Str, retypings: [Retyping]) -> Text {
  var typed: Text = name
  for retyping in retypings {
    typed = match retyping {
      :hide(which, at) => {
        var chars = typed.char_list()
        chars.insert(at % (chars.size + 1), pick(invisibles, which))
        chars.map(char => "{char}").join("")
      }
      :respace(which) => typed.replace(" ", "{pick(spaces, which)}")
      :double_spaces => typed.replace(" ", " \u{a0}")
      :pad(which) => "{pick(spaces, which)}{typed}{pick(spaces, which)}"
      :capitalize => unicode.upper(typed)
      :split_accents => unicode.nfd(typed)
    }
  }

  typed
}

// Returns who's paid for a leg that needs a crew of two.
fn paid(skipper: Name, hand: Name) -> List<Name> {
  priced = pricing.price(Delivery {
    yacht: Yacht { name: "Petrel", tank_litres: 0, litres_per_hour: 0 },
    from: "Cape Town",
    legs: [Leg { to: "Saldanha", miles: 62, sail_knots: 6, motor_knots: 6, motoring_percent: 0 }],
    crew: [skipper, hand].map(name => {
      Person { name, day_rate: 900, fares_home: Map.of_pairs([("Saldanha", 250)]) }
    }),
    rates: Rates { fuel_per_litre: 21.95, fuel_can: 300, provisions_per_day: 180 },
  })

  priced.crew.map(member => member.name)
}

test "one person is never paid as two, however they're typed" (
  who: Size,
  first: List<Retyping>,
  second: List<Retyping>,
) {
  again = retyped(pick(people, who), second)
  expect paid(retyped(pick(people, who), first), again) fails :listed_twice(name) and name == again
}

test "two people are both paid, under their names as typed" (
  who: Size,
  first: List<Retyping>,
  second: List<Retyping>,
) {
  skipper = retyped(pick(people, who), first)
  for other in people.filter(name => name != pick(people, who)) {
    hand = retyped(other, second)
    expect paid(skipper, hand) == [skipper, hand]
  }
}

test "no invisible character or kind of space makes a second person" {
  for char in invisibles {
    for again in ["{char} Zoë Smit", "Zoe{char}\u{308} Smit", "Zoë {char} Smit", "Zoë Smit{char}"] {
      expect paid("Zoë Smit", again) fails :listed_twice(_)
    }
  }

  for char in spaces {
    expect paid("Zoë Smit", "Zoë{char}Smit") fails :listed_twice(_)
  }
}

// People, ports, yachts and currencies all have a Name.
test "a name needs something that can be seen" (who: Size, retypings: List<Retyping>) {
  expect Name.of(retyped("", retypings)) is none
  expect Name.of(retyped(pick(people, who), retypings)) is not none
}

test "no invisible character or kind of space is a name" {
  for char in invisibles + spaces { expect Name.of("{char}") is none }
}

// No two of these read alike either.
const ports: List<Text> = [
  "Lüderitz",
  "Luderitz",
  "Walvis Bay",
  "São Tomé",
  "Großenbrode",
  "Πειραιάς",
  "תל אביב",
]

// Prices a leg to the port with this index, for a skipper who has another fare and other hours from
// each port. The ports are retyped one way in the leg, one in her fares and one in her hours.
fn priced_to(which: Size, in_leg: [Retyping], in_fares: [Retyping], in_hours: [Retyping]) -> Quote {
  var skipper = Person { name: "Thandi", day_rate: 2000 }
  for at, port in ports {
    skipper.fares_home[retyped(port, in_fares)] = Money(100 + at)
    skipper.hours_home[retyped(port, in_hours)] = 24 * at
  }

  to = retyped(ports[which], in_leg)
  pricing.price(Delivery {
    yacht: Yacht { name: "Petrel", tank_litres: 80, litres_per_hour: 2.5 },
    from: retyped("Cape Town", in_leg),
    legs: [Leg { to, miles: 62, sail_knots: 6, motor_knots: 6, motoring_percent: 40 }],
    crew: [skipper],
    rates: Rates { fuel_per_litre: 21.95, fuel_can: 300, provisions_per_day: 180 },
    practice: Practice { crew_rules: [CrewRule { from_miles: 0, crew: 1 }] },
  })
}

test "retyping a port changes nothing but how the leg spells it" (
  which: Size,
  in_leg: List<Retyping>,
  in_fares: List<Retyping>,
  in_hours: List<Retyping>,
) {
  at = which % ports.size
  var expected = priced_to(at, [], [], [])
  expect expected.crew[0].fare_home == Money(100 + at) and expected.crew[0].travel_days == at

  from = retyped("Cape Town", in_leg)
  to = retyped(ports[at], in_leg)
  expected.legs[0] = LegPlan { ..expected.legs[0], from, to }
  expected.crew[0] = CrewMember { ..expected.crew[0], joins_at: from, leaves_at: to }
  expect priced_to(at, in_leg, in_fares, in_hours) == expected
}

test "a port's fare or hours can't be given twice, however it's typed" (
  which: Size,
  retypings: List<Retyping>,
) {
  port = pick(ports, which)
  again = retyped(port, retypings)
  if again == port { return }

  once = "\{{json.encode(port)}: 1}"
  twice = "\{{json.encode(port)}: 1, {json.encode(again)}: 2}"
  expect is_accepted(once, once)
  expect not is_accepted(twice, once)
  expect not is_accepted(once, twice)
}

// Reads an example with these as the skipper's fares and hours.
fn is_accepted(fares: Str, hours: Str) -> Bool {
  input = edited(knysna, [(`{"Knysna": 700}`, "{fares}, \"hours_home\": {hours}")])
  json.try_decode<Delivery>(input) is not none
}

test shown {
  "\t Zoë Smit\r\n "       => " Zoë Smit "
  "Zoë\n\u{200b}"          => "Zoë\u{200b}"
  "Zoë\tSmit\u{1b}"        => "Zoë\tSmit\u{1b}"
  "مهر\u{200c}ناز\u{200f}" => "مهر\u{200c}ناز"
}
