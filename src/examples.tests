// The deliveries in examples/, and their quotes, for any test that needs one.

pub const knysna: Str = embed "../examples/knysna.json"

// The figures in this one are worked by hand in pricing.tests.
pub const knysna_quote: Str = embed "../examples/knysna.txt"

pub const swakopmund: Str = embed "../examples/swakopmund.json"

// These figures were worked by hand too. The legs end at hours 43, 154, 195, 240 and 252.
pub const swakopmund_quote: Str = embed "../examples/swakopmund.txt"

pub const grenada: Str = embed "../examples/grenada.json"
pub const grenada_quote: Str = embed "../examples/grenada.txt"

// A piece of an example's text, and what goes in its place.
pub type Edit = (Text, Text)

// Replaces a piece of text wherever it is. A test fails if it's nowhere, since that test would
// otherwise try the example as it stands.
pub fn replaced(example: Str, before: Str, after: Str) -> Text {
  expect example.contains(before)
  example.replace(before, after)
}

// Makes each edit in turn, in the one place that it has to match.
pub fn edited(example: Str, edits: [Edit]) -> Text {
  var text: Text = example
  for (before, after) in edits {
    expect text.count(before) == 1
    text = text.replace(before, after)
  }

  text
}
