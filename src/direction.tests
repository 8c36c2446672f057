// Shows a line as Unicode's rules of direction (UAX 9) would, for tests of where its cells end up.
// It knows letters, digits and the punctuation inside figures, but not brackets, accents or
// embeddings. It calls none of the library's code.
import unicode

// What the line's own direction is taken from.
pub type Base = left_to_right | first_letter

type Class = left | right | arabic | digit | arabic_digit | separator | neutral

fn class_of(char: Char) -> Class {
  match char {
    '0'..='9' => :digit
    '\u{660}'..='\u{669}' => :arabic_digit
    ',' | '.' | '-' => :separator
    '\u{5d0}'..='\u{5f4}' => :right
    '\u{61f}'..='\u{64a}' => :arabic
    else => if char == '\u{200e}' or unicode.is_letter(char) { :left } else { :neutral }
  }
}

fn is_strong(class: Class) -> Bool { class is :left | :right | :arabic }

pub fn has_right_to_left(line: Str) -> Bool {
  line.chars.any(char => class_of(char) is :right | :arabic)
}

// Rules W2 to W7 say how each figure goes with the letter before it.
fn with_figures_resolved(classes: [Class], base: Class) -> List<Class> {
  List.filled_by(classes.size, at => {
    letter = classes[..at].last_where(is_strong) else base
    is_inside = classes.get(at - 1) == :digit and classes.get(at + 1) == :digit
    match classes[at] {
      :separator if not is_inside => :neutral
      :digit | :separator => if letter is :left { :left } else { :digit }
      :arabic_digit => :digit
      :arabic => :right
      else => classes[at]
    }
  })
}

// Returns what's seen, from left to right.
pub fn displayed(line: Str, taken_from: Base) -> Text {
  var chars = line.char_list()
  typed = chars.map(class_of)
  is_backwards = taken_from is :first_letter and (typed.first_where(is_strong) else :left) != :left
  base: Class = if is_backwards { :right } else { :left }
  classes = with_figures_resolved(typed, base)

  // By N1 and N2, anything else goes with its neighbours if they agree, and otherwise with the
  // line.
  levels = List.filled_by(chars.size, at => {
    before = classes[..at + 1].last_where(class => class != :neutral) else base
    after = classes[at..].first_where(class => class != :neutral) else base
    is_left = if (before == :left) == (after == :left) { before == :left } else { base == :left }
    if classes[at] is :digit or (is_left and is_backwards) { 2 } else if is_left { 0 } else { 1 }
  })

  // L2 reverses each run at level 2, and then each at level 1 or more.
  for level in [2, 1] {
    var start = 0
    for end in 0..=chars.size {
      if end == chars.size or levels[end] < level {
        chars[start..end].reverse()
        start = end + 1
      }
    }
  }

  chars.filter(char => char != '\u{200e}').map(char => "{char}").join("")
}

// These were compared with FriBidi.
test displayed {
  "אילת  10  350.00", :left_to_right            => "350.00  10  תליא"
  "to אילת  1-3  8h", :left_to_right            => "to 8  1-3  תליאh"
  "אילת to 10", :first_letter                   => "to 10 תליא"
  "אילת to 10", :left_to_right                  => "תליא to 10"
  "\u{200e}אילת\u{200e}  10  14", :first_letter => "תליא  10  14"
}
