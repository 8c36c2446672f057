// Takes a name as a person would read it. One that's pasted from a message or a web page can bring
// characters with it that don't show on the quote.
import unicode

fn is_unseen(char: Char) -> Bool { char.is_space() or unicode.is_default_ignorable(char) }

// Returns true if there's nothing to see. `Str.is_blank` misses most invisible characters.
pub fn is_blank(name: Str) -> Bool { name.chars.all(is_unseen) }

// Two names have the same key if they differ only in case, in spacing, in invisible characters or
// in how an accent was typed.
pub fn key(name: Str) -> Text {
  // Invisible characters go first, since one can split a run of spaces or a letter from its accent.
  var visible = ""
  for char in name.chars {
    if not unicode.is_default_ignorable(char) { visible.push_char(char) }
  }

  unicode.name_key(unicode.words(visible).join(" "))
}

// These are the characters with Unicode's property Bidi_Control.
fn sets_direction(char: Char) -> Bool {
  char is '\u{61c}' | '\u{200e}' | '\u{200f}' | '\u{202a}'..='\u{202e}' | '\u{2066}'..='\u{2069}'
}

fn is_tab_or_line_break(char: Char) -> Bool {
  char is '\t'..='\r' | '\u{85}' | '\u{2028}' | '\u{2029}'
}

// Returns the name to print, without characters that only set the direction of text, or tabs and
// line breaks at either end. Other control characters still have to be disarmed.
pub fn shown(name: Str) -> Text {
  (before, rest) = unicode.split_prefix_where(name, is_unseen)
  (middle, after) = unicode.split_suffix_where(rest, is_unseen)
  var text = ""
  for (piece, is_end) in [(before, true), (middle, false), (after, true)] {
    for char in piece.chars {
      if sets_direction(char) or (is_end and is_tab_or_line_break(char)) { continue }
      text.push_char(char)
    }
  }

  text
}
