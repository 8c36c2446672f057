// Takes a name as a person would read it. One that's pasted from a message or a web page can bring
// characters with it that don't show on the quote.
import unicode

// Returns true if there's nothing to see. `Str.is_blank` misses most invisible characters.
pub fn is_blank(name: Str) -> Bool {
  name.chars.all(char => char.is_space() or unicode.is_default_ignorable(char))
}

// Two names have the same key if they differ only in case, in spacing, in invisible characters or
// in how an accent was typed.
pub fn key(name: Str) -> Text {
  // Invisible characters go first, since one can split a run of spaces or a letter from its accent.
  var visible = ""
  for char in name.chars {
    if not unicode.is_default_ignorable(char) { visible.push_char(char) }
  }

  unicode.name_key(unicode.words(visible).join(" "))
}
