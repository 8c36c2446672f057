// Takes a name as a person would read it. One that's pasted from a message or a web page can bring
// characters with it that don't show on the quote.
import unicode

// Two names have the same key if they differ only in case, in spacing, in invisible characters or
// in how an accent was typed.
pub fn key(name: Str) -> Text {
  // Invisible characters go first, since one can split a run of spaces or a letter from its accent.
  var visible = ""
  for char in name.chars {
    if not unicode.is_default_ignorable(char) { visible.push_char(char) }
  }

  unicode.name_key(unicode.words(visible).join(" "))
}
