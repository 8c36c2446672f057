// Lays out tables whose cells stay under their headings, even beside a name in Hebrew or Arabic.
//
// By Unicode's rules of direction, such a name takes the figures and names after it into its own
// direction, and can turn its whole line around. A left-to-right mark stops that, so a line that
// has right-to-left letters gets one at its start and one after each name.
import unicode { Align }
import ./names

const mark = '\u{200e}'

// Returns a name, port or currency as it goes into a cell, with a mark to say where it ends.
pub fn label(name: Str) -> Text { "{names.shown(name)}{mark}" }

pub fn format(rows: [List<Text>], alignments: [Align]) -> Text {
  // This disarms any control characters, and leaves the marks out.
  plain = unicode.format_table(rows, alignments)
  if not has_right_to_left(plain) { return plain }

  var text = "", rest = plain[..]
  for cells in rows {
    (line, after) = rest.cut('\n')
    if has_right_to_left(line) { text.add(with_marks(line, cells)) } else { text.add(line) }
    text.push('\n')
    rest = after else ""
  }

  text
}

// Puts the marks back. Apart from them and spaces, a line has one character for each in its cells.
fn with_marks(line: Str, cells: [Text]) -> Text {
  var unplaced = cells.join("").char_list().filter(char => char != ' ').reversed()
  var text = "{mark}"
  for char in line.chars {
    text.push_char(char)
    if char == ' ' { continue }
    _ = unplaced.pop()
    if unplaced.last() == mark {
      _ = unplaced.pop()
      text.push_char(mark)
    }
  }

  text
}

fn has_right_to_left(text: Str) -> Bool { text.chars.any(is_right_to_left) }

// Returns true for Unicode's classes of direction R and AL, which `unicode` has no table of.
// They're the letters of the right-to-left blocks, and those of their signs that act as letters.
fn is_right_to_left(char: Char) -> Bool {
  code = Int(char)
  is_in_block = code is 0x590..=0x8ff | 0xfb1d..=0xfdff | 0xfe70..=0xfefe | 0x10800..=0x10fff
    | 0x1e800..=0x1efff
  if not is_in_block or unicode.category(char) is :nonspacing_mark { return false }

  // These figures and signs take their direction from the text around them.
  match code {
    0x600..=0x607 | 0x609 | 0x60a | 0x60c | 0x60e | 0x60f | 0x660..=0x66c | 0x6dd | 0x6de => false
    0x6e9 | 0x6f0..=0x6f9 | 0x7f6..=0x7f9 | 0x890 | 0x891 | 0x8e2 | 0xfb29 | 0xfd3e..=0xfd4f =>
      false
    0xfdcf | 0xfdfd..=0xfdff | 0x1091f | 0x10b39..=0x10b3f | 0x10d30..=0x10d39 => false
    0x10e60..=0x10e7e | 0x1eef0 | 0x1eef1 => false
    else => true
  }
}
