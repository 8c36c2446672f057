// Lays out tables whose cells stay under their headings, even beside a name in Hebrew or Arabic.
//
// By Unicode's rules of direction, such a name takes the figures and names after it into its own
// direction, and can turn its whole line around. A left-to-right mark stops that, so a line that
// has right-to-left letters gets one at its start and one after each name.
//
// `unicode.format_table` leaves such marks out, which is why the columns are padded here.
import unicode { Align }
import ./names
import ./right_to_left

const mark = "\u{200e}"

// Returns a name, port or currency as it goes into a cell. Its control characters are disarmed, so
// that it can't break the table or take over a terminal. Every name gets a mark, ahead of any
// spaces at its end, since it may share a line with another that has right-to-left letters.
pub fn label(name: Str) -> Text {
  shown = names.shown(name)
  (words, spaces) = unicode.split_suffix_where(shown, char => char == ' ')
  var text = ""
  for char in words.chars {
    text.push_char(if char.is_unsafe_to_print() { '\u{fffd}' } else { char })
  }

  text.add("{mark}{spaces}")
  text
}

// Cells are printed as they are, so any text that was entered has to go through `label` first.
// Columns past the end of `alignments` are aligned left.
pub fn format(rows: [List<Text>], alignments: [Align]) -> Text {
  widths = column_widths(rows)
  var text = ""
  for cells in rows {
    line = padded(cells, widths, alignments)
    text.add(if right_to_left.is_in(line) { "{mark}{line}" } else { line.replace(mark, "") })
    text.push('\n')
  }

  text
}

// Each column is as wide as its widest cell. A mark takes up no width.
fn column_widths(rows: [List<Text>]) -> List<Size> {
  claim every cells in rows { cells.size <= result.size }

  var widths = List<Size>()
  for cells in rows {
    widths.grow_to(cells.size, 0)
    for i, cell in cells { widths[i] = max(widths[i], unicode.display_width(cell)) }
  }

  widths
}

// Returns a row with two spaces between its columns, and no padding at its end.
fn padded(cells: [Text], widths: [Size], alignments: [Align]) -> Text {
  require cells.size <= widths.size

  var line = ""
  for i, cell in cells {
    if i > 0 { line.add("  ") }
    padding = widths[i] - unicode.display_width(cell)
    is_right = alignments.get(i) == :right
    if is_right { add_spaces(edit line, padding) }
    line.add(cell)
    if not is_right and i + 1 < cells.size { add_spaces(edit line, padding) }
  }

  line
}

fn add_spaces(edit line: Text, count: Int) {
  for _ in 0..count { line.push(' ') }
}
