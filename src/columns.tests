import ./samples { pick }

test "each mark goes after its name, past spaces and disarmed characters" {
  rows: List<List<Text>> = [
    [label(" a\u{1b}\nb "), "1"],
    [],
    [label("\u{5d0}\u{1b} b"), label("c")],
  ]
  expect format(rows, [:left, :right])
    == " a\u{fffd}\u{fffd}b   1\n\n{mark}\u{5d0}\u{fffd} b{mark}    c{mark}\n"
}

test "a mark goes ahead of the spaces at the end of a name" {
  expect format([[label("\u{5d0}  "), "1"]], []) == "{mark}\u{5d0}{mark}    1\n"
}

// These are wide, have no width, join with their neighbours or have to be disarmed.
const awkward = "a \u{5d0}李\u{308}❤\u{fe0f}👩\u{200d}🇿\t\u{1b}\u{2028}\u{202e}".char_list()

test "apart from its marks, a table is laid out and disarmed as `unicode` does it" (
  drawn: List<List<List<Size>>>,
  alignments: List<Align>,
) {
  typed = drawn.map(cells => cells.map(chars => {
    "x" + chars.map(which => "{pick(awkward, which)}").join("")
  }))

  expect format(typed.map(cells => cells.map(name => label(name))), alignments).replace(mark, "")
    == unicode.format_table(typed.map(cells => cells.map(name => names.shown(name))), alignments)
}
