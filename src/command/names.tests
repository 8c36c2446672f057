// How names and ports are matched, and how they're printed.
import server/scenarios { CommandResult, run_command }
import ./edits { between, hours_home }
import ../direction { Base, displayed }
import ../examples { knysna, knysna_quote, replaced, swakopmund }
import ../main { fee_rows, rows, run_edited, stopped, with_tool }

// Returns the lines of a quote as they're seen, with one space between their columns.
fn rows_seen(run: CommandResult, base: Base) -> List<Text> {
  run.stdout.lines().map(line => displayed(line, base).words().list().join(" "))
}

// Matching people

// A name that's pasted from a message often brings a direction mark with it.
test "an invisible mark doesn't turn the skipper into her own hand" with scenarios {
  with_tool(() => {
    expect run_edited(knysna, [("Pieter", `Thandi\u200e`)])
      == stopped(1, "refused: Thandi is on the crew list twice")
  })
}

test "a hand whose name is only an invisible mark isn't paid" with scenarios {
  with_tool(() => {
    expect run_edited(knysna, [("Pieter", `\u200e`)])
      == stopped(2, `"crew[1].name": can't be blank`)
  })
}

test "names that are only nearly alike are two people" with scenarios {
  with_tool(() => {
    quoted = run_edited(knysna, [("Pieter", "O'Neil"), ("Aisha", `O\u2019Neil`)])
    expect fee_rows(quoted)[1..3]
      == ["O'Neil, 3 days at 900.00 2,700.00", "O\u{2019}Neil, 3 days at 800.00 2,400.00"]
    expect rows(quoted).has("Estimated total 16,378.25")
  })
}

// Matching ports

test "an invisible character after a port doesn't lose a fare" with scenarios {
  with_tool(() => {
    quoted = run_edited(swakopmund, [(`"to": "Swakopmund"`, `"to": "Swakopmund\u200b"`)])
    expect rows(quoted).has("Estimated total 57,848.85")
  })
}

test "an accent that's typed another way doesn't lose a fare" with scenarios {
  with_tool(() => {
    quoted = run_edited(swakopmund, [
      (between(swakopmund, `"port_fee": 500}`, "]"), ""),
      (`"Swakopmund": 3200`, `"Lu\u0308deritz": 2100`),
      (`"Swakopmund": 2900`, `"Lu\u0308deritz": 2100`),
      (`"Lüderitz": 2100, "Walvis Bay": 2750, "Swakopmund": 3050`, `"Lu\u0308deritz": 2100`),
    ])
    expect rows(quoted).has("Aisha, home from Lüderitz 2,100.00")
    expect rows(quoted).has("Estimated total 38,101.15")
  })
}

test "fares and hours are found in any case, and shown in the leg's spelling" with scenarios {
  with_tool(() => {
    quoted =
      run_edited(knysna, [(`"Knysna": 700`, `"KNYSNA ": 700`), hours_home("Thandi", `"knysna": 8`)])
    expect rows(quoted).has("Thandi, 1 travel day at 2,000.00 2,000.00")
    expect rows(quoted).has("Thandi, home from Knysna 700.00")
    expect rows(quoted).has("Estimated total 18,378.25")
    expect run_edited(knysna, [
      (`"Knysna": 700`, `"KNYSNA ": 700, "Mossel Bay": 500`),
      hours_home("Thandi", `"mossel  bay": 8`),
    ]) == stopped(1, "refused: Thandi leaves at Knysna, but has no hours home from there")
  })
}

test "one person can't have two spellings of a port" with scenarios {
  with_tool(() => {
    expect run_edited(knysna, [(`"Knysna": 700`, `"Knysna": 700, "knysna": 700`)])
      == stopped(2, `"crew[0]": has two spellings of one port in fares_home`)
    expect run_edited(knysna, [hours_home("Thandi", `"Knysna": 8, "knysna": 8`)])
      == stopped(2, `"crew[0]": has two spellings of one port in hours_home`)
  })
}

test "the Turkish dotless i doesn't match I" with scenarios {
  with_tool(() => {
    expect run_edited(knysna, [
      (`"to": "Knysna"`, `"to": "Ayd\u0131n"`),
      (`"Knysna": 700`, `"AYDIN": 700`),
      (`"Knysna": 0`, `"AYDIN": 700`),
    ]) == stopped(1, "refused: Thandi leaves at Aydın, but has no fare home from there")
  })
}

// Printing

test "a pasted name prints as it reads" with scenarios {
  with_tool(() => {
    pasted = each(`\u202aPieter\u202c`, `\u2066Pieter\u2069`, `Pieter\t`)
    expect run_edited(knysna, [("Pieter", pasted)]) == CommandResult { stdout: knysna_quote }
    expect run_edited(knysna, [("Pieter", pasted), (`"Knysna": 0`, "")])
      == stopped(1, "refused: Pieter leaves at Knysna, but has no fare home from there")
  })
}

test "a name can't put control characters in the quote" with scenarios {
  with_tool(() => {
    result =
      run_command("", input: replaced(knysna, each("Petrel", "Aisha", "Knysna"), `\u001b[2J`))
    expect result.exit_code == 0 and not result.stdout.has(27)
  })
}

test "a control character inside a name is still disarmed" with scenarios {
  with_tool(() => {
    expect rows(run_edited(knysna, [("Pieter", each(`Pie\tter`, `Pie\nter`))]))
      .has("Pie\u{fffd}ter Cape Town Knysna 1-3")
    expect run_edited(knysna, [("Pieter", `Pie\n\u001bter`), (`"Knysna": 0`, "")])
      == stopped(1, `refused: Pie\x0a\x1bter leaves at Knysna, but has no fare home from there`)
  })
}

test "a port in Hebrew leaves each figure under its heading" with scenarios {
  with_tool(() => {
    base = each(Base.all)
    eilat = displayed("אילת", base)
    to_eilat = replaced(knysna, "Mossel Bay", "אילת")
    seen = rows_seen(run_command("", input: to_eilat), base)
    expect seen.has("{eilat} 10 14 20 4 0 350.00")
    expect seen.has("Cape Town to {eilat} 240 0h 1d 16h 8h 1-3 3")

    haifa = displayed("חפה", base)
    from_haifa = run_command("", input: replaced(to_eilat, "Cape Town", "חפה"))
    expect rows_seen(from_haifa, base).has("Aisha {haifa} {eilat} 1-3")
  })
}

test "a refusal gets no direction marks" with scenarios {
  with_tool(() => {
    expect run_edited(knysna, [(`"to": "Mossel Bay"`, `"to": "\u05d0\u05d9\u05dc\u05ea"`)])
      == stopped(1, "refused: Aisha leaves at אילת, but has no fare home from there")
  })
}
