// Pay for the journey home, and the hours that it's worked out from.
import server/scenarios { CommandResult }
import ./edits { crew_rules, hours_home }
import ../examples { Edit, grenada, knysna, knysna_quote, swakopmund, swakopmund_quote }
import ../main { fee_rows, rows, run_edited, stopped, with_tool }

// What's paid

test "a journey home is paid in the fixed fee, on a line of its own" with scenarios {
  with_tool(() => {
    quoted = run_edited(knysna, [hours_home("Thandi", `"Knysna": 8`)])
    expect fee_rows(quoted) == [
      "Thandi, 3 days at 2,000.00 6,000.00",
      "Thandi, 1 travel day at 2,000.00 2,000.00",
      "Pieter, 3 days at 900.00 2,700.00",
      "Aisha, 3 days at 800.00 2,400.00",
      "Total fixed fee 13,100.00",
    ]
    expect rows(quoted).has("Total expenses 5,278.25")
    expect rows(quoted).has("Estimated total 18,378.25")
    expect rows(quoted).has("Thandi Cape Town Knysna 1-3")

    (tables, _) = quoted.stdout.cut_text("Fixed fee")
    expect knysna_quote.starts_with(tables)
  })
}

test "each person's journey is paid by their own hours and rate" with scenarios {
  with_tool(() => {
    quoted = run_edited(grenada, [
      (`"start_hour": 6`, `"start_hour": 22`),
      hours_home("Thandi", `"Grenada": 40`),
      hours_home("Pieter", `"Grenada": 49`),
    ])
    expect rows(quoted).has("Thandi, 2 travel days at 2,200.00 4,400.00")
    expect rows(quoted).has("Pieter, 3 travel days at 1,100.00 3,300.00")
    expect rows(quoted).has("Total fixed fee 237,100.00")
    expect rows(quoted).has("Estimated total 391,686.60")
  })
}

test "getting home at midnight doesn't start another day" with scenarios {
  with_tool(() => {
    at_home = hours_home("Pieter", `"Knysna": 0`)
    expect run_edited(knysna, [hours_home("Thandi", `"Knysna": 24`), at_home])
      == run_edited(knysna, [hours_home("Thandi", `"Knysna": 8`)])

    later = run_edited(knysna, [hours_home("Thandi", `"Knysna": 25`), at_home])
    expect rows(later).has("Thandi, 2 travel days at 2,000.00 4,000.00")
    expect rows(later).has("Estimated total 20,378.25")
  })
}

// Aisha leaves at 08:00 on day 3.
test "a journey that ends on the last day aboard isn't paid again" with scenarios {
  with_tool(() => {
    expect run_edited(knysna, [hours_home("Aisha", `"Mossel Bay": 16`)])
      == CommandResult { stdout: knysna_quote }

    later = run_edited(knysna, [hours_home("Aisha", `"Mossel Bay": 17`)])
    expect rows(later).has("Aisha, 1 travel day at 800.00 800.00")
  })
}

test "only the journey from the port where they leave counts" with scenarios {
  with_tool(() => {
    quoted = run_edited(swakopmund, [hours_home("Aisha", `"Lüderitz": 14, "Walvis Bay": 26`)])
    expect fee_rows(quoted)[3..]
      == ["Aisha, 2 travel days at 800.00 1,600.00", "Total fixed fee 40,700.00"]
    expect rows(quoted).has("Provisions 5,580.00")
    expect rows(quoted).has("Estimated total 59,448.85")
  })
}

// Hours that are missing or wrong

test "someone with hours home needs them from the port where they leave" with scenarios {
  with_tool(() => {
    expect run_edited(swakopmund, [hours_home("Aisha", `"Lüderitz": 14`)])
      == stopped(1, "refused: Aisha leaves at Walvis Bay, but has no hours home from there")
    expect run_edited(knysna, [
      (`"Knysna": 700`, `"Knysna": 700, "Knysa": 700`),
      hours_home("Thandi", `"Knysa": 8`),
    ]) == stopped(1, "refused: Thandi leaves at Knysna, but has no hours home from there")
  })
}

test "hours of 0, no hours at all, or those of someone who stays ashore will do" with scenarios {
  with_tool(() => {
    change: Edit = each(
      hours_home("Aisha", `"Lüderitz": 14, "Walvis Bay": 0`),
      hours_home("Aisha", ""),
      (`"Sipho"`, `"Sipho", "fares_home": {"Saldanha": 250}, "hours_home": {"Saldanha": 3}`),
    )

    expect run_edited(swakopmund, [change]) == CommandResult { stdout: swakopmund_quote }
  })
}

test "a missing crew rule, or their own fare, is reported ahead of missing hours" with scenarios {
  with_tool(() => {
    elsewhere = hours_home("Aisha", `"Lüderitz": 14`)
    expect run_edited(swakopmund, [elsewhere, (`"Walvis Bay": 2750, `, "")])
      == stopped(1, "refused: Aisha leaves at Walvis Bay, but has no fare home from there")
    expect run_edited(swakopmund, [elsewhere, crew_rules([(60, 3)])])
      == stopped(1, "refused: no crew rule covers leg 5; add one with from_miles of 20 or less")
  })
}

test "a journey takes whole hours, 0 or more" with scenarios {
  with_tool(() => {
    expect run_edited(knysna, [hours_home("Thandi", `"Knysna": -1`)])
      == stopped(2, `"crew[0].hours_home.*, line 13": must be at least 0`)
    expect run_edited(knysna, [hours_home("Thandi", `"Knysna": 1.5`)])
      == stopped(2, `"crew[0].hours_home.*, line 13": must be a whole number`)
  })
}

test "a port in hours_home has to be in that person's own fares_home" with scenarios {
  with_tool(() => {
    (example, name, place, entries) = each(
      (knysna, "Thandi", 0, `"Knysa": 8`),
      (knysna, "Thandi", 0, `"Knysna": 8, "Mossel Bay": 0`),  // Only Aisha has that fare.
      (swakopmund, "Sipho", 3, `"Swakopmund": 8`),            // He doesn't sail.
    )

    expect run_edited(example, [hours_home(name, entries)])
      == stopped(2, "\"crew[{place}]\": has a port in hours_home that isn't in fares_home")
  })
}
