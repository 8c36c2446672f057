// Who sails, by which rule, and what they're paid aboard.
import server/scenarios { CommandResult }
import ./edits { crew_rules, hours_home }
import ../examples { knysna, knysna_quote }
import ../main { fee_rows, rows, run_edited, stopped, with_tool }

test "a rule covers a leg of just its miles, and none has to start at 0" with scenarios {
  with_tool(() => {
    expect run_edited(knysna, [crew_rules([(240, 3), (48, 2)])])
      == CommandResult { stdout: knysna_quote }
  })
}

test "the skipper isn't quoted alone for a leg that her rules leave out" with scenarios {
  with_tool(() => {
    refused =
      stopped(1, "refused: no crew rule covers leg 1; add one with from_miles of 240 or less")
    expect run_edited(knysna, [crew_rules([(2000, 5)])]) == refused
    expect run_edited(knysna, [crew_rules([])]) == refused
  })
}

// Pieter has no fare from Mossel Bay, where he'd leave if the second leg didn't need him.
test "a leg with no crew rule is reported ahead of a missing fare" with scenarios {
  with_tool(() => {
    expect run_edited(knysna, [crew_rules([(240, 3), (49, 2)])])
      == stopped(1, "refused: no crew rule covers leg 2; add one with from_miles of 48 or less")
  })
}

test "a delivery can end where it started" with scenarios {
  with_tool(() => {
    quoted = run_edited(knysna, [
      (`"to": "Knysna", "miles": 48`, `"to": "Cape Town", "miles": 240`),
      (`"motoring_percent": 100`, `"motoring_percent": 0`),
      (`"Knysna": 700`, `"Cape Town": 0`),
      (`"Knysna": 0`, `"Cape Town": 0`),
      (`"Mossel Bay": 450`, `"Cape Town": 0`),
    ])
    for name in ["Thandi", "Pieter", "Aisha"] {
      expect rows(quoted).has("{name} Cape Town Cape Town 1-5")
    }

    expect rows(quoted).has("Total fixed fee 18,500.00")
    expect rows(quoted).has("Estimated total 23,358.25")
  })
}

test "an unpaid hand still eats" with scenarios {
  with_tool(() => {
    quoted = run_edited(knysna, [
      (`"day_rate": 900`, `"day_rate": 0`),
      hours_home("Pieter", `"Knysna": 8`),
    ])
    expect fee_rows(quoted)[1..3]
      == ["Pieter, 3 days at 0.00 0.00", "Pieter, 1 travel day at 0.00 0.00"]
    expect rows(quoted).has("Provisions 1,620.00")
    expect rows(quoted).has("Estimated total 13,678.25")
  })
}
