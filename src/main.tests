// These tests run the real main on a simulated machine.
import server/scenarios { CommandResult, run_command, start_command }
import ./direction { Base, displayed }
import ./examples {
  Edit, edited, grenada, grenada_quote, knysna, knysna_quote, replaced, swakopmund,
  swakopmund_quote,
}

fn with_tool(scene: fn()) {
  scenarios.run(main, autostart: false, files: [("knysna.json", knysna)], scene)
}

// Quotes an example with each of these pieces of its text replaced.
fn run_edited(example: Str, edits: [Edit]) -> CommandResult {
  run_command("", input: edited(example, edits))
}

// Gives her own crew rules, each of which is its `from_miles` and its crew.
fn crew_rules(rules: [(Int, Int)]) -> Edit {
  listed = rules.map(((miles, crew)) => "\{\"from_miles\": {miles}, \"crew\": {crew}}").join(", ")
  practice("\"crew_rules\": [{listed}]")
}

// Gives other speeds, and another share of motoring, to the Knysna example's leg with this index.
fn speeds(leg: Size, sail: Int, motor: Int, percent: Int) -> Edit {
  ([speeds_json(5, 7, 50), speeds_json(5, 6, 100)][leg], speeds_json(sail, motor, percent))
}

fn speeds_json(sail: Int, motor: Int, percent: Int) -> Text {
  "\"sail_knots\": {sail}, \"motor_knots\": {motor},\n     \"motoring_percent\": {percent}"
}

// Returns the text of an example from just after `start` to the next `end`.
fn between(example: Str, start: Str, end: Str) -> Text {
  rest = example.cut_text(start).1 else panic("the example has no such text")
  rest.cut_text(end).0
}

// This is for the Knysna example.
fn max_cans(count: Int) -> Edit { (`"max_cans": 2`, "\"max_cans\": {count}") }

// This is for an example that has no practice of its own.
fn practice(fields: Str) -> Edit { (`"rates"`, `"practice": {` + fields + `}, "rates"`) }

// Takes the fuel away from the start of the leg that goes to this port.
fn no_fuel_before(to: Str) -> Edit {
  ("\"to\": \"{to}\"", "\"to\": \"{to}\", \"fuel_on_sale\": false")
}

const no_fuel_at_mossel_bay: Edit = (`"fuel_per_litre": 25`, `"fuel_on_sale": false`)

// Gives the person with this name these entries as their `hours_home`.
fn hours_home(name: Str, entries: Str) -> Edit {
  ("\"{name}\"", "\"{name}\", \"hours_home\": \{{entries}}")
}

// Returns the lines of a quote, with one space between their columns.
fn rows(run: CommandResult) -> List<Text> {
  run.stdout.lines().map(line => line.words().list().join(" "))
}

fn fuel_rows(run: CommandResult) -> List<Text> {
  lines = rows(run)
  first = lines.find("Litres, leaving Aboard Buy Burn Left Cans Cost") else panic("no fuel table")
  end = lines.find("Crew Joins at Leaves at Days") else panic("no crew table")
  copy lines[first + 1..end - 1]
}

fn fee_rows(run: CommandResult) -> List<Text> {
  lines = rows(run)
  first = lines.find_where(line => line.starts_with("Fixed fee")) else panic("no fee table")
  last = lines.find_where(line => line.starts_with("Total fixed fee")) else panic("no total fee")
  copy lines[first + 1..last + 1]
}

fn buy_column(run: CommandResult) -> Text {
  fuel_rows(run).map(row => "{row.words().list().reversed()[4]}").join(", ")
}

fn stopped(exit_code: u8, message: Str) -> CommandResult {
  CommandResult { exit_code, stderr: "yacht-quote: {message}\n" }
}

test "a delivery is read from a file or from standard input" with scenarios {
  with_tool(() => {
    quoted = CommandResult { stdout: knysna_quote }
    expect run_command("knysna.json") == quoted
    expect run_command("", input: knysna) == quoted
  })
}

// Aisha joins at Saldanha on day 2, and stays aboard to Spencer Bay though that leg needs only two.
test "a quote shows a late joiner, who's aboard each leg, and its currency" with scenarios {
  with_tool(() => {
    expect run_command("", input: swakopmund) == CommandResult { stdout: swakopmund_quote }
  })
}

test "an ocean crossing is quoted by her own practice" with scenarios {
  with_tool(() => {
    expect run_command("", input: grenada) == CommandResult { stdout: grenada_quote }
  })
}

test "a refusal says why, prints no quote and exits with 1" with scenarios {
  with_tool(() => {
    expect run_edited(knysna, [max_cans(0)]) == stopped(
      1,
      "refused: leg 1 needs 60 L of fuel with its reserve, "
        + "but the tanks and permitted cans hold 40 L",
    )
    expect run_edited(knysna, [("240", "1240")])
      == stopped(1, "refused: leg 1 needs a crew of 4, but the crew list has 3")
    expect run_edited(knysna, [("Aisha", "thandi")])
      == stopped(1, "refused: thandi is on the crew list twice")
    expect run_edited(knysna, [(`"Mossel Bay": 450`, "")])
      == stopped(1, "refused: Aisha leaves at Mossel Bay, but has no fare home from there")
    expect run_edited(knysna, [("240", "{Int.max_value()}")])
      == stopped(1, "refused: the figures are too large to work with")
  })
}

// A name that's pasted from a message often brings a direction mark with it.
test "an invisible mark doesn't turn the skipper into her own hand" with scenarios {
  with_tool(() => {
    expect run_edited(knysna, [("Pieter", `Thandi\u200e`)])
      == stopped(1, "refused: Thandi is on the crew list twice")
  })
}

test "a refusal names the leg that's at fault" with scenarios {
  with_tool(() => {
    expect run_edited(knysna, [(`"miles": 48`, `"miles": 1048`)])
      == stopped(1, "refused: leg 2 needs a crew of 4, but the crew list has 3")
    expect run_edited(knysna, [(`"miles": 48`, `"miles": 168`)]) == stopped(
      1,
      "refused: leg 2 needs 84 L of fuel with its reserve, "
        + "but the tanks and permitted cans hold 80 L",
    )
  })
}

test "the skipper isn't quoted alone for a leg that her rules leave out" with scenarios {
  with_tool(() => {
    refused =
      stopped(1, "refused: no crew rule covers leg 1; add one with from_miles of 240 or less")
    expect run_edited(knysna, [crew_rules([(2000, 5)])]) == refused
    expect run_edited(knysna, [crew_rules([])]) == refused
  })
}

// Pieter has no fare from Mossel Bay, where he'd leave if the second leg didn't need him.
test "a leg with no crew rule is reported ahead of a missing fare" with scenarios {
  with_tool(() => {
    expect run_edited(knysna, [crew_rules([(240, 3), (49, 2)])])
      == stopped(1, "refused: no crew rule covers leg 2; add one with from_miles of 48 or less")
  })
}

test "a rule covers a leg of just its miles, and none has to start at 0" with scenarios {
  with_tool(() => {
    expect run_edited(knysna, [crew_rules([(240, 3), (48, 2)])])
      == CommandResult { stdout: knysna_quote }
  })
}

test "no cans are permitted unless she says so" with scenarios {
  with_tool(() => {
    expect run_edited(knysna, [(`, "max_cans": 2`, "")]) == run_edited(knysna, [max_cans(0)])
  })
}

// A default for any of these would quietly leave a cost out, or let a leg sail short of fuel.
test "a figure that the quote depends on can't be left out" with scenarios {
  with_tool(() => {
    (text, field) = each(
      (`"tank_litres": 40, `, "yacht.tank_litres"),
      (`"litres_per_hour": 2.5,`, "yacht.litres_per_hour"),
      (`"miles": 48, `, "legs[1].miles"),
      (`"sail_knots": 5, `, "legs[0].sail_knots"),
      (`"motor_knots": 7,`, "legs[0].motor_knots"),
      (`"motoring_percent": 50, `, "legs[0].motoring_percent"),
      (`"day_rate": 800, `, "crew[2].day_rate"),
      (`"fuel_per_litre": 21.95, `, "rates.fuel_per_litre"),
      (`"fuel_can": 300, `, "rates.fuel_can"),
      (`, "provisions_per_day": 180`, "rates.provisions_per_day"),
    )

    expect run_command("", input: replaced(knysna, text, ""))
      == stopped(2, "\"{field}\": is needed")
  })
}

test "bad input is pointed out, and exits with 2" with scenarios {
  with_tool(() => {
    expect run_command("other.json") == stopped(2, `"other.json": no such file or folder`)
    expect run_edited(knysna, [("max_cans", "maxcans")])
      == stopped(2, `"yacht": line 3: maxcans isn't allowed here. Did you mean max_cans?`)
    expect run_edited(knysna, [(": 15,", ": 41,")])
      == stopped(2, `"yacht": has more fuel aboard than its tanks hold`)
    expect run_edited(knysna, [(": 50,", ": 101,")])
      == stopped(2, `"legs[0].motoring_percent": must be 0 to 100`)
    expect run_command("", input: replaced(knysna, `"sail_knots": 5`, `"sail_knots": 0`))
      == stopped(2, `"legs[0]": sail_knots must be more than 0 unless motoring_percent is 100`)
    expect run_edited(knysna, [("350", "-350")])
      == stopped(2, `"legs[0].port_fee": must be at least 0`)
    expect run_edited(knysna, [("21.95", "21.955")])
      == stopped(2, `"rates.fuel_per_litre": must have at most 2 digits after the point`)
    expect run_edited(knysna, [("Aisha", " ")]) == stopped(2, `"crew[2].name": can't be blank`)
    expect run_edited(knysna, [practice(`"start_hour": 24`)])
      == stopped(2, `"practice.start_hour": must be 0 to 23`)
  })
}

test "a leg that's all motoring needs no sailing speed" with scenarios {
  with_tool(() => {
    expect run_edited(knysna, [speeds(1, sail: 0, motor: 6, percent: 100)])
      == CommandResult { stdout: knysna_quote }
  })
}

test "a speed that's used can't be 0" with scenarios {
  with_tool(() => {
    expect run_edited(knysna, [speeds(1, sail: 0, motor: 6, percent: 99)])
      == stopped(2, `"legs[1]": sail_knots must be more than 0 unless motoring_percent is 100`)
    expect run_edited(knysna, [speeds(0, sail: 5, motor: 0, percent: 1)])
      == stopped(2, `"legs[0]": motor_knots must be more than 0 unless motoring_percent is 0`)
    expect run_edited(knysna, [speeds(1, sail: 0, motor: 0, percent: 100)])
      == stopped(2, `"legs[1]": motor_knots must be more than 0 unless motoring_percent is 0`)
  })
}

test "a speed that isn't used still can't be negative or left out" with scenarios {
  with_tool(() => {
    expect run_edited(knysna, [speeds(1, sail: -1, motor: 6, percent: 100)])
      == stopped(2, `"legs[1].sail_knots": can't be negative`)
    expect run_edited(knysna, [speeds(0, sail: 5, motor: -1, percent: 0)])
      == stopped(2, `"legs[0].motor_knots": can't be negative`)
    expect run_edited(knysna, [
      (speeds_json(5, 6, 100), `"motor_knots": 6, "motoring_percent": 100`),
    ]) == stopped(2, `"legs[1].sail_knots": is needed`)
    expect run_edited(knysna, [(speeds_json(5, 7, 50), `"sail_knots": 5, "motoring_percent": 0`)])
      == stopped(2, `"legs[0].motor_knots": is needed`)
  })
}

test "a hand whose name is only an invisible mark isn't paid" with scenarios {
  with_tool(() => {
    expect run_edited(knysna, [("Pieter", `\u200e`)])
      == stopped(2, `"crew[1].name": can't be blank`)
  })
}

test "a wrong command line is pointed out, and exits with 2" with scenarios {
  with_tool(() => {
    expect run_command("--cheap knysna.json") == stopped(2, "unknown option --cheap (see --help)")
  })
}

test "a quote that can't be written exits with 3" with scenarios {
  with_tool(() => {
    command = start_command("")
    command.close_output()
    command.type_bytes(knysna)
    command.close_input()
    expect command.wait_for_exit(1s) == 3
    expect command.stderr() == "yacht-quote: output was lost: \"standard output\": it's closed\n"
  })
}

test "a name can't put control characters in the quote" with scenarios {
  with_tool(() => {
    result =
      run_command("", input: replaced(knysna, each("Petrel", "Aisha", "Knysna"), `\u001b[2J`))
    expect result.exit_code == 0 and not result.stdout.has(27)
  })
}

test "a least reserve is bought once, and counts toward a refusal" with scenarios {
  with_tool(() => {
    quoted = run_edited(knysna, [practice(`"min_reserve_litres": 8`)])
    expect fuel_rows(quoted) == ["Cape Town 15 45 50 10 1 987.75", "Mossel Bay 10 18 20 8 0 450.00"]
    expect rows(quoted).has("Estimated total 16,478.25")
    expect buy_column(run_edited(knysna, [practice(`"min_reserve_litres": 30`)])) == "65, 20"
    expect run_edited(knysna, [practice(`"min_reserve_litres": 31`)]) == stopped(
      1,
      "refused: leg 1 needs 81 L of fuel with its reserve, "
        + "but the tanks and permitted cans hold 80 L",
    )
    expect run_edited(knysna, [practice(`"min_reserve_litres": -1`)])
      == stopped(2, `"practice.min_reserve_litres": must be at least 0`)
  })
}

test "fuel for a port with none is carried from the one before" with scenarios {
  with_tool(() => {
    quoted = run_edited(knysna, [no_fuel_at_mossel_bay, max_cans(3)])
    expect fuel_rows(quoted) == ["Cape Town 15 69 50 34 3 1,514.55", "Mossel Bay 34 - 20 14 0 0.00"]
    expect rows(quoted).has("Fuel cans (3) 900.00")
    expect rows(quoted).has("Estimated total 17,155.05")

    more =
      run_edited(knysna, [no_fuel_at_mossel_bay, max_cans(3), practice(`"min_reserve_litres": 15`)])
    expect buy_column(more) == "70, -"
    expect rows(more).has("Estimated total 17,177.00")
  })
}

// As one leg of 288 miles, this burns 120 L and needs 144.
test "splitting a run without fuel into legs doesn't thin its reserve" with scenarios {
  with_tool(() => {
    legs = List.filled_by(6, leg => {
      to = if leg == 5 { "Knysna" } else { "Bay {leg}" }
      "\{\"to\": \"{to}\", \"miles\": 48, {speeds_json(6, 6, 100)}, \"fuel_on_sale\": {leg == 0}}"
    })

    six_legs: Edit = (between(knysna, `"legs": [`, "]"), legs.join(", "))
    expect run_edited(knysna, [six_legs, max_cans(5)]) == stopped(
      1,
      "refused: legs 1 to 6 need 144 L of fuel with the reserve, "
        + "but the tanks and permitted cans hold 140 L",
    )

    quoted = run_edited(knysna, [six_legs, max_cans(6)])
    expect buy_column(quoted) == "129, -, -, -, -, -"
    expect fuel_rows(quoted)[5] == "Bay 4 44 - 20 24 1 0.00"
    expect rows(quoted).has("Fuel cans (6) 1,800.00")
    expect rows(quoted).has("Estimated total 15,211.55")
  })
}

test "fuel is carried past two ports in a row" with scenarios {
  with_tool(() => {
    quoted = run_edited(swakopmund, [
      no_fuel_before("Spencer Bay"),
      (`"fuel_per_litre": 24.50`, `"fuel_on_sale": false`),
      practice("\"cheapest_fuel\": {each(false, true)}"),
    ])
    expect buy_column(quoted) == "0, 96, -, -, 0"
    expect fuel_rows(quoted)[3] == "Spencer Bay 44 - 20 24 0 0.00"
    expect rows(quoted).has("Fuel cans (4) 1,200.00")
    expect rows(quoted).has("Estimated total 58,407.70")
  })
}

test "fuel that isn't on sale can't have a price" with scenarios {
  with_tool(() => {
    expect run_edited(knysna, [no_fuel_before("Knysna")])
      == stopped(2, `"legs[1]": fuel_per_litre can't be given when fuel_on_sale is false`)
  })
}

test "a run of legs is refused unless she can carry enough for them all" with scenarios {
  with_tool(() => {
    expect run_edited(knysna, [no_fuel_at_mossel_bay]) == stopped(
      1,
      "refused: legs 1 to 2 need 84 L of fuel with the reserve, "
        + "but the tanks and permitted cans hold 80 L",
    )

    larger_tanks: Edit = (`"tank_litres": 40`, `"tank_litres": 64`)
    quoted = run_edited(knysna, [no_fuel_at_mossel_bay, max_cans(1), larger_tanks])
    expect rows(quoted).has("Fuel cans (1) 300.00")
    expect rows(quoted).has("Estimated total 16,555.05")
  })
}

test "a first port with no fuel is refused unless enough is aboard" with scenarios {
  with_tool(() => {
    expect run_edited(knysna, [no_fuel_before("Mossel Bay")]) == stopped(
      1,
      "refused: no fuel is sold at Cape Town, where the yacht needs 60 L but has 15 L",
    )
    expect run_edited(knysna, [
      no_fuel_before("Mossel Bay"),
      no_fuel_at_mossel_bay,
      (`"tank_litres": 40`, `"tank_litres": 80`),
      (`"litres_aboard": 15`, `"litres_aboard": 80`),
    ])
      == stopped(
        1,
        "refused: no fuel is sold at Cape Town, where the yacht needs 84 L but has 80 L",
      )

    quoted = run_edited(knysna, [
      no_fuel_before("Mossel Bay"),
      (`"tank_litres": 40`, `"tank_litres": 60`),
      (`"litres_aboard": 15`, `"litres_aboard": 60`),
    ])
    expect buy_column(quoted) == "-, 14"
    expect rows(quoted).has("Fuel cans (0) 0.00")
    expect rows(quoted).has("Estimated total 15,090.50")
  })
}

test "the cheapest plan buys another can only if it pays for itself" with scenarios {
  with_tool(() => {
    cheapest = practice(`"cheapest_fuel": true`)
    expect run_edited(knysna, [cheapest]) == CommandResult { stdout: knysna_quote }

    dearer: Edit = (`"fuel_per_litre": 25`, `"fuel_per_litre": 45`)
    saving = run_edited(knysna, [cheapest, dearer])
    expect buy_column(saving) == "59, 0"
    expect rows(saving).has("Fuel cans (2) 600.00")
    expect rows(saving).has("Estimated total 16,635.55")

    tied = run_edited(knysna, [cheapest, dearer, (`"fuel_can": 300`, `"fuel_can": 322.70`)])
    expect buy_column(tied) == "45, 14"
    expect rows(tied).has("Fuel cans (1) 322.70")
    expect rows(tied).has("Estimated total 16,680.95")
  })
}

test "among ports with the same price, she buys as late as she can" with scenarios {
  with_tool(() => {
    quoted = run_edited(swakopmund, [practice(`"cheapest_fuel": true`)])
    expect buy_column(quoted) == "0, 57, 19, 0, 6"
    expect rows(quoted).has("Fuel cans (3) 900.00")
    expect rows(quoted).has("Estimated total 57,800.40")
  })
}

test "she fills up before a dear port, and the three settings work together" with scenarios {
  with_tool(() => {
    cheapest: Edit = (`"start_hour"`, `"cheapest_fuel": true, "start_hour"`)
    alone = run_edited(grenada, [cheapest])
    expect buy_column(alone) == "0, 364, 52, 127, 0"
    expect rows(alone).has("Fuel 13,170.40")
    expect rows(alone).has("Fuel cans (8) 2,720.00")
    expect rows(alone).has("Estimated total 378,230.40")

    reserve: Edit = (`"start_hour"`, `"min_reserve_litres": 60, "start_hour"`)
    together = run_edited(grenada, [cheapest, reserve, no_fuel_before("Grenada")])
    expect buy_column(together) == "0, 364, 52, 147, -"
    expect fuel_rows(together)[4] == "Tobago 65 - 5 60 0 0.00"
    expect rows(together).has("Estimated total 378,706.40")
  })
}

test "a journey home is paid in the fixed fee, on a line of its own" with scenarios {
  with_tool(() => {
    quoted = run_edited(knysna, [hours_home("Thandi", `"Knysna": 8`)])
    expect fee_rows(quoted) == [
      "Thandi, 3 days at 2,000.00 6,000.00",
      "Thandi, 1 travel day at 2,000.00 2,000.00",
      "Pieter, 3 days at 900.00 2,700.00",
      "Aisha, 3 days at 800.00 2,400.00",
      "Total fixed fee 13,100.00",
    ]
    expect rows(quoted).has("Total expenses 5,278.25")
    expect rows(quoted).has("Estimated total 18,378.25")
    expect rows(quoted).has("Thandi Cape Town Knysna 1-3")

    (tables, _) = quoted.stdout.cut_text("Fixed fee")
    expect knysna_quote.starts_with(tables)
  })
}

test "getting home at midnight doesn't start another day" with scenarios {
  with_tool(() => {
    at_home = hours_home("Pieter", `"Knysna": 0`)
    expect run_edited(knysna, [hours_home("Thandi", `"Knysna": 24`), at_home])
      == run_edited(knysna, [hours_home("Thandi", `"Knysna": 8`)])

    later = run_edited(knysna, [hours_home("Thandi", `"Knysna": 25`), at_home])
    expect rows(later).has("Thandi, 2 travel days at 2,000.00 4,000.00")
    expect rows(later).has("Estimated total 20,378.25")
  })
}

// Aisha leaves at 08:00 on day 3.
test "a journey that ends on the last day aboard isn't paid again" with scenarios {
  with_tool(() => {
    expect run_edited(knysna, [hours_home("Aisha", `"Mossel Bay": 16`)])
      == CommandResult { stdout: knysna_quote }

    later = run_edited(knysna, [hours_home("Aisha", `"Mossel Bay": 17`)])
    expect rows(later).has("Aisha, 1 travel day at 800.00 800.00")
  })
}

test "only the journey from the port where they leave counts" with scenarios {
  with_tool(() => {
    quoted = run_edited(swakopmund, [hours_home("Aisha", `"Lüderitz": 14, "Walvis Bay": 26`)])
    expect fee_rows(quoted)[3..]
      == ["Aisha, 2 travel days at 800.00 1,600.00", "Total fixed fee 40,700.00"]
    expect rows(quoted).has("Provisions 5,580.00")
    expect rows(quoted).has("Estimated total 59,448.85")
  })
}

test "someone with hours home needs them from the port where they leave" with scenarios {
  with_tool(() => {
    expect run_edited(swakopmund, [hours_home("Aisha", `"Lüderitz": 14`)])
      == stopped(1, "refused: Aisha leaves at Walvis Bay, but has no hours home from there")
    expect run_edited(knysna, [
      (`"Knysna": 700`, `"Knysna": 700, "Knysa": 700`),
      hours_home("Thandi", `"Knysa": 8`),
    ]) == stopped(1, "refused: Thandi leaves at Knysna, but has no hours home from there")
  })
}

test "hours of 0, no hours at all, or those of someone who stays ashore will do" with scenarios {
  with_tool(() => {
    change: Edit = each(
      hours_home("Aisha", `"Lüderitz": 14, "Walvis Bay": 0`),
      hours_home("Aisha", ""),
      (`"Sipho"`, `"Sipho", "fares_home": {"Saldanha": 250}, "hours_home": {"Saldanha": 3}`),
    )

    expect run_edited(swakopmund, [change]) == CommandResult { stdout: swakopmund_quote }
  })
}

test "a missing crew rule, or their own fare, is reported ahead of missing hours" with scenarios {
  with_tool(() => {
    elsewhere = hours_home("Aisha", `"Lüderitz": 14`)
    expect run_edited(swakopmund, [elsewhere, (`"Walvis Bay": 2750, `, "")])
      == stopped(1, "refused: Aisha leaves at Walvis Bay, but has no fare home from there")
    expect run_edited(swakopmund, [elsewhere, crew_rules([(60, 3)])])
      == stopped(1, "refused: no crew rule covers leg 5; add one with from_miles of 20 or less")
  })
}

test "each person's journey is paid by their own hours and rate" with scenarios {
  with_tool(() => {
    quoted = run_edited(grenada, [
      (`"start_hour": 6`, `"start_hour": 22`),
      hours_home("Thandi", `"Grenada": 40`),
      hours_home("Pieter", `"Grenada": 49`),
    ])
    expect rows(quoted).has("Thandi, 2 travel days at 2,200.00 4,400.00")
    expect rows(quoted).has("Pieter, 3 travel days at 1,100.00 3,300.00")
    expect rows(quoted).has("Total fixed fee 237,100.00")
    expect rows(quoted).has("Estimated total 391,686.60")
  })
}

test "a journey takes whole hours, 0 or more" with scenarios {
  with_tool(() => {
    expect run_edited(knysna, [hours_home("Thandi", `"Knysna": -1`)])
      == stopped(2, `"crew[0].hours_home.*, line 13": must be at least 0`)
    expect run_edited(knysna, [hours_home("Thandi", `"Knysna": 1.5`)])
      == stopped(2, `"crew[0].hours_home.*, line 13": must be a whole number`)
  })
}

test "a port in hours_home has to be in that person's own fares_home" with scenarios {
  with_tool(() => {
    (example, name, place, entries) = each(
      (knysna, "Thandi", 0, `"Knysa": 8`),
      (knysna, "Thandi", 0, `"Knysna": 8, "Mossel Bay": 0`),  // Only Aisha has that fare.
      (swakopmund, "Sipho", 3, `"Swakopmund": 8`),            // He doesn't sail.
    )

    expect run_edited(example, [hours_home(name, entries)])
      == stopped(2, "\"crew[{place}]\": has a port in hours_home that isn't in fares_home")
  })
}

test "an invisible character after a port doesn't lose a fare" with scenarios {
  with_tool(() => {
    quoted = run_edited(swakopmund, [(`"to": "Swakopmund"`, `"to": "Swakopmund\u200b"`)])
    expect rows(quoted).has("Estimated total 57,848.85")
  })
}

test "an accent that's typed another way doesn't lose a fare" with scenarios {
  with_tool(() => {
    quoted = run_edited(swakopmund, [
      (between(swakopmund, `"port_fee": 500}`, "]"), ""),
      (`"Swakopmund": 3200`, `"Lu\u0308deritz": 2100`),
      (`"Swakopmund": 2900`, `"Lu\u0308deritz": 2100`),
      (`"Lüderitz": 2100, "Walvis Bay": 2750, "Swakopmund": 3050`, `"Lu\u0308deritz": 2100`),
    ])
    expect rows(quoted).has("Aisha, home from Lüderitz 2,100.00")
    expect rows(quoted).has("Estimated total 38,101.15")
  })
}

test "fares and hours are found in any case, and shown in the leg's spelling" with scenarios {
  with_tool(() => {
    quoted =
      run_edited(knysna, [(`"Knysna": 700`, `"KNYSNA ": 700`), hours_home("Thandi", `"knysna": 8`)])
    expect rows(quoted).has("Thandi, 1 travel day at 2,000.00 2,000.00")
    expect rows(quoted).has("Thandi, home from Knysna 700.00")
    expect rows(quoted).has("Estimated total 18,378.25")
    expect run_edited(knysna, [
      (`"Knysna": 700`, `"KNYSNA ": 700, "Mossel Bay": 500`),
      hours_home("Thandi", `"mossel  bay": 8`),
    ]) == stopped(1, "refused: Thandi leaves at Knysna, but has no hours home from there")
  })
}

test "one person can't have two spellings of a port" with scenarios {
  with_tool(() => {
    expect run_edited(knysna, [(`"Knysna": 700`, `"Knysna": 700, "knysna": 700`)])
      == stopped(2, `"crew[0]": has two spellings of one port in fares_home`)
    expect run_edited(knysna, [hours_home("Thandi", `"Knysna": 8, "knysna": 8`)])
      == stopped(2, `"crew[0]": has two spellings of one port in hours_home`)
  })
}

test "a pasted name prints as it reads" with scenarios {
  with_tool(() => {
    pasted = each(`\u202aPieter\u202c`, `\u2066Pieter\u2069`, `Pieter\t`)
    expect run_edited(knysna, [("Pieter", pasted)]) == CommandResult { stdout: knysna_quote }
    expect run_edited(knysna, [("Pieter", pasted), (`"Knysna": 0`, "")])
      == stopped(1, "refused: Pieter leaves at Knysna, but has no fare home from there")
  })
}

test "a control character inside a name is still disarmed" with scenarios {
  with_tool(() => {
    expect rows(run_edited(knysna, [("Pieter", each(`Pie\tter`, `Pie\nter`))]))
      .has("Pie\u{fffd}ter Cape Town Knysna 1-3")
    expect run_edited(knysna, [("Pieter", `Pie\n\u001bter`), (`"Knysna": 0`, "")])
      == stopped(1, `refused: Pie\x0a\x1bter leaves at Knysna, but has no fare home from there`)
  })
}

// Returns the lines of a quote as they're seen, with one space between their columns.
fn rows_seen(run: CommandResult, base: Base) -> List<Text> {
  run.stdout.lines().map(line => displayed(line, base).words().list().join(" "))
}

test "a port in Hebrew leaves each figure under its heading" with scenarios {
  with_tool(() => {
    base = each(Base.all)
    eilat = displayed("אילת", base)
    to_eilat = replaced(knysna, "Mossel Bay", "אילת")
    seen = rows_seen(run_command("", input: to_eilat), base)
    expect seen.has("{eilat} 10 14 20 4 0 350.00")
    expect seen.has("Cape Town to {eilat} 240 0h 1d 16h 8h 1-3 3")

    haifa = displayed("חפה", base)
    from_haifa = run_command("", input: replaced(to_eilat, "Cape Town", "חפה"))
    expect rows_seen(from_haifa, base).has("Aisha {haifa} {eilat} 1-3")
  })
}

test "a delivery can end where it started" with scenarios {
  with_tool(() => {
    quoted = run_edited(knysna, [
      (`"to": "Knysna", "miles": 48`, `"to": "Cape Town", "miles": 240`),
      (`"motoring_percent": 100`, `"motoring_percent": 0`),
      (`"Knysna": 700`, `"Cape Town": 0`),
      (`"Knysna": 0`, `"Cape Town": 0`),
      (`"Mossel Bay": 450`, `"Cape Town": 0`),
    ])
    for name in ["Thandi", "Pieter", "Aisha"] {
      expect rows(quoted).has("{name} Cape Town Cape Town 1-5")
    }

    expect rows(quoted).has("Total fixed fee 18,500.00")
    expect rows(quoted).has("Estimated total 23,358.25")
  })
}

test "an unpaid hand still eats" with scenarios {
  with_tool(() => {
    quoted = run_edited(knysna, [
      (`"day_rate": 900`, `"day_rate": 0`),
      hours_home("Pieter", `"Knysna": 8`),
    ])
    expect fee_rows(quoted)[1..3]
      == ["Pieter, 3 days at 0.00 0.00", "Pieter, 1 travel day at 0.00 0.00"]
    expect rows(quoted).has("Provisions 1,620.00")
    expect rows(quoted).has("Estimated total 13,678.25")
  })
}

test "with no motoring, she buys no fuel but the least reserve" with scenarios {
  with_tool(() => {
    under_sail: List<Edit> = [
      (`"litres_aboard": 15`, `"litres_aboard": 0`),
      (`"motoring_percent": 50`, `"motoring_percent": 0`),
      (`"motoring_percent": 100`, `"motoring_percent": 0`),
    ]
    empty = run_edited(knysna, under_sail)
    expect buy_column(empty) == "0, 0"
    expect rows(empty).has("Estimated total 18,000.50")

    quoted = run_edited(knysna, under_sail + [practice(`"min_reserve_litres": 45`)])
    expect fuel_rows(quoted) == ["Cape Town 0 45 0 45 1 987.75", "Mossel Bay 45 0 0 45 1 0.00"]
    expect rows(quoted).has("Estimated total 19,288.25")
  })
}

test "fuel that's left at the end isn't credited" with scenarios {
  with_tool(() => {
    quoted = run_edited(knysna, [
      (`"tank_litres": 40`, `"tank_litres": 200`),
      (`"litres_aboard": 15`, `"litres_aboard": 200`),
    ])
    expect fuel_rows(quoted)[1] == "Mossel Bay 150 0 20 130 0 0.00"
    expect rows(quoted).has("Fuel 0.00")
    expect rows(quoted).has("Estimated total 14,740.50")
  })
}

test "too much for one leg is reported first, then a dry first port, then a run" with scenarios {
  with_tool(() => {
    too_little = "but the tanks and permitted cans hold"
    (aboard, cans, reason) = each(
      (7, 2, "leg 2 needs 101 L of fuel with its reserve, {too_little} 100 L"),
      (7, 3, "no fuel is sold at Cape Town, where the yacht needs 8 L but has 7 L"),
      (8, 3, "legs 2 to 4 need 140 L of fuel with the reserve, {too_little} 120 L"),
    )

    expect run_edited(swakopmund, [
      no_fuel_before("Saldanha"),
      no_fuel_before("Spencer Bay"),
      (`"fuel_per_litre": 24.50`, `"fuel_on_sale": false`),
      (`"litres_aboard": 50, "max_cans": 4`, "\"litres_aboard\": {aboard}, \"max_cans\": {cans}"),
    ]) == stopped(1, "refused: {reason}")
  })
}

test "names that are only nearly alike are two people" with scenarios {
  with_tool(() => {
    quoted = run_edited(knysna, [("Pieter", "O'Neil"), ("Aisha", `O\u2019Neil`)])
    expect fee_rows(quoted)[1..3]
      == ["O'Neil, 3 days at 900.00 2,700.00", "O\u{2019}Neil, 3 days at 800.00 2,400.00"]
    expect rows(quoted).has("Estimated total 16,378.25")
  })
}

test "the Turkish dotless i doesn't match I" with scenarios {
  with_tool(() => {
    expect run_edited(knysna, [
      (`"to": "Knysna"`, `"to": "Ayd\u0131n"`),
      (`"Knysna": 700`, `"AYDIN": 700`),
      (`"Knysna": 0`, `"AYDIN": 700`),
    ]) == stopped(1, "refused: Thandi leaves at Aydın, but has no fare home from there")
  })
}

test "a refusal gets no direction marks" with scenarios {
  with_tool(() => {
    expect run_edited(knysna, [(`"to": "Mossel Bay"`, `"to": "\u05d0\u05d9\u05dc\u05ea"`)])
      == stopped(1, "refused: Aisha leaves at אילת, but has no fare home from there")
  })
}
