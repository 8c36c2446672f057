// What has to be given, what may be left out, and what's wrong input. A setting's own wrong values
// are tested with its subject.
import server/scenarios { CommandResult, run_command }
import ./edits { max_cans, practice, speeds_json }
import ../examples { Edit, knysna, knysna_quote, replaced }
import ../main { run_edited, stopped, with_tool }

// Gives other speeds, and another share of motoring, to the Knysna example's leg with this index.
fn speeds(leg: Size, sail: Int, motor: Int, percent: Int) -> Edit {
  ([speeds_json(5, 7, 50), speeds_json(5, 6, 100)][leg], speeds_json(sail, motor, percent))
}

test "bad input is pointed out, and exits with 2" with scenarios {
  with_tool(() => {
    expect run_command("other.json") == stopped(2, `"other.json": no such file or folder`)
    expect run_edited(knysna, [("max_cans", "maxcans")])
      == stopped(2, `"yacht": line 3: maxcans isn't allowed here. Did you mean max_cans?`)
    expect run_edited(knysna, [(": 15,", ": 41,")])
      == stopped(2, `"yacht": has more fuel aboard than its tanks hold`)
    expect run_edited(knysna, [(": 50,", ": 101,")])
      == stopped(2, `"legs[0].motoring_percent": must be 0 to 100`)
    expect run_command("", input: replaced(knysna, `"sail_knots": 5`, `"sail_knots": 0`))
      == stopped(2, `"legs[0]": sail_knots must be more than 0 unless motoring_percent is 100`)
    expect run_edited(knysna, [("350", "-350")])
      == stopped(2, `"legs[0].port_fee": must be at least 0`)
    expect run_edited(knysna, [("21.95", "21.955")])
      == stopped(2, `"rates.fuel_per_litre": must have at most 2 digits after the point`)
    expect run_edited(knysna, [("Aisha", " ")]) == stopped(2, `"crew[2].name": can't be blank`)
    expect run_edited(knysna, [practice(`"start_hour": 24`)])
      == stopped(2, `"practice.start_hour": must be 0 to 23`)
  })
}

// A default for any of these would quietly leave a cost out, or let a leg sail short of fuel.
test "a figure that the quote depends on can't be left out" with scenarios {
  with_tool(() => {
    (text, field) = each(
      (`"tank_litres": 40, `, "yacht.tank_litres"),
      (`"litres_per_hour": 2.5,`, "yacht.litres_per_hour"),
      (`"miles": 48, `, "legs[1].miles"),
      (`"sail_knots": 5, `, "legs[0].sail_knots"),
      (`"motor_knots": 7,`, "legs[0].motor_knots"),
      (`"motoring_percent": 50, `, "legs[0].motoring_percent"),
      (`"day_rate": 800, `, "crew[2].day_rate"),
      (`"fuel_per_litre": 21.95, `, "rates.fuel_per_litre"),
      (`"fuel_can": 300, `, "rates.fuel_can"),
      (`, "provisions_per_day": 180`, "rates.provisions_per_day"),
    )

    expect run_command("", input: replaced(knysna, text, ""))
      == stopped(2, "\"{field}\": is needed")
  })
}

test "no cans are permitted unless she says so" with scenarios {
  with_tool(() => {
    expect run_edited(knysna, [(`, "max_cans": 2`, "")]) == run_edited(knysna, [max_cans(0)])
  })
}

test "a leg that's all motoring needs no sailing speed" with scenarios {
  with_tool(() => {
    expect run_edited(knysna, [speeds(1, sail: 0, motor: 6, percent: 100)])
      == CommandResult { stdout: knysna_quote }
  })
}

test "a speed that's used can't be 0" with scenarios {
  with_tool(() => {
    expect run_edited(knysna, [speeds(1, sail: 0, motor: 6, percent: 99)])
      == stopped(2, `"legs[1]": sail_knots must be more than 0 unless motoring_percent is 100`)
    expect run_edited(knysna, [speeds(0, sail: 5, motor: 0, percent: 1)])
      == stopped(2, `"legs[0]": motor_knots must be more than 0 unless motoring_percent is 0`)
    expect run_edited(knysna, [speeds(1, sail: 0, motor: 0, percent: 100)])
      == stopped(2, `"legs[1]": motor_knots must be more than 0 unless motoring_percent is 0`)
  })
}

test "a speed that isn't used still can't be negative or left out" with scenarios {
  with_tool(() => {
    expect run_edited(knysna, [speeds(1, sail: -1, motor: 6, percent: 100)])
      == stopped(2, `"legs[1].sail_knots": can't be negative`)
    expect run_edited(knysna, [speeds(0, sail: 5, motor: -1, percent: 0)])
      == stopped(2, `"legs[0].motor_knots": can't be negative`)
    expect run_edited(knysna, [
      (speeds_json(5, 6, 100), `"motor_knots": 6, "motoring_percent": 100`),
    ]) == stopped(2, `"legs[1].sail_knots": is needed`)
    expect run_edited(knysna, [(speeds_json(5, 7, 50), `"sail_knots": 5, "motoring_percent": 0`)])
      == stopped(2, `"legs[0].motor_knots": is needed`)
  })
}
