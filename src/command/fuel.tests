// The reserve, ports with no fuel, and the cheapest plan.
import server/scenarios { CommandResult }
import ./edits { between, max_cans, practice, speeds_json }
import ../examples { Edit, grenada, knysna, knysna_quote, swakopmund }
import ../main { rows, run_edited, stopped, with_tool }

// Takes the fuel away from the start of the leg that goes to this port.
fn no_fuel_before(to: Str) -> Edit {
  ("\"to\": \"{to}\"", "\"to\": \"{to}\", \"fuel_on_sale\": false")
}

const no_fuel_at_mossel_bay: Edit = (`"fuel_per_litre": 25`, `"fuel_on_sale": false`)

fn fuel_rows(run: CommandResult) -> List<Text> {
  lines = rows(run)
  first = lines.find("Litres, leaving Aboard Buy Burn Left Cans Cost") else panic("no fuel table")
  end = lines.find("Crew Joins at Leaves at Days") else panic("no crew table")
  copy lines[first + 1..end - 1]
}

fn buy_column(run: CommandResult) -> Text {
  fuel_rows(run).map(row => "{row.words().list().reversed()[4]}").join(", ")
}

// The reserve, and what's left over

test "a least reserve is bought once, and counts toward a refusal" with scenarios {
  with_tool(() => {
    quoted = run_edited(knysna, [practice(`"min_reserve_litres": 8`)])
    expect fuel_rows(quoted) == ["Cape Town 15 45 50 10 1 987.75", "Mossel Bay 10 18 20 8 0 450.00"]
    expect rows(quoted).has("Estimated total 16,478.25")
    expect buy_column(run_edited(knysna, [practice(`"min_reserve_litres": 30`)])) == "65, 20"
    expect run_edited(knysna, [practice(`"min_reserve_litres": 31`)]) == stopped(
      1,
      "refused: leg 1 needs 81 L of fuel with its reserve, "
        + "but the tanks and permitted cans hold 80 L",
    )
    expect run_edited(knysna, [practice(`"min_reserve_litres": -1`)])
      == stopped(2, `"practice.min_reserve_litres": must be at least 0`)
  })
}

test "with no motoring, she buys no fuel but the least reserve" with scenarios {
  with_tool(() => {
    under_sail: List<Edit> = [
      (`"litres_aboard": 15`, `"litres_aboard": 0`),
      (`"motoring_percent": 50`, `"motoring_percent": 0`),
      (`"motoring_percent": 100`, `"motoring_percent": 0`),
    ]
    empty = run_edited(knysna, under_sail)
    expect buy_column(empty) == "0, 0"
    expect rows(empty).has("Estimated total 18,000.50")

    quoted = run_edited(knysna, under_sail + [practice(`"min_reserve_litres": 45`)])
    expect fuel_rows(quoted) == ["Cape Town 0 45 0 45 1 987.75", "Mossel Bay 45 0 0 45 1 0.00"]
    expect rows(quoted).has("Estimated total 19,288.25")
  })
}

// As one leg of 288 miles, this burns 120 L and needs 144.
test "splitting a run without fuel into legs doesn't thin its reserve" with scenarios {
  with_tool(() => {
    legs = List.filled_by(6, leg => {
      to = if leg == 5 { "Knysna" } else { "Bay {leg}" }
      "\{\"to\": \"{to}\", \"miles\": 48, {speeds_json(6, 6, 100)}, \"fuel_on_sale\": {leg == 0}}"
    })

    six_legs: Edit = (between(knysna, `"legs": [`, "]"), legs.join(", "))
    expect run_edited(knysna, [six_legs, max_cans(5)]) == stopped(
      1,
      "refused: legs 1 to 6 need 144 L of fuel with the reserve, "
        + "but the tanks and permitted cans hold 140 L",
    )

    quoted = run_edited(knysna, [six_legs, max_cans(6)])
    expect buy_column(quoted) == "129, -, -, -, -, -"
    expect fuel_rows(quoted)[5] == "Bay 4 44 - 20 24 1 0.00"
    expect rows(quoted).has("Fuel cans (6) 1,800.00")
    expect rows(quoted).has("Estimated total 15,211.55")
  })
}

test "fuel that's left at the end isn't credited" with scenarios {
  with_tool(() => {
    quoted = run_edited(knysna, [
      (`"tank_litres": 40`, `"tank_litres": 200`),
      (`"litres_aboard": 15`, `"litres_aboard": 200`),
    ])
    expect fuel_rows(quoted)[1] == "Mossel Bay 150 0 20 130 0 0.00"
    expect rows(quoted).has("Fuel 0.00")
    expect rows(quoted).has("Estimated total 14,740.50")
  })
}

// Ports with no fuel

test "fuel that isn't on sale can't have a price" with scenarios {
  with_tool(() => {
    expect run_edited(knysna, [no_fuel_before("Knysna")])
      == stopped(2, `"legs[1]": fuel_per_litre can't be given when fuel_on_sale is false`)
  })
}

test "fuel for a port with none is carried from the one before" with scenarios {
  with_tool(() => {
    quoted = run_edited(knysna, [no_fuel_at_mossel_bay, max_cans(3)])
    expect fuel_rows(quoted) == ["Cape Town 15 69 50 34 3 1,514.55", "Mossel Bay 34 - 20 14 0 0.00"]
    expect rows(quoted).has("Fuel cans (3) 900.00")
    expect rows(quoted).has("Estimated total 17,155.05")

    more =
      run_edited(knysna, [no_fuel_at_mossel_bay, max_cans(3), practice(`"min_reserve_litres": 15`)])
    expect buy_column(more) == "70, -"
    expect rows(more).has("Estimated total 17,177.00")
  })
}

test "fuel is carried past two ports in a row" with scenarios {
  with_tool(() => {
    quoted = run_edited(swakopmund, [
      no_fuel_before("Spencer Bay"),
      (`"fuel_per_litre": 24.50`, `"fuel_on_sale": false`),
      practice("\"cheapest_fuel\": {each(false, true)}"),
    ])
    expect buy_column(quoted) == "0, 96, -, -, 0"
    expect fuel_rows(quoted)[3] == "Spencer Bay 44 - 20 24 0 0.00"
    expect rows(quoted).has("Fuel cans (4) 1,200.00")
    expect rows(quoted).has("Estimated total 58,407.70")
  })
}

test "a run of legs is refused unless she can carry enough for them all" with scenarios {
  with_tool(() => {
    expect run_edited(knysna, [no_fuel_at_mossel_bay]) == stopped(
      1,
      "refused: legs 1 to 2 need 84 L of fuel with the reserve, "
        + "but the tanks and permitted cans hold 80 L",
    )

    larger_tanks: Edit = (`"tank_litres": 40`, `"tank_litres": 64`)
    quoted = run_edited(knysna, [no_fuel_at_mossel_bay, max_cans(1), larger_tanks])
    expect rows(quoted).has("Fuel cans (1) 300.00")
    expect rows(quoted).has("Estimated total 16,555.05")
  })
}

test "a first port with no fuel is refused unless enough is aboard" with scenarios {
  with_tool(() => {
    expect run_edited(knysna, [no_fuel_before("Mossel Bay")]) == stopped(
      1,
      "refused: no fuel is sold at Cape Town, where the yacht needs 60 L but has 15 L",
    )
    expect run_edited(knysna, [
      no_fuel_before("Mossel Bay"),
      no_fuel_at_mossel_bay,
      (`"tank_litres": 40`, `"tank_litres": 80`),
      (`"litres_aboard": 15`, `"litres_aboard": 80`),
    ])
      == stopped(
        1,
        "refused: no fuel is sold at Cape Town, where the yacht needs 84 L but has 80 L",
      )

    quoted = run_edited(knysna, [
      no_fuel_before("Mossel Bay"),
      (`"tank_litres": 40`, `"tank_litres": 60`),
      (`"litres_aboard": 15`, `"litres_aboard": 60`),
    ])
    expect buy_column(quoted) == "-, 14"
    expect rows(quoted).has("Fuel cans (0) 0.00")
    expect rows(quoted).has("Estimated total 15,090.50")
  })
}

test "too much for one leg is reported first, then a dry first port, then a run" with scenarios {
  with_tool(() => {
    too_little = "but the tanks and permitted cans hold"
    (aboard, cans, reason) = each(
      (7, 2, "leg 2 needs 101 L of fuel with its reserve, {too_little} 100 L"),
      (7, 3, "no fuel is sold at Cape Town, where the yacht needs 8 L but has 7 L"),
      (8, 3, "legs 2 to 4 need 140 L of fuel with the reserve, {too_little} 120 L"),
    )

    expect run_edited(swakopmund, [
      no_fuel_before("Saldanha"),
      no_fuel_before("Spencer Bay"),
      (`"fuel_per_litre": 24.50`, `"fuel_on_sale": false`),
      (`"litres_aboard": 50, "max_cans": 4`, "\"litres_aboard\": {aboard}, \"max_cans\": {cans}"),
    ]) == stopped(1, "refused: {reason}")
  })
}

// The cheapest plan

test "the cheapest plan buys another can only if it pays for itself" with scenarios {
  with_tool(() => {
    cheapest = practice(`"cheapest_fuel": true`)
    expect run_edited(knysna, [cheapest]) == CommandResult { stdout: knysna_quote }

    dearer: Edit = (`"fuel_per_litre": 25`, `"fuel_per_litre": 45`)
    saving = run_edited(knysna, [cheapest, dearer])
    expect buy_column(saving) == "59, 0"
    expect rows(saving).has("Fuel cans (2) 600.00")
    expect rows(saving).has("Estimated total 16,635.55")

    tied = run_edited(knysna, [cheapest, dearer, (`"fuel_can": 300`, `"fuel_can": 322.70`)])
    expect buy_column(tied) == "45, 14"
    expect rows(tied).has("Fuel cans (1) 322.70")
    expect rows(tied).has("Estimated total 16,680.95")
  })
}

test "among ports with the same price, she buys as late as she can" with scenarios {
  with_tool(() => {
    quoted = run_edited(swakopmund, [practice(`"cheapest_fuel": true`)])
    expect buy_column(quoted) == "0, 57, 19, 0, 6"
    expect rows(quoted).has("Fuel cans (3) 900.00")
    expect rows(quoted).has("Estimated total 57,800.40")
  })
}

test "she fills up before a dear port, and the three settings work together" with scenarios {
  with_tool(() => {
    cheapest: Edit = (`"start_hour"`, `"cheapest_fuel": true, "start_hour"`)
    alone = run_edited(grenada, [cheapest])
    expect buy_column(alone) == "0, 364, 52, 127, 0"
    expect rows(alone).has("Fuel 13,170.40")
    expect rows(alone).has("Fuel cans (8) 2,720.00")
    expect rows(alone).has("Estimated total 378,230.40")

    reserve: Edit = (`"start_hour"`, `"min_reserve_litres": 60, "start_hour"`)
    together = run_edited(grenada, [cheapest, reserve, no_fuel_before("Grenada")])
    expect buy_column(together) == "0, 364, 52, 147, -"
    expect fuel_rows(together)[4] == "Tobago 65 - 5 60 0 0.00"
    expect rows(together).has("Estimated total 378,706.40")
  })
}
