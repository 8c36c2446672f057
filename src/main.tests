// These tests run the real main on a simulated machine. Those here are about the command itself.
// The rest are in command/, by subject, and share these helpers.
import server/scenarios { CommandResult, run_command, start_command }
import ./command/edits { max_cans }
import ./examples {
  Edit, edited, grenada, grenada_quote, knysna, knysna_quote, swakopmund, swakopmund_quote,
}

pub fn with_tool(scene: fn()) {
  scenarios.run(main, autostart: false, files: [("knysna.json", knysna)], scene)
}

// Quotes an example with each of these pieces of its text replaced.
pub fn run_edited(example: Str, edits: [Edit]) -> CommandResult {
  run_command("", input: edited(example, edits))
}

pub fn stopped(exit_code: u8, message: Str) -> CommandResult {
  CommandResult { exit_code, stderr: "yacht-quote: {message}\n" }
}

// Returns the lines of a quote, with one space between their columns.
pub fn rows(run: CommandResult) -> List<Text> {
  run.stdout.lines().map(line => line.words().list().join(" "))
}

pub fn fee_rows(run: CommandResult) -> List<Text> {
  lines = rows(run)
  first = lines.find_where(line => line.starts_with("Fixed fee")) else panic("no fee table")
  last = lines.find_where(line => line.starts_with("Total fixed fee")) else panic("no total fee")
  copy lines[first + 1..last + 1]
}

test "a delivery is read from a file or from standard input" with scenarios {
  with_tool(() => {
    quoted = CommandResult { stdout: knysna_quote }
    expect run_command("knysna.json") == quoted
    expect run_command("", input: knysna) == quoted
  })
}

// Aisha joins at Saldanha on day 2, and stays aboard to Spencer Bay though that leg needs only two.
test "a quote shows a late joiner, who's aboard each leg, and its currency" with scenarios {
  with_tool(() => {
    expect run_command("", input: swakopmund) == CommandResult { stdout: swakopmund_quote }
  })
}

test "an ocean crossing is quoted by her own practice" with scenarios {
  with_tool(() => {
    expect run_command("", input: grenada) == CommandResult { stdout: grenada_quote }
  })
}

test "a refusal says why, prints no quote and exits with 1" with scenarios {
  with_tool(() => {
    expect run_edited(knysna, [max_cans(0)]) == stopped(
      1,
      "refused: leg 1 needs 60 L of fuel with its reserve, "
        + "but the tanks and permitted cans hold 40 L",
    )
    expect run_edited(knysna, [("240", "1240")])
      == stopped(1, "refused: leg 1 needs a crew of 4, but the crew list has 3")
    expect run_edited(knysna, [("Aisha", "thandi")])
      == stopped(1, "refused: thandi is on the crew list twice")
    expect run_edited(knysna, [(`"Mossel Bay": 450`, "")])
      == stopped(1, "refused: Aisha leaves at Mossel Bay, but has no fare home from there")
    expect run_edited(knysna, [("240", "{Int.max_value()}")])
      == stopped(1, "refused: the figures are too large to work with")
  })
}

test "a refusal names the leg that's at fault" with scenarios {
  with_tool(() => {
    expect run_edited(knysna, [(`"miles": 48`, `"miles": 1048`)])
      == stopped(1, "refused: leg 2 needs a crew of 4, but the crew list has 3")
    expect run_edited(knysna, [(`"miles": 48`, `"miles": 168`)]) == stopped(
      1,
      "refused: leg 2 needs 84 L of fuel with its reserve, "
        + "but the tanks and permitted cans hold 80 L",
    )
  })
}

test "a wrong command line is pointed out, and exits with 2" with scenarios {
  with_tool(() => {
    expect run_command("--cheap knysna.json") == stopped(2, "unknown option --cheap (see --help)")
  })
}

test "a quote that can't be written exits with 3" with scenarios {
  with_tool(() => {
    command = start_command("")
    command.close_output()
    command.type_bytes(knysna)
    command.close_input()
    expect command.wait_for_exit(1s) == 3
    expect command.stderr() == "yacht-quote: output was lost: \"standard output\": it's closed\n"
  })
}
