// yacht-quote [FILE]
//
// Reads a delivery as JSON from the named file, or from standard input, and prints its quote.

must not panic

import cli
import io
import json
import system
import ./delivery { Delivery }
import ./pricing
import ./report

// Prices a yacht delivery that's described in JSON.
data Options { file: cli.File? }

Options is cli.Cli { file as "FILE" }

fn read_delivery(file: cli.File?) -> Delivery {
  // Reading is strict, so that a misspelled field can't quietly leave a cost out.
  json.decode_strict<Delivery>(io.reader_or_stdin(file?.path()).read_all())
}

fn report_error(exit_code: u8, message: Str) -> u8 {
  io.report(exit_code, "yacht-quote: {system.unquoted_line(message)}")
}

fn main() -> u8 {
  // Unless it stops at the command line, as for --help, 0 means that the quote was printed in full.
  claim if result == 0 and cli.read<Options> never failed {
    any read_delivery(_) returned trip {
      pricing.price(trip) returns priced and io.printed() == report.text(priced).bytes
    }
  }

  claim if cli.read<Options> never failed {
    (result == 2) == (read_delivery failed _)
      and (result == 1) == (pricing.price failed _)
      and (result == 3) == (io.write_stdout failed _)
      and result <= 3
  }

  options = cli.read<Options>("yacht-quote") catch e { return cli.report(e) }
  trip = read_delivery(options.file) catch e { return report_error(2, "{e}") }
  priced = pricing.price(trip) catch e { return report_error(1, "refused: {e}") }
  io.write_stdout(report.text(priced)) catch e { return report_error(3, "output was lost: {e}") }

  0
}
