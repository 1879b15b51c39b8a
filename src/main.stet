// pattern-credits [--json] [JOURNAL]
//
// Records a journal's entries in a new ledger, and prints the statements that they give rise to.

must only panic explicitly

import cli
import io
import json
import system
import ./entries { Entry }
import ./ledger { Ledger }
import ./printout

// Settles a journal of pattern invoices, returns and orders, which has one JSON entry on each line.
data Options {
  journal: cli.FileOrDash?,  // standard input is read if there's none
  as_json: Bool,             // print each statement as one line of JSON
}

Options is cli.Cli {
  journal as "JOURNAL"
  as_json as "--json"
}

type BadEntry { line_number: Int, reason: Text }

// The output is kept until the whole journal has been read, since an entry after a bad one might
// have corrected a statement.
fn settle(options: Options) -> Text {
  var books = Ledger(), output = "", line_number = 0
  io.reader_or_stdin(options.journal?.path()).each_line(line => {
    line_number += 1
    if line.trim().is_empty() { return }

    // A misspelled field is an error, since skipping a discount would overpay the shop.
    entry = json.decode_strict<Entry>(line) catch e {
      // The reader is given one line at a time, so it calls each of them line 1.
      fail BadEntry { line_number, reason: "{e}".replace("line 1: ", "") }
    }

    statements = books.record(entry) catch e { fail BadEntry { line_number, reason: "{e}" } }
    for issued in statements {
      if options.as_json {
        output.add("{json.encode(issued)}\n")
      } else {
        if not output.is_empty() { output.add("\n\n") }
        output.add(printout.text(issued))
      }
    }
  })

  output
}

fn report_error(exit_code: u8, message: Str) -> u8 {
  io.report(exit_code, "pattern-credits: {system.unquoted_line(message)}")
}

fn main() -> u8 {
  options = cli.read<Options>("pattern-credits") catch e { return cli.report(e) }
  output = settle(options) catch e {
    return match e {
      BadEntry(bad) => report_error(1, "line {bad.line_number}: {bad.reason}")
      io.Error(reason) => report_error(2, "{reason}")
    }
  }

  io.write_stdout(output) catch e { return report_error(3, "the output is incomplete: {e}") }
  0
}
