// pattern-credits [--json] [JOURNAL]
//
// Records a journal's entries in a new ledger, and prints the statements that they give rise to.

must only panic explicitly

import cli
import io
import json
import system
import ./entries { Entry }
import ./ledger { Ledger }
import ./printout

// Settles a journal of pattern invoices, returns and orders, which has one JSON entry on each line.
data Options {
  journal: cli.FileOrDash?,  // standard input is read if there's none
  as_json: Bool,             // print each statement as one line of JSON
}

Options is cli.Cli {
  journal as "JOURNAL"
  as_json as "--json"
}

type BadEntry { line_number: Int, reason: Text }

// Nothing is printed until the whole journal has been checked, since an entry after a bad one might
// have corrected a statement.
claim before io.write_stdout(_) { read_journal returned _ }
claim never uses Stdout except [io.write_stdout, cli.read, cli.report]

// Output is gathered into writes of about this size.
const write_bytes = 65_536

// Returns the entries, once a ledger has accepted them all. Their statements aren't kept, since
// those can be far larger than the journal.
fn read_journal(options: Options) -> List<Entry> {
  claim if succeeds {
    json.decode_strict<Entry> never failed and Ledger.record never failed
  }

  var ledger = Ledger(), journal = List<Entry>(), line_number = 0
  io.reader_or_stdin(options.journal?.path()).each_line(line => {
    line_number += 1
    if line.trim().is_empty() { return }

    // A misspelled field is an error, since skipping a discount would overpay the shop.
    entry = json.decode_strict<Entry>(line) catch e {
      // The reader is given one line at a time, so it calls each of them line 1.
      fail BadEntry { line_number, reason: "{e}".replace("line 1: ", "") }
    }

    _ = ledger.record(entry) catch e { fail BadEntry { line_number, reason: "{e}" } }
    journal.push(entry)
  })

  journal
}

// Records the entries again in a new ledger, and prints the statements as they're issued.
fn print_statements(take journal: List<Entry>, as_json: Bool) {
  var ledger = Ledger(), output = "", is_first = true
  for entry in take journal {
    statements = ledger.record(entry) catch _ { panic("a ledger has accepted these same entries") }
    for issued in statements {
      if as_json {
        output.add("{json.encode(issued)}\n")
      } else {
        if not is_first { output.add("\n\n") }
        output.add(printout.text(issued))
      }

      is_first = false
      if output.size >= write_bytes {
        io.write_stdout(output)
        output.clear()
      }
    }
  }

  io.write_stdout(output)
}

fn report_error(exit_code: u8, message: Str) -> u8 {
  io.report(exit_code, "pattern-credits: {system.unquoted_line(message)}")
}

fn main() -> u8 {
  options = cli.read<Options>("pattern-credits") catch e { return cli.report(e) }
  journal = read_journal(options) catch e {
    return match e {
      BadEntry(bad) => report_error(1, "line {bad.line_number}: {bad.reason}")
      io.Error(reason) => report_error(2, "{reason}")
    }
  }

  print_statements(journal, options.as_json) catch e {
    return report_error(3, "the output is incomplete: {e}")
  }

  0
}
