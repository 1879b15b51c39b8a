// How the command reads, prints and exits. These tests run the real main on a simulated machine, as
// do those in scenes/, which cover each kind of entry.
import server/scenarios { CommandResult, run_command, start_command }
import ./scenes/command { expect_rejected }
import ./scenes/journal { spring_file }
import ./statement { Statement }

with scenarios

const spring_statements: Str = embed "../demo/spring.txt"

// Sets up a machine with the demo in a file named "in", where the scene can run the command.
pub fn with_tool(scene: fn()) {
  scenarios.run(main, autostart: false, files: [("in", spring_file)], scene)
}

// The demo, with its order revised often enough that the output can't be written in one piece.
fn long_journal() -> Text {
  revision = spring_file.lines()[7]
  spring_file + List.filled_by(300, n => revision.replace(":5,", ":{n + 1},") + "\n").join("")
}

pub fn statements_of(lines: [Text]) -> List<Statement> {
  var ledger = Ledger(), issued = List<Statement>()
  for line in lines {
    issued.append(ledger.record(json.decode_strict<Entry>(line)))
  }

  issued
}

// Reading.

test "the demo is settled from a file or from standard input" {
  with_tool(() => {
    expect run_command("in") == CommandResult { stdout: spring_statements }
    expect run_command("", input: spring_file) == CommandResult { stdout: spring_statements }
    expect run_command("-", input: spring_file.replace("\n", "\r\n \r\n"))
      == CommandResult { stdout: spring_statements }
    expect run_command("", input: "") == CommandResult {}
  })
}

test "a damaged journal is either settled or rejected" (position: u16, new_byte: u8) {
  var damaged = copy spring_file.bytes, ledger = Ledger()
  damaged[Int(position) % spring_file.size] = new_byte
  for line in damaged.split('\n') {
    entry = json.decode_strict<Entry>(line) catch _ { continue }
    issued = ledger.record(entry) catch _ { continue }
    expect issued.all(sent => printout.text(sent).contains("Credit for the season"))
  }
}

// Printing.

test "--json prints each statement on a line" {
  corrected = `{"shop":"Thimble","season":"Spring 2027","number":2,"cause":{"order":"P-1"},`
  totals = `"totals":{"accepted":83.00,"needs_order":60.00,"ordered":35.00,"held":25.00,`
    + `"credit":58.00},"previous_credit":83.00,"change":-25.00,"allowance_left":3.50}`
  with_tool(() => {
    lines = run_command("--json in").stdout.lines().map(line => Text(line))
    expect lines.size == 2 and lines[1].starts_with(corrected) and lines[1].ends_with(totals)
    expect lines[1].contains(`"kind":"misprint","invoice":"I-2","copies":5,"value":15.00}`)
    expect lines[1].contains(`"design":"skirt","copies":2,"reason":"over_allowance"}`)
  })
}

test "a long output has each statement once, and the same gap between any two" {
  input = long_journal()
  issued = statements_of(input.lines().map(line => Text(line)))
  expect issued.size == 302
  with_tool(() => {
    expect run_command("", input: input)
      == CommandResult { stdout: issued.map(sent => printout.text(sent)).join("\n\n") }
    expect run_command("--json", input: input)
      == CommandResult { stdout: issued.map(sent => "{json.encode(sent)}\n").join("") }
  })
}

test "no statement is printed if a later line is bad" {
  expect_rejected([spring_file.trim_suffix("}\n")], "line 8: must be JSON, but ends too soon")
}

test "a bad last line prints nothing, however much came before it" {
  (last, message) = each(
    (`{"type":"close"`, "must be JSON, but ends too soon"),
    (`{"type":"close","season":"W"}`, "season W hasn't been announced"),
  )

  expect_rejected([long_journal() + last], "line 309: {message}")
}

// Exit codes, other than a bad entry's.

test "an unknown option settles nothing" {
  stderr = "pattern-credits: unknown option --jsno. Did you mean --json? (see --help)\n"
  with_tool(() => {
    expect run_command("--jsno in") == CommandResult { exit_code: 2, stderr }
  })
}

test "a missing file and lost output have their own exit codes" {
  with_tool(() => {
    expect run_command("x")
      == CommandResult { exit_code: 2, stderr: "pattern-credits: \"x\": no such file or folder\n" }
    process = start_command("in")
    process.close_output()
    expect process.wait_for_exit(1m) == 3
  })
}

test "a long output that's lost has its exit code too" {
  scenarios.run(main, autostart: false, files: [("in", long_journal())], () => {
    process = start_command(each("in", "--json in"))
    process.close_output()
    expect process.wait_for_exit(1m) == 3
  })
}
