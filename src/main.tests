// These tests run the real main on a simulated machine.
import server/scenarios { CommandResult, run_command, start_command }
import ./statement

const journal: Str = embed "../demo/spring.jsonl"
const statements: Str = embed "../demo/spring.txt"

pub fn with_tool(scene: fn()) {
  scenarios.run(main, autostart: false, files: [("in", journal)], scene)
}

test "the demo is settled from a file or from standard input" with scenarios {
  with_tool(() => {
    expect run_command("in") == CommandResult { stdout: statements }
    expect run_command("", input: journal) == CommandResult { stdout: statements }
    expect run_command("-", input: journal.replace("\n", "\r\n \r\n"))
      == CommandResult { stdout: statements }
    expect run_command("", input: "") == CommandResult {}
  })
}

test "--json prints each statement on a line" with scenarios {
  corrected = `{"shop":"Thimble","season":"Spring 2027","number":2,"cause":{"order":"P-1"},`
  totals = `"totals":{"accepted":83.00,"needs_order":60.00,"ordered":35.00,"held":25.00,`
    + `"credit":58.00},"previous_credit":83.00,"change":-25.00,"allowance_left":3.50}`
  with_tool(() => {
    lines = run_command("--json in").stdout.lines().map(line => Text(line))
    expect lines.size == 2 and lines[1].starts_with(corrected) and lines[1].ends_with(totals)
    expect lines[1].contains(`"kind":"misprint","invoice":"I-2","copies":5,"value":15.00}`)
    expect lines[1].contains(`"design":"skirt","copies":2,"reason":"over_allowance"}`)
  })
}

// Each of these is one change to the demo.
table Mistake | right: Str         | wrong: Str      | message: Str {
  no_copies   | `"copies":13`      | `"copies":0`    | `line 7: "lines[0].copies": must be at least 1`
  negative    | "12.00"            | "-12.00"        | `line 2: "lines[0].price": can't be negative`
  over_100    | ":50"              | ":101"          | `line 2: "lines[0].discount_percent": must be from 0 to 100`
  repeated    | "I-2"              | "I-1"           | "line 3: the shop already has an invoice I-1"
  misspelled  | "discount_percent" | "discount"      | `line 2: "lines[0]": the name at column 99 isn't allowed here. Did you mean discount_percent?`
  no_shop     | `"id":"Thimble"`   | `"id":"Bobbin"` | "line 2: shop Thimble has no account"
}

test "a bad entry is reported with its line" with scenarios {
  mistake = each(Mistake.all)
  with_tool(() => {
    expect run_command("", input: journal.replace(mistake.right, mistake.wrong))
      == CommandResult { exit_code: 1, stderr: "pattern-credits: {mistake.message}\n" }
  })
}

// Each of these is added to the end of the demo, after a second season.
table Addition | entry: Str                                   | message: Str {
  season       | `{"type":"season","id":"Fall"}`              | "season Fall has already been announced"
  retired      | `{"type":"season","id":"W","new":["coat"]}`  | "design coat was retired in an earlier season"
  misprint     | `{"type":"season","id":"W","new":["apron"]}` | "design apron was withdrawn for a printing error"
  both         | `{"type":"season","id":"W","new":["apron","coat"]}` | "design coat was retired in an earlier season"
  two_lists    | `{"type":"season","id":"W","new":["A"],"outright":["A"]}` | "design A is in more than one of the season's lists"
  no_season    | `{"type":"report","id":"R-2","shop":"Thimble","season":"W","lines":[]}` | "season W hasn't been announced"
  report       | `{"type":"report","id":"R-1","shop":"Thimble","season":"Fall","lines":[]}` | "the shop has already sent report R-1"
  moved        | `{"type":"order","id":"P-1","shop":"Thimble","season":"Fall","lines":[]}` | "order P-1 belongs to another season"
}

test "a rejected entry is explained, and blank lines count toward its line number" with scenarios {
  added = each(Addition.all)
  input = journal + `{"type":"season","id":"Fall"}` + "\n\n" + added.entry
  with_tool(() => {
    expect run_command("", input: input)
      == CommandResult { exit_code: 1, stderr: "pattern-credits: line 11: {added.message}\n" }
  })
}

test "an amount that's too large is explained" with scenarios {
  message = "line 2: the amounts or the numbers of copies are too large to add up"
  with_tool(() => {
    expect run_command("", input: journal.replace("12.00", "92233720368547758.07"))
      == CommandResult { exit_code: 1, stderr: "pattern-credits: {message}\n" }
  })
}

test "an unknown option settles nothing" with scenarios {
  stderr = "pattern-credits: unknown option --jsno. Did you mean --json? (see --help)\n"
  with_tool(() => {
    expect run_command("--jsno in") == CommandResult { exit_code: 2, stderr }
  })
}

test "a misspelled discount or a fraction of a cent isn't passed over" with scenarios {
  input = each(journal.replace("discount_percent", "discount"), journal.replace("12.00", "12.005"))
  with_tool(() => { expect run_command("", input: input).exit_code == 1 })
}

test "no statement is printed if a later line is bad" with scenarios {
  stderr = "pattern-credits: line 8: must be JSON, but ends too soon\n"
  with_tool(() => {
    expect run_command("", input: journal.trim_suffix("}\n"))
      == CommandResult { exit_code: 1, stderr }
  })
}

test "a damaged journal is either settled or rejected" (position: u16, new_byte: u8) {
  var damaged = copy journal.bytes, books = Ledger()
  damaged[Int(position) % journal.size] = new_byte
  for line in damaged.split('\n') {
    entry = json.decode_strict<Entry>(line) catch _ { continue }
    issued = books.record(entry) catch _ { continue }
    expect issued.all(statement => printout.text(statement).contains("Credit for the season"))
  }
}

test "a missing file and lost output have their own exit codes" with scenarios {
  with_tool(() => {
    expect run_command("x")
      == CommandResult { exit_code: 2, stderr: "pattern-credits: \"x\": no such file or folder\n" }
    process = start_command("in")
    process.close_output()
    expect process.wait_for_exit(1m) == 3
  })
}

test "an invoice that's pasted again with a no-break space isn't credited twice" with scenarios {
  input = journal + journal.lines()[1].replace("I-1", "I-1\u{a0}")
  message = `line 9: "id": can't be empty, or begin or end with a space`
  with_tool(() => {
    expect run_command("", input: input)
      == CommandResult { exit_code: 1, stderr: "pattern-credits: {message}\n" }
  })
}

test "a misprint can't be announced as new, to release credit and then come back" with scenarios {
  lines: List<Text> = [
    `{"type":"shop","id":"Thimble","allowance_percent":10}`,
    `{"type":"invoice","id":"I-1","shop":"Thimble","lines":[{"design":"coat","copies":10,"price":6}]}`,
    `{"type":"withdrawal","design":"apron"}`,
    `{"type":"season","id":"Fall","new":["dress","apron"],"exchange":["coat"]}`,
    `{"type":"order","id":"P-1","shop":"Thimble","season":"Fall","lines":[{"design":"apron","copies":10,"price":6}]}`,
    `{"type":"invoice","id":"I-2","shop":"Thimble","lines":[{"design":"apron","copies":10,"price":6}]}`,
    `{"type":"report","id":"R-1","shop":"Thimble","season":"Fall","lines":[{"design":"coat","copies":10},{"design":"apron","copies":10}]}`,
  ]

  stderr = "pattern-credits: line 4: design apron was withdrawn for a printing error\n"
  with_tool(() => {
    expect run_command("--json", input: lines.join("\n")) == CommandResult { exit_code: 1, stderr }
  })
}

test "a misprint can be retired, and one that was already new still counts" with scenarios {
  lines: List<Text> = [
    `{"type":"shop","id":"Thimble","allowance_percent":10}`,
    `{"type":"invoice","id":"I-1","shop":"Thimble","lines":[{"design":"coat","copies":10,"price":6},{"design":"apron","copies":5,"price":3}]}`,
    `{"type":"withdrawal","design":"apron"}`,
    `{"type":"season","id":"Fall","new":["apron 2"],"exchange":["coat","apron"]}`,
    `{"type":"order","id":"P-1","shop":"Thimble","season":"Fall","lines":[{"design":"apron 2","copies":10,"price":4}]}`,
    `{"type":"withdrawal","design":"apron 2"}`,
    `{"type":"order","id":"P-2","shop":"Thimble","season":"Fall","lines":[{"design":"apron 2","copies":1,"price":4}]}`,
    `{"type":"report","id":"R-1","shop":"Thimble","season":"Fall","lines":[{"design":"coat","copies":10},{"design":"apron","copies":5}]}`,
  ]

  stdout = `{"shop":"Thimble","season":"Fall","number":1,"cause":{"report":"R-1"},"accepted":[`
    + `{"season":"Fall","report":"R-1","design":"coat","kind":"exchange","invoice":"I-1","copies":10,"value":60.00},`
    + `{"season":"Fall","report":"R-1","design":"apron","kind":"misprint","invoice":"I-1","copies":5,"value":15.00}],`
    + `"refused":[],"totals":{"accepted":75.00,"needs_order":60.00,"ordered":44.00,"held":16.00,"credit":59.00},`
    + `"previous_credit":0.00,"change":59.00,"allowance_left":7.50}`
    + "\n"
  with_tool(() => {
    expect run_command("--json", input: lines.join("\n")) == CommandResult { stdout }
  })
}

test "an invoice that's pasted again with a direction mark isn't credited twice" with scenarios {
  invoice = `{"type":"invoice","id":"I-1","shop":"Thimble","lines":[{"design":"coat","copies":10,"price":7}]}`
  lines: List<Text> = [
    `{"type":"shop","id":"Thimble","allowance_percent":10}`,
    invoice,
    invoice.replace("I-1", each(`\u200eI-1`, "\u{200e}I-1")),
    `{"type":"season","id":"Fall","outright":["coat"]}`,
    `{"type":"report","id":"R-1","shop":"Thimble","season":"Fall","lines":[{"design":"coat","copies":20}]}`,
  ]

  stderr = "pattern-credits: line 3: \"id\": can't hold an invisible formatting character\n"
  with_tool(() => {
    expect run_command("", input: lines.join("\n")) == CommandResult { exit_code: 1, stderr }
  })
}

test "a withdrawal with a soft hyphen doesn't miss its design" with scenarios {
  input = journal.replace(`"withdrawal","design":"apron"`, `"withdrawal","design":"ap\u00adron"`)
  stderr = "pattern-credits: line 5: \"design\": can't hold an invisible formatting character\n"
  with_tool(() => {
    expect run_command("", input: input) == CommandResult { exit_code: 1, stderr }
  })
}

// The last mark also puts a space at one end of the name, and the message still says "invisible".
test "a formatting character is named as invisible, in every field that's text" with scenarios {
  mark = each("\u{200e}", "\u{200b}", "\u{e0041}", " \u{ad}")
  added: List<Text> = [
    `{"type":"season","id":"Fall","outright":["skirt"]}`,
    `{"type":"invoice","id":"I-3","shop":"Thimble","order":"P-1","lines":[]}`,
    `{"type":"link","shop":"Thimble","invoice":"I-2","order":"P-1"}`,
    `{"type":"close","season":"Fall"}`,
  ]

  input = journal + added.join("\n")
  parts = input.split('"').map(part => Text(part))
  with_tool(() => {
    for at in 3..parts.size by 2 {
      if parts[at + 1].starts_with(":") or parts[at - 2] == "type" { continue }
      var marked = copy parts
      marked[at].insert(0, mark)
      outcome = run_command("", input: marked.join("\""))
      expect outcome.exit_code == 1 and outcome.stdout == ""
      expect outcome.stderr.ends_with(": can't hold an invisible formatting character\n")
    }
  })
}

test "ids that differ in case are two ids, and a name can have accents" with scenarios {
  lines: List<Text> = [
    `{"type":"shop","id":"Thimble","allowance_percent":10}`,
    `{"type":"invoice","id":"I-1","shop":"Thimble","lines":[{"design":"robe d'\u00e9t\u00e9","copies":2,"price":7}]}`,
    `{"type":"invoice","id":"i-1","shop":"Thimble","lines":[{"design":"robe d'\u00e9t\u00e9","copies":2,"price":5}]}`,
    `{"type":"season","id":"Fall","outright":["robe d'été"]}`,
    `{"type":"report","id":"R-1","shop":"Thimble","season":"Fall","lines":[{"design":"robe d'été","copies":5}]}`,
  ]

  stdout = `{"shop":"Thimble","season":"Fall","number":1,"cause":{"report":"R-1"},"accepted":[`
    + `{"season":"Fall","report":"R-1","design":"robe d'été","kind":"outright","invoice":"I-1","copies":2,"value":14.00},`
    + `{"season":"Fall","report":"R-1","design":"robe d'été","kind":"outright","invoice":"i-1","copies":2,"value":10.00}],`
    + `"refused":[{"report":"R-1","design":"robe d'été","copies":1,"reason":"none_left"}],`
    + `"totals":{"accepted":24.00,"needs_order":0.00,"ordered":0.00,"held":0.00,"credit":24.00},`
    + `"previous_credit":0.00,"change":24.00,"allowance_left":2.40}`
    + "\n"
  with_tool(() => {
    expect run_command("--json", input: lines.join("\n")) == CommandResult { stdout }
  })
}

// Thimble has bought ten coats, and the fall has retired them for exchange.
const coats_retired: List<Text> = [
  `{"type":"shop","id":"Thimble","allowance_percent":10}`,
  `{"type":"invoice","id":"I-1","shop":"Thimble","lines":[{"design":"coat","copies":10,"price":6}]}`,
  `{"type":"season","id":"Fall","new":["dress","cape"],"exchange":["coat"]}`,
]

fn expect_json(lines: [Text], issued: [Text]) {
  stdout = issued.join("\n") + "\n"
  with_tool(() => {
    expect run_command("--json", input: lines.join("\n")) == CommandResult { stdout }
  })
}

// The demo, with its order revised often enough that the output can't be written in one piece.
fn long_journal() -> Text {
  revision = journal.lines()[7]
  journal + List.filled_by(300, n => revision.replace(":5,", ":{n + 1},") + "\n").join("")
}

test "a long output has each statement once, and the same gap between any two" with scenarios {
  input = long_journal()
  issued = statements_of(input.lines().map(line => Text(line)))
  expect issued.size == 302
  with_tool(() => {
    expect run_command("", input: input)
      == CommandResult { stdout: issued.map(sent => printout.text(sent)).join("\n\n") }
    expect run_command("--json", input: input)
      == CommandResult { stdout: issued.map(sent => "{json.encode(sent)}\n").join("") }
  })
}

test "a bad last line prints nothing, however much came before it" with scenarios {
  (last, message) = each(
    (`{"type":"close"`, "must be JSON, but ends too soon"),
    (`{"type":"close","season":"W"}`, "season W hasn't been announced"),
  )

  with_tool(() => {
    expect run_command(each("", "--json"), input: long_journal() + last)
      == CommandResult { exit_code: 1, stderr: "pattern-credits: line 309: {message}\n" }
  })
}

test "a long output that's lost has its exit code too" with scenarios {
  scenarios.run(main, autostart: false, files: [("in", long_journal())], () => {
    process = start_command(each("in", "--json in"))
    process.close_output()
    expect process.wait_for_exit(1m) == 3
  })
}

test "a report adds to the earlier ones, and stays in the season that it names" with scenarios {
  lines = coats_retired + [
    `{"type":"season","id":"Winter"}`,
    `{"type":"order","id":"P-1","shop":"Thimble","season":"Fall","lines":[{"design":"dress","copies":10,"price":6}]}`,
    `{"type":"report","id":"R-1","shop":"Thimble","season":"Fall","lines":[{"design":"coat","copies":4}]}`,
    `{"type":"report","id":"R-2","shop":"Thimble","season":"Fall","lines":[{"design":"coat","copies":4}]}`,
    `{"type":"report","id":"R-3","shop":"Thimble","season":"Winter","lines":[{"design":"coat","copies":2}]}`,
    `{"type":"report","id":"R-4","shop":"Thimble","season":"Fall","lines":[{"design":"coat","copies":2}]}`,
  ]

  expect_json(lines, [
    `{"shop":"Thimble","season":"Fall","number":1,"cause":{"report":"R-1"},"accepted":[`
      + `{"season":"Fall","report":"R-1","design":"coat","kind":"exchange","invoice":"I-1","copies":4,"value":24.00}],`
      + `"refused":[],"totals":{"accepted":24.00,"needs_order":24.00,"ordered":60.00,"held":0.00,"credit":24.00},`
      + `"previous_credit":0.00,"change":24.00,"allowance_left":6.00}`,
    `{"shop":"Thimble","season":"Fall","number":2,"cause":{"report":"R-2"},"accepted":[`
      + `{"season":"Fall","report":"R-1","design":"coat","kind":"exchange","invoice":"I-1","copies":4,"value":24.00},`
      + `{"season":"Fall","report":"R-2","design":"coat","kind":"exchange","invoice":"I-1","copies":4,"value":24.00}],`
      + `"refused":[],"totals":{"accepted":48.00,"needs_order":48.00,"ordered":60.00,"held":0.00,"credit":48.00},`
      + `"previous_credit":24.00,"change":24.00,"allowance_left":6.00}`,
    `{"shop":"Thimble","season":"Winter","number":1,"cause":{"report":"R-3"},"accepted":[`
      + `{"season":"Winter","report":"R-3","design":"coat","kind":"exchange","invoice":"I-1","copies":2,"value":12.00}],`
      + `"refused":[],"totals":{"accepted":12.00,"needs_order":12.00,"ordered":0.00,"held":12.00,"credit":0.00},`
      + `"previous_credit":0.00,"change":0.00,"allowance_left":6.00}`,
    `{"shop":"Thimble","season":"Fall","number":3,"cause":{"report":"R-4"},"accepted":[`
      + `{"season":"Fall","report":"R-1","design":"coat","kind":"exchange","invoice":"I-1","copies":4,"value":24.00},`
      + `{"season":"Fall","report":"R-2","design":"coat","kind":"exchange","invoice":"I-1","copies":4,"value":24.00}],`
      + `"refused":[{"report":"R-4","design":"coat","copies":2,"reason":"none_left"}],"totals":{"accepted":48.00,"needs_order":48.00,"ordered":60.00,"held":0.00,"credit":48.00},`
      + `"previous_credit":48.00,"change":0.00,"allowance_left":6.00}`,
  ])
}

fn statements_of(lines: [Text]) -> List<statement.Statement> {
  var books = Ledger(), issued = List<statement.Statement>()
  for line in lines { issued.append(books.record(json.decode_strict<Entry>(line))) }
  issued
}

test "an edit reuses a statement's number, and the latest credit says what's still to post" {
  before = coats_retired + [
    `{"type":"order","id":"P-1","shop":"Thimble","season":"Fall","lines":[{"design":"dress","copies":10,"price":6}]}`,
    `{"type":"report","id":"R-1","shop":"Thimble","season":"Fall","lines":[{"design":"coat","copies":10}]}`,
    `{"type":"invoice","id":"I-2","shop":"Thimble","lines":[{"design":"dress","copies":8,"price":6}]}`,
  ]

  link: Text = `{"type":"link","shop":"Thimble","invoice":"I-2","order":"P-1"}`
  close: Text = `{"type":"close","season":"Fall"}`
  posted = statements_of(before + [close])
  edited = statements_of(before + [link, close])
  expect posted.map(sent => (sent.number, sent.change)) == [(1, 60.00), (2, -60.00)]
  expect edited.map(sent => (sent.number, sent.change)) == [(1, 60.00), (2, -12.00)]
  expect edited[1].totals.credit - posted.sum(sent => sent.change) == 48.00
}
