// Which names and ids the command allows, and which it takes to be the same.
import server/scenarios
import ../main { with_tool }
import ./command { expect_json, expect_rejected }
import ./expected { Rows, accepted, refused }
import ./journal {
  close, invoice, line, link, report, season, shop, spring_demo, spring_demo_with, unsold,
  withdrawal,
}

with scenarios

test "ids that differ in case are two ids, and a name can have accents" {
  entries = [
    shop(),
    invoice("I-1", [line(2, `robe d'\u00e9t\u00e9`, 7.00)]),
    invoice("i-1", [line(2, `robe d'\u00e9t\u00e9`, 5.00)]),
    season("Fall", outright: ["robe d'été"]),
    report("R-1", [unsold(5, "robe d'été")]),
  ]

  rows = Rows {
    accepted: [
      accepted("R-1", 2, "robe d'été", "outright", "I-1", 14.00),
      accepted("R-1", 2, "robe d'été", "outright", "i-1", 10.00),
    ],
    refused: [refused("R-1", 1, "robe d'été", "none_left")],
    value: 24.00,
    needs_order: 0.00,
  }

  expect_json(entries, [
    rows.statement(1, "report", "R-1")
      .totals(ordered: 0.00, held: 0.00, credit: 24.00)
      .posts(previous_credit: 0.00, change: 24.00, allowance_left: 2.40),
  ])
}

test "an invoice that's pasted again with a no-break space isn't credited twice" {
  entries = spring_demo + [spring_demo[1].replace("I-1", "I-1\u{a0}")]
  expect_rejected(entries, `line 9: "id": can't be empty, or begin or end with a space`)
}

test "an invoice that's pasted again with a direction mark isn't credited twice" {
  coats = invoice("I-1", [line(10, "coat", 7.00)])
  entries = [
    shop(),
    coats,
    coats.replace("I-1", each(`\u200eI-1`, "\u{200e}I-1")),
    season("Fall", outright: ["coat"]),
    report("R-1", [unsold(20, "coat")]),
  ]

  expect_rejected(entries, `line 3: "id": can't hold an invisible formatting character`)
}

test "a withdrawal with a soft hyphen doesn't miss its design" {
  entries = spring_demo_with(withdrawal("apron"), withdrawal(`ap\u00adron`))
  expect_rejected(entries, `line 5: "design": can't hold an invisible formatting character`)
}

// The last mark also puts a space at one end of the name, and the message still says "invisible".
test "a formatting character is named as invisible, in every field that's text" {
  mark = each("\u{200e}", "\u{200b}", "\u{e0041}", " \u{ad}")
  entries = spring_demo + [
    season("Fall", outright: ["skirt"]),
    invoice("I-3", [], against: "P-1"),
    link("I-2", "P-1"),
    close("Fall"),
  ]

  // Every other part is inside quotes, and is either a field's name or its value.
  parts = entries.join("\n").split('"').map(part => Text(part))
  with_tool(() => {
    for at in 3..parts.size by 2 {
      if parts[at + 1].starts_with(":") or parts[at - 2] == "type" { continue }
      var marked = copy parts
      marked[at].insert(0, mark)
      outcome = scenarios.run_command("", input: marked.join("\""))
      expect outcome.exit_code == 1 and outcome.stdout == ""
      expect outcome.stderr.ends_with(": can't hold an invisible formatting character\n")
    }
  })
}
