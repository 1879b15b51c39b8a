// What the command does with a design that's withdrawn for a printing error.
import server/scenarios
import ./command { expect_json, expect_rejected }
import ./expected { Rows, accepted }
import ./journal { invoice, line, order, report, season, shop, unsold, withdrawal }

with scenarios

test "a withdrawal corrects seasons in the order of their first reports, and only once" {
  entries = [
    shop(),
    invoice("I-1", [line(10, "apron", 3.00), line(20, "skirt", 4.00)]),
    season("Spring"),
    season("Fall"),
    report("R-1", [unsold(1, "apron")]),
    report("R-2", [unsold(1, "apron"), unsold(1, "skirt")], under: "Spring"),
    withdrawal("apron"),
    withdrawal("apron"),
  ]

  skirt = accepted("R-2", 1, "skirt", "slow_seller", "I-1", 4.00)
  fall = Rows {
    accepted: [accepted("R-1", 1, "apron", "slow_seller", "I-1", 3.00)],
    value: 3.00,
    needs_order: 0.00,
  }

  spring = Rows {
    season: "Spring",
    accepted: [accepted("R-2", 1, "apron", "slow_seller", "I-1", 3.00), skirt],
    value: 7.00,
    needs_order: 0.00,
  }

  fall_after = Rows { ..fall, accepted: [accepted("R-1", 1, "apron", "misprint", "I-1", 3.00)] }
  spring_after = Rows {
    ..spring,
    accepted: [accepted("R-2", 1, "apron", "misprint", "I-1", 3.00), skirt],
  }

  expect_json(entries, [
    fall.statement(1, "report", "R-1")
      .totals(ordered: 0.00, held: 0.00, credit: 3.00)
      .posts(previous_credit: 0.00, change: 3.00, allowance_left: 8.00),
    spring.statement(1, "report", "R-2")
      .totals(ordered: 0.00, held: 0.00, credit: 7.00)
      .posts(previous_credit: 0.00, change: 7.00, allowance_left: 1.00),
    fall_after.statement(2, "withdrawal", "apron")
      .totals(ordered: 0.00, held: 0.00, credit: 3.00)
      .posts(previous_credit: 3.00, change: 0.00, allowance_left: 7.00),
    spring_after.statement(2, "withdrawal", "apron")
      .totals(ordered: 0.00, held: 0.00, credit: 7.00)
      .posts(previous_credit: 7.00, change: 0.00, allowance_left: 7.00),
  ])
}

test "a misprint can't be announced as new, to release credit and then come back" {
  entries = [
    shop(),
    invoice("I-1", [line(10, "coat", 6.00)]),
    withdrawal("apron"),
    season("Fall", new: ["dress", "apron"], exchange: ["coat"]),
    order("P-1", [line(10, "apron", 6.00)]),
    invoice("I-2", [line(10, "apron", 6.00)]),
    report("R-1", [unsold(10, "coat"), unsold(10, "apron")]),
  ]

  expect_rejected(entries, "line 4: design apron was withdrawn for a printing error")
}

test "a misprint can be retired, and one that was already new still counts" {
  entries = [
    shop(),
    invoice("I-1", [line(10, "coat", 6.00), line(5, "apron", 3.00)]),
    withdrawal("apron"),
    season("Fall", new: ["apron 2"], exchange: ["coat", "apron"]),
    order("P-1", [line(10, "apron 2", 4.00)]),
    withdrawal("apron 2"),
    order("P-2", [line(1, "apron 2", 4.00)]),
    report("R-1", [unsold(10, "coat"), unsold(5, "apron")]),
  ]

  rows = Rows {
    accepted: [
      accepted("R-1", 10, "coat", "exchange", "I-1", 60.00),
      accepted("R-1", 5, "apron", "misprint", "I-1", 15.00),
    ],
    value: 75.00,
    needs_order: 60.00,
  }

  expect_json(entries, [
    rows.statement(1, "report", "R-1")
      .totals(ordered: 44.00, held: 16.00, credit: 59.00)
      .posts(previous_credit: 0.00, change: 59.00, allowance_left: 7.50),
  ])
}
