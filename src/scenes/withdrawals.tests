// What the command does with a design that's withdrawn for a printing error.
import server/scenarios
import ./command { expect_json }
import ./expected { Rows, accepted }
import ./journal { invoice, line, report, season, shop, unsold, withdrawal }

with scenarios

test "a withdrawal corrects seasons in the order of their first reports, and only once" {
  entries = [
    shop(),
    invoice("I-1", [line(10, "apron", 3.00), line(20, "skirt", 4.00)]),
    season("Spring"),
    season("Fall"),
    report("R-1", [unsold(1, "apron")]),
    report("R-2", [unsold(1, "apron"), unsold(1, "skirt")], under: "Spring"),
    withdrawal("apron"),
    withdrawal("apron"),
  ]

  skirt = accepted("R-2", 1, "skirt", "slow_seller", "I-1", 4.00)
  fall = Rows {
    accepted: [accepted("R-1", 1, "apron", "slow_seller", "I-1", 3.00)],
    value: 3.00,
    needs_order: 0.00,
  }

  spring = Rows {
    season: "Spring",
    accepted: [accepted("R-2", 1, "apron", "slow_seller", "I-1", 3.00), skirt],
    value: 7.00,
    needs_order: 0.00,
  }

  fall_after = Rows { ..fall, accepted: [accepted("R-1", 1, "apron", "misprint", "I-1", 3.00)] }
  spring_after = Rows {
    ..spring,
    accepted: [accepted("R-2", 1, "apron", "misprint", "I-1", 3.00), skirt],
  }

  expect_json(entries, [
    fall.statement(1, "report", "R-1")
      .totals(ordered: 0.00, held: 0.00, credit: 3.00)
      .posts(previous_credit: 0.00, change: 3.00, allowance_left: 8.00),
    spring.statement(1, "report", "R-2")
      .totals(ordered: 0.00, held: 0.00, credit: 7.00)
      .posts(previous_credit: 0.00, change: 7.00, allowance_left: 1.00),
    fall_after.statement(2, "withdrawal", "apron")
      .totals(ordered: 0.00, held: 0.00, credit: 3.00)
      .posts(previous_credit: 3.00, change: 0.00, allowance_left: 7.00),
    spring_after.statement(2, "withdrawal", "apron")
      .totals(ordered: 0.00, held: 0.00, credit: 7.00)
      .posts(previous_credit: 7.00, change: 0.00, allowance_left: 7.00),
  ])
}
