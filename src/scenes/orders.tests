// What the command counts an order for, with the invoices that are against it.
import server/scenarios
import ./command { expect_json, expect_rejected }
import ./expected { Rows, accepted, exchanged_coats, refused }
import ./journal { close, coats_retired, invoice, line, order, report, season, shop, unsold }

with scenarios

test "an order counts for the greater of itself and its invoices, until the close" {
  entries = coats_retired + [
    order("P-1", [line(5, "dress", 6.00)]),
    order("P-2", [line(2, "cape", 5.00)]),
    report("R-1", [unsold(10, "coat")]),
    invoice("I-2", [line(3, "dress", 6.00)], against: "P-1"),
    order("P-1", []),
    order("P-1", [line(1, "dress", 6.00)]),
    invoice("I-3", [line(1, "dress", 6.00)], against: "P-1"),
    close("Fall"),
  ]

  coats = exchanged_coats(10, 60.00)
  expect_json(entries, [
    coats.statement(1, "report", "R-1")
      .totals(ordered: 40.00, held: 20.00, credit: 40.00)
      .posts(previous_credit: 0.00, change: 40.00, allowance_left: 6.00),
    coats.statement(2, "order", "P-1")
      .totals(ordered: 28.00, held: 32.00, credit: 28.00)
      .posts(previous_credit: 40.00, change: -12.00, allowance_left: 7.80),
    coats.statement(3, "invoice", "I-3")
      .totals(ordered: 34.00, held: 26.00, credit: 34.00)
      .posts(previous_credit: 28.00, change: 6.00, allowance_left: 8.40),
    coats.statement(4, "close", "Fall")
      .totals(ordered: 24.00, held: 36.00, credit: 24.00)
      .posts(previous_credit: 34.00, change: -10.00, allowance_left: 8.40)
      .closed(),
  ])
}

test "only new designs count, on invoices that name an order before the close" {
  entries = coats_retired + [
    order("P-1", [line(10, "dress", 6.00)]),
    report("R-1", [unsold(10, "coat")]),
    invoice(
      "I-2",
      [line(3, "cape", 9.95, percent_off: 45), line(2, "dress", 0.00), line(5, "skirt", 4.00)],
      against: "P-1",
    ),
    invoice("I-3", [line(5, "dress", 6.00)]),
    close("Fall"),
    invoice("I-4", [line(5, "dress", 6.00)], against: "P-1"),
    season("Spring", outright: ["dress"]),
    report("R-2", [unsold(12, "dress"), unsold(1, "coat")], under: "Spring"),
  ]

  fall = exchanged_coats(10, 60.00)
  spring = Rows {
    season: "Spring",
    accepted: [
      accepted("R-2", 2, "dress", "outright", "I-2", 0.00),
      accepted("R-2", 5, "dress", "outright", "I-3", 30.00),
      accepted("R-2", 5, "dress", "outright", "I-4", 30.00),
    ],
    refused: [refused("R-2", 1, "coat", "none_left")],
    value: 60.00,
    needs_order: 0.00,
  }

  expect_json(entries, [
    fall.statement(1, "report", "R-1")
      .totals(ordered: 60.00, held: 0.00, credit: 60.00)
      .posts(previous_credit: 0.00, change: 60.00, allowance_left: 6.00),
    fall.statement(2, "close", "Fall")
      .totals(ordered: 16.42, held: 43.58, credit: 16.42)
      .posts(previous_credit: 60.00, change: -43.58, allowance_left: 12.64)
      .unlinked([("I-3", 30.00)])
      .closed(),
    spring.statement(1, "report", "R-2")
      .totals(ordered: 0.00, held: 0.00, credit: 60.00)
      .posts(previous_credit: 0.00, change: 60.00, allowance_left: 15.64),
  ])
}

test "an invoice counts in its order's season alone, though its design is new in two" {
  entries = coats_retired + [
    season("Spring", new: ["dress"]),
    order("P-1", [line(5, "dress", 6.00)]),
    order("P-2", [line(5, "dress", 6.00)], under: "Spring"),
    report("R-1", [unsold(5, "coat")]),
    invoice("I-2", [line(5, "dress", 6.00)], against: "P-2"),
    close("Fall"),
    report("R-2", [unsold(5, "coat")], under: "Spring"),
    close("Spring"),
  ]

  fall = exchanged_coats(5, 30.00)
  spring = exchanged_coats(5, 30.00, "R-2", "Spring")
  expect_json(entries, [
    fall.statement(1, "report", "R-1")
      .totals(ordered: 30.00, held: 0.00, credit: 30.00)
      .posts(previous_credit: 0.00, change: 30.00, allowance_left: 6.00),
    fall.statement(2, "close", "Fall")
      .totals(ordered: 0.00, held: 30.00, credit: 0.00)
      .posts(previous_credit: 30.00, change: -30.00, allowance_left: 9.00)
      .closed(),
    spring.statement(1, "report", "R-2")
      .totals(ordered: 30.00, held: 0.00, credit: 30.00)
      .posts(previous_credit: 0.00, change: 30.00, allowance_left: 9.00),
    spring.statement(2, "close", "Spring")
      .totals(ordered: 30.00, held: 0.00, credit: 30.00)
      .posts(previous_credit: 30.00, change: 0.00, allowance_left: 9.00)
      .closed(),
  ])
}

test "an invoice can't name another shop's order" {
  entries = coats_retired + [
    shop("Needle"),
    order("P-1", [line(10, "dress", 6.00)], shop_id: "Needle"),
    invoice("I-2", [line(10, "dress", 6.00)], against: "P-1"),
  ]

  expect_rejected(entries, "line 6: the shop has no order P-1")
}

test "an invoice's repeated id is named before its unknown order" {
  entries = coats_retired + [invoice("I-1", [line(1, "dress", 6.00)], against: "P-9")]
  expect_rejected(entries, "line 4: the shop already has an invoice I-1")
}
