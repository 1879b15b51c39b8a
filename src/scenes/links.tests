// How the command moves an invoice to an order, before and after a close.
import server/scenarios
import ./command { expect_json, expect_rejected }
import ./expected { Expected, Rows, accepted, exchanged_coats, refused }
import ./journal { close, coats_retired, invoice, line, link, order, report, season, shop, unsold }

with scenarios

test "a link counts new designs at net prices, once, even for a later, canceled order" {
  entries = coats_retired + [
    invoice("I-2", [
      line(3, "cape", 9.95, percent_off: 45),
      line(2, "dress", 0.00),
      line(5, "skirt", 4.00),
    ]),
    order("P-1", []),
    report("R-1", [unsold(10, "coat")]),
    link("I-2", "P-1"),
    link("I-2", "P-1"),
    invoice("I-3", [line(1, "dress", 6.00)], against: "P-1"),
  ]

  coats = exchanged_coats(10, 60.00)
  expect_json(entries, [
    coats.statement(1, "report", "R-1")
      .totals(ordered: 0.00, held: 60.00, credit: 0.00)
      .posts(previous_credit: 0.00, change: 0.00, allowance_left: 9.64),
    coats.statement(2, "invoice", "I-2")
      .totals(ordered: 16.42, held: 43.58, credit: 16.42)
      .posts(previous_credit: 0.00, change: 16.42, allowance_left: 9.64),
    coats.statement(3, "invoice", "I-3")
      .totals(ordered: 22.42, held: 37.58, credit: 22.42)
      .posts(previous_credit: 16.42, change: 6.00, allowance_left: 10.24),
  ])
}

test "a move within a season issues one statement at most" {
  entries = coats_retired + [
    order("P-1", [line(5, "dress", 6.00)]),
    order("P-2", [line(2, "cape", 5.00)]),
    order("P-3", [line(3, "dress", 6.00)]),
    invoice("I-2", [line(3, "dress", 6.00)], against: "P-2"),
    report("R-1", [unsold(9, "coat")]),
    link("I-2", "P-1"),
    link("I-2", "P-3"),
  ]

  coats = exchanged_coats(9, 54.00)
  expect_json(entries, [
    coats.statement(1, "report", "R-1")
      .totals(ordered: 66.00, held: 0.00, credit: 54.00)
      .posts(previous_credit: 0.00, change: 54.00, allowance_left: 7.80),
    coats.statement(2, "invoice", "I-2")
      .totals(ordered: 58.00, held: 0.00, credit: 54.00)
      .posts(previous_credit: 54.00, change: 0.00, allowance_left: 7.80),
  ])
}

test "a move between seasons corrects the one that it leaves first" {
  entries = coats_retired + [
    season("Spring", new: ["dress", "hat"]),
    order("P-1", []),
    order("P-2", [], under: "Spring"),
    invoice(
      "I-2",
      [line(2, "dress", 6.00), line(3, "hat", 2.50), line(2, "cape", 5.00)],
      against: "P-2",
    ),
    report("R-1", [unsold(5, "coat")]),
    report("R-2", [unsold(5, "coat")], under: "Spring"),
    link("I-2", "P-1"),
    link("I-2", "P-2"),
  ]

  fall = exchanged_coats(5, 30.00)
  spring = exchanged_coats(5, 30.00, "R-2", "Spring")
  expect_json(entries, [
    fall.statement(1, "report", "R-1")
      .totals(ordered: 0.00, held: 30.00, credit: 0.00)
      .posts(previous_credit: 0.00, change: 0.00, allowance_left: 8.95),
    spring.statement(1, "report", "R-2")
      .totals(ordered: 19.50, held: 10.50, credit: 19.50)
      .posts(previous_credit: 0.00, change: 19.50, allowance_left: 8.95),
    spring.statement(2, "invoice", "I-2")
      .totals(ordered: 0.00, held: 30.00, credit: 0.00)
      .posts(previous_credit: 19.50, change: -19.50, allowance_left: 8.95),
    fall.statement(2, "invoice", "I-2")
      .totals(ordered: 22.00, held: 8.00, credit: 22.00)
      .posts(previous_credit: 0.00, change: 22.00, allowance_left: 8.95),
    fall.statement(3, "invoice", "I-2")
      .totals(ordered: 0.00, held: 30.00, credit: 0.00)
      .posts(previous_credit: 22.00, change: -22.00, allowance_left: 8.95),
    spring.statement(3, "invoice", "I-2")
      .totals(ordered: 19.50, held: 10.50, credit: 19.50)
      .posts(previous_credit: 0.00, change: 19.50, allowance_left: 8.95),
  ])
}

test "a link adds no copies and no allowance" {
  entries = coats_retired + [
    order("P-1", []),
    invoice("I-2", [line(5, "dress", 6.00)]),
    shop(allowance_percent: 50),
    link("I-2", "P-1"),
    report("R-1", [unsold(10, "coat"), unsold(6, "dress")]),
  ]

  rows = Rows {
    accepted: [
      accepted("R-1", 10, "coat", "exchange", "I-1", 60.00),
      accepted("R-1", 1, "dress", "slow_seller", "I-2", 6.00),
    ],
    refused: [
      refused("R-1", 4, "dress", "over_allowance"),
      refused("R-1", 1, "dress", "none_left"),
    ],
    value: 66.00,
    needs_order: 60.00,
  }

  expect_json(entries, [
    rows.statement(1, "report", "R-1")
      .totals(ordered: 30.00, held: 30.00, credit: 36.00)
      .posts(previous_credit: 0.00, change: 36.00, allowance_left: 3.00),
  ])
}

test "a link can't name another shop's invoice" {
  entries = coats_retired + [
    shop("Needle"),
    invoice("I-2", [line(5, "dress", 6.00)], shop_id: "Needle"),
    order("P-1", [line(5, "dress", 6.00)]),
    link("I-2", "P-1"),
  ]

  expect_rejected(entries, "line 7: the shop has no invoice I-2")
}

test "a link can't name an unknown order" {
  entries = coats_retired + [invoice("I-2", [line(5, "dress", 6.00)]), link("I-2", "P-1")]

  expect_rejected(entries, "line 5: the shop has no order P-1")
}

// Thimble has returned five coats in the fall and five in the winter, and dresses are new in both.
const two_seasons: List<Text> = coats_retired + [
  season("Winter", new: ["dress"]),
  order("P-1", [line(5, "dress", 6.00)]),
  order("P-2", []),
  order("P-3", [], under: "Winter"),
  invoice("I-2", [line(3, "dress", 6.00)], against: "P-1"),
  report("R-1", [unsold(5, "coat")]),
  report("R-2", [unsold(5, "coat")], under: "Winter"),
]

const fall_coats = exchanged_coats(5, 30.00)
const winter_coats = exchanged_coats(5, 30.00, "R-2", "Winter")

const two_seasons_statements: List<Expected> = [
  fall_coats.statement(1, "report", "R-1")
    .totals(ordered: 30.00, held: 0.00, credit: 30.00)
    .posts(previous_credit: 0.00, change: 30.00, allowance_left: 7.80),
  winter_coats.statement(1, "report", "R-2")
    .totals(ordered: 0.00, held: 30.00, credit: 0.00)
    .posts(previous_credit: 0.00, change: 0.00, allowance_left: 7.80),
]

test "after the close, an invoice can move within its season, and a late one can leave it" {
  entries = two_seasons + [
    close("Fall"),
    link("I-2", "P-2"),
    invoice("I-3", [line(2, "dress", 6.00)], against: "P-1"),
    link("I-3", "P-1"),
    link("I-3", "P-3"),
  ]

  expect_json(
    entries,
    two_seasons_statements + [
      fall_coats.statement(2, "close", "Fall")
        .totals(ordered: 18.00, held: 12.00, credit: 18.00)
        .posts(previous_credit: 30.00, change: -12.00, allowance_left: 7.80)
        .closed(),
      winter_coats.statement(2, "invoice", "I-3")
        .totals(ordered: 12.00, held: 18.00, credit: 12.00)
        .posts(previous_credit: 0.00, change: 12.00, allowance_left: 9.00),
    ],
  )
}

test "an invoice that counted at the close can't leave, even once it has moved within the season" {
  entries = two_seasons + [close("Fall"), link("I-2", "P-2"), link("I-2", "P-3")]
  expect_rejected(entries, "line 13: season Fall is closed")
}

test "an invoice whose order is null is listed at a close, and can then count in another season" {
  entries = two_seasons + [
    invoice("I-3", [line(1, "dress", 6.00), line(1, "cape", 5.00)])
      .replace(`"lines"`, `"order":null,"lines"`),
    close("Fall"),
    link("I-3", "P-3"),
    close("Winter"),
  ]

  expect_json(
    entries,
    two_seasons_statements + [
      fall_coats.statement(2, "close", "Fall")
        .totals(ordered: 18.00, held: 12.00, credit: 18.00)
        .posts(previous_credit: 30.00, change: -12.00, allowance_left: 8.90)
        .unlinked([("I-3", 11.00)])
        .closed(),
      winter_coats.statement(2, "invoice", "I-3")
        .totals(ordered: 6.00, held: 24.00, credit: 6.00)
        .posts(previous_credit: 0.00, change: 6.00, allowance_left: 8.90),
      winter_coats.statement(3, "close", "Winter")
        .totals(ordered: 6.00, held: 24.00, credit: 6.00)
        .posts(previous_credit: 6.00, change: 0.00, allowance_left: 8.90)
        .closed(),
    ],
  )
}
