// How the command moves an invoice to an order, before and after a close.
import server/scenarios
import ./command { expect_json, expect_rejected }
import ./expected { Expected, exchanged_coats }
import ./journal { close, coats_retired, invoice, line, link, order, report, season, unsold }

with scenarios

// Thimble has returned five coats in the fall and five in the winter, and dresses are new in both.
const two_seasons: List<Text> = coats_retired + [
  season("Winter", new: ["dress"]),
  order("P-1", [line(5, "dress", 6.00)]),
  order("P-2", []),
  order("P-3", [], under: "Winter"),
  invoice("I-2", [line(3, "dress", 6.00)], against: "P-1"),
  report("R-1", [unsold(5, "coat")]),
  report("R-2", [unsold(5, "coat")], under: "Winter"),
]

const fall = exchanged_coats(5, 30.00)
const winter = exchanged_coats(5, 30.00, "R-2", "Winter")

const two_seasons_statements: List<Expected> = [
  fall.statement(1, "report", "R-1")
    .totals(ordered: 30.00, held: 0.00, credit: 30.00)
    .posts(previous_credit: 0.00, change: 30.00, allowance_left: 7.80),
  winter.statement(1, "report", "R-2")
    .totals(ordered: 0.00, held: 30.00, credit: 0.00)
    .posts(previous_credit: 0.00, change: 0.00, allowance_left: 7.80),
]

test "after the close, an invoice can move within its season, and a late one can leave it" {
  entries = two_seasons + [
    close("Fall"),
    link("I-2", "P-2"),
    invoice("I-3", [line(2, "dress", 6.00)], against: "P-1"),
    link("I-3", "P-1"),
    link("I-3", "P-3"),
  ]

  expect_json(
    entries,
    two_seasons_statements + [
      fall.statement(2, "close", "Fall")
        .totals(ordered: 18.00, held: 12.00, credit: 18.00)
        .posts(previous_credit: 30.00, change: -12.00, allowance_left: 7.80)
        .closed(),
      winter.statement(2, "invoice", "I-3")
        .totals(ordered: 12.00, held: 18.00, credit: 12.00)
        .posts(previous_credit: 0.00, change: 12.00, allowance_left: 9.00),
    ],
  )
}

test "an invoice that counted at the close can't leave, even once it has moved within the season" {
  entries = two_seasons + [close("Fall"), link("I-2", "P-2"), link("I-2", "P-3")]
  expect_rejected(entries, "line 13: season Fall is closed")
}

test "an invoice whose order is null is listed at a close, and can then count in another season" {
  entries = two_seasons + [
    invoice("I-3", [line(1, "dress", 6.00), line(1, "cape", 5.00)])
      .replace(`"lines"`, `"order":null,"lines"`),
    close("Fall"),
    link("I-3", "P-3"),
    close("Winter"),
  ]

  expect_json(
    entries,
    two_seasons_statements + [
      fall.statement(2, "close", "Fall")
        .totals(ordered: 18.00, held: 12.00, credit: 18.00)
        .posts(previous_credit: 30.00, change: -12.00, allowance_left: 8.90)
        .unlinked([("I-3", 11.00)])
        .closed(),
      winter.statement(2, "invoice", "I-3")
        .totals(ordered: 6.00, held: 24.00, credit: 6.00)
        .posts(previous_credit: 0.00, change: 6.00, allowance_left: 8.90),
      winter.statement(3, "close", "Winter")
        .totals(ordered: 6.00, held: 24.00, credit: 6.00)
        .posts(previous_credit: 6.00, change: 0.00, allowance_left: 8.90)
        .closed(),
    ],
  )
}
