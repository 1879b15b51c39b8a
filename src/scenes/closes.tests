// How the command closes a season, and which unlinked invoices it then lists.
import server/scenarios
import ../main { statements_of }
import ./command { expect_json, expect_rejected, expect_text }
import ./expected { Rows, accepted, exchanged_coats }
import ./journal {
  close, coats_retired, fall_demo, invoice, line, link, order, report, season, shop, unsold,
  withdrawal,
}

with scenarios

// Expects the report's statement and then the close's, which has `ending` below its accepted
// copies.
fn expect_closing_of_demo(entries: [Text], ending: Str) {
  expect_text(entries, """
    Thimble, Fall: statement 1
    Issued for report R-1

    Accepted  Copies  Report  Invoice  Terms      Value
    coat         100  R-1     I-1      exchange  600.00

    Value of accepted copies  600.00
      Needs a matching order  600.00
      New designs on order    600.00
    Held back                   0.00
    Credit for the season     600.00
    Allowance left             60.00


    Thimble, Fall: statement 2, which corrects statement 1
    Issued for the close of the season
    This season is closed.

    Accepted  Copies  Report  Invoice  Terms      Value
    coat         100  R-1     I-1      exchange  600.00

    {ending}
    """)
}

test "a close takes back the credit for what was ordered and never invoiced" {
  dresses = invoice("I-2", [line(20, "dress", 6.00)], against: "P-1")
  expect_closing_of_demo(fall_demo[..5] + [dresses, close("Fall")], """
    Value of accepted copies  600.00
      Needs a matching order  600.00
      New designs invoiced    120.00
    Lapsed                    480.00
    Credit for the season     120.00
    Credited before           600.00
    Charged back now          480.00
    Allowance left             72.00

    """)
}

test "a close that lapses credit lists an invoice with no order" {
  expect_closing_of_demo(fall_demo + [close("Fall")], """
    Invoice with no order  New designs
    I-2                         480.00

    Value of accepted copies  600.00
      Needs a matching order  600.00
      New designs invoiced      0.00
    Lapsed                    600.00
    Credit for the season       0.00
    Credited before           600.00
    Charged back now          600.00
    Allowance left            108.00

    """)
}

test "a linked invoice counts at the close" {
  expect_closing_of_demo(fall_demo + [link("I-2", "P-1"), close("Fall")], """
    Value of accepted copies  600.00
      Needs a matching order  600.00
      New designs invoiced    480.00
    Lapsed                    120.00
    Credit for the season     480.00
    Credited before           600.00
    Charged back now          120.00
    Allowance left            108.00

    """)
}

test "an invoice that a close listed can't be linked to that season afterward" {
  expect_rejected(fall_demo + [close("Fall"), link("I-2", "P-1")], "line 8: season Fall is closed")
}

test "a close lists only invoices with no order that would count, oldest first" {
  entries = [
    shop(),
    invoice("I-9", [line(1, "cape", 5.00)]),
    invoice("I-1", [line(10, "coat", 6.00)]),
    season("Fall", new: ["dress", "cape"], exchange: ["coat"]),
    season("Winter", new: ["hat"]),
    order("P-1", [line(10, "dress", 6.00)]),
    order("P-2", [], under: "Winter"),
    report("R-1", [unsold(10, "coat")]),
    invoice("I-2", [
      line(3, "cape", 9.95, percent_off: 45),
      line(1, "dress", 6.00),
      line(5, "skirt", 4.00),
    ]),
    invoice("I-3", [line(2, "dress", 0.00), line(1, "hat", 3.00)]),
    invoice("I-4", [line(1, "dress", 6.00)], against: "P-1"),
    invoice("I-5", [line(2, "dress", 6.00)]),
    link("I-5", "P-1"),
    invoice("I-6", [line(1, "dress", 6.00)], against: "P-2"),
    close("Fall"),
  ]

  coats = exchanged_coats(10, 60.00)
  expect_json(entries, [
    coats.statement(1, "report", "R-1")
      .totals(ordered: 60.00, held: 0.00, credit: 60.00)
      .posts(previous_credit: 0.00, change: 60.00, allowance_left: 6.50),
    coats.statement(2, "close", "Fall")
      .totals(ordered: 18.00, held: 42.00, credit: 18.00)
      .posts(previous_credit: 60.00, change: -42.00, allowance_left: 13.44)
      .unlinked([("I-9", 5.00), ("I-2", 22.42)])
      .closed(),
  ])
}

test "a close lists nothing for a shop that loses no credit" {
  entries = coats_retired + [
    order("P-1", []),
    invoice("I-2", [line(10, "dress", 6.00)], against: "P-1"),
    invoice("I-3", [line(1, "dress", 6.00)]),
    report("R-1", [unsold(10, "coat")]),
    shop("Needle"),
    invoice("I-1", [line(1, "coat", 6.00)], shop_id: "Needle"),
    invoice("I-2", [line(2, "cape", 5.00)], shop_id: "Needle"),
    report("R-1", [unsold(1, "coat")], shop_id: "Needle"),
    close("Fall"),
  ]

  thimble = exchanged_coats(10, 60.00)
  needle = Rows {
    shop: "Needle",
    accepted: [accepted("R-1", 1, "coat", "exchange", "I-1", 6.00)],
    value: 6.00,
    needs_order: 6.00,
  }

  expect_json(entries, [
    thimble.statement(1, "report", "R-1")
      .totals(ordered: 60.00, held: 0.00, credit: 60.00)
      .posts(previous_credit: 0.00, change: 60.00, allowance_left: 12.60),
    needle.statement(1, "report", "R-1")
      .totals(ordered: 0.00, held: 6.00, credit: 0.00)
      .posts(previous_credit: 0.00, change: 0.00, allowance_left: 1.60),
    thimble.statement(2, "close", "Fall")
      .totals(ordered: 60.00, held: 0.00, credit: 60.00)
      .posts(previous_credit: 60.00, change: 0.00, allowance_left: 12.60)
      .closed(),
    needle.statement(2, "close", "Fall")
      .totals(ordered: 0.00, held: 6.00, credit: 0.00)
      .posts(previous_credit: 0.00, change: 0.00, allowance_left: 1.60)
      .unlinked([("I-2", 10.00)])
      .closed(),
  ])
}

test "a correction after the close doesn't repeat its list" {
  entries = coats_retired + [
    invoice("I-2", [line(200, "dress", 6.00), line(2, "skirt", 4.00)]),
    invoice("I-3", [line(1, "cape", 5.00)]),
    report("R-1", [unsold(11, "coat"), unsold(2, "skirt")]),
    withdrawal("cape"),
    close("Fall"),
    withdrawal("skirt"),
  ]

  expect_text(entries, """
    Thimble, Fall: statement 1
    Issued for report R-1

    Accepted  Copies  Report  Invoice  Terms        Value
    coat          10  R-1     I-1      exchange     60.00
    skirt          2  R-1     I-2      slow seller   8.00

    Refused  Copies  Report  Reason
    coat          1  R-1     more than were bought and not yet returned

    Value of accepted copies   68.00
      Needs a matching order   60.00
      New designs on order      0.00
    Held back                  60.00
    Credit for the season       8.00
    Allowance left            119.30


    Thimble, Fall: statement 2, which corrects statement 1
    Issued for the close of the season
    This season is closed.

    Accepted  Copies  Report  Invoice  Terms        Value
    coat          10  R-1     I-1      exchange     60.00
    skirt          2  R-1     I-2      slow seller   8.00

    Refused  Copies  Report  Reason
    coat          1  R-1     more than were bought and not yet returned

    Invoice with no order  New designs
    I-2                       1,200.00
    I-3                           5.00

    Value of accepted copies   68.00
      Needs a matching order   60.00
      New designs invoiced      0.00
    Lapsed                     60.00
    Credit for the season       8.00
    Credited before             8.00
    Credited now                0.00
    Allowance left            119.30


    Thimble, Fall: statement 3, which corrects statement 2
    Issued for the withdrawal of design skirt
    This season is closed.

    Accepted  Copies  Report  Invoice  Terms     Value
    coat          10  R-1     I-1      exchange  60.00
    skirt          2  R-1     I-2      misprint   8.00

    Refused  Copies  Report  Reason
    coat          1  R-1     more than were bought and not yet returned

    Value of accepted copies   68.00
      Needs a matching order   60.00
      New designs invoiced      0.00
    Lapsed                     60.00
    Credit for the season       8.00
    Credited before             8.00
    Credited now                0.00
    Allowance left            127.30

    """)
}

test "a close reaches each shop with a statement, and a withdrawal still follows it" {
  entries = [
    shop(),
    shop("Needle"),
    shop("Bobbin"),
    invoice("I-1", [line(10, "coat", 6.00), line(5, "vest", 4.00)]),
    invoice("I-1", [line(4, "hat", 2.50)], shop_id: "Needle"),
    season("Fall", new: ["dress"], outright: ["hat"], exchange: ["coat", "vest"]),
    order("P-1", [line(1, "dress", 6.00)], shop_id: "Bobbin"),
    report("R-1", [unsold(4, "hat")], shop_id: "Needle"),
    order("P-1", [line(2, "dress", 6.00)]),
    invoice("I-2", [line(2, "dress", 6.00)], against: "P-1"),
    report("R-1", [unsold(10, "coat"), unsold(5, "vest")]),
    close("Fall"),
    withdrawal("coat"),
  ]

  needle = Rows {
    shop: "Needle",
    accepted: [accepted("R-1", 4, "hat", "outright", "I-1", 10.00)],
    value: 10.00,
    needs_order: 0.00,
  }

  thimble = Rows {
    accepted: [
      accepted("R-1", 10, "coat", "exchange", "I-1", 60.00),
      accepted("R-1", 5, "vest", "exchange", "I-1", 20.00),
    ],
    value: 80.00,
    needs_order: 80.00,
  }

  with_misprints = Rows {
    accepted: [
      accepted("R-1", 10, "coat", "misprint", "I-1", 60.00),
      accepted("R-1", 5, "vest", "exchange", "I-1", 20.00),
    ],
    value: 80.00,
    needs_order: 20.00,
  }

  expect_json(entries, [
    needle.statement(1, "report", "R-1")
      .totals(ordered: 0.00, held: 0.00, credit: 10.00)
      .posts(previous_credit: 0.00, change: 10.00, allowance_left: 1.00),
    thimble.statement(1, "report", "R-1")
      .totals(ordered: 12.00, held: 68.00, credit: 12.00)
      .posts(previous_credit: 0.00, change: 12.00, allowance_left: 9.20),
    thimble.statement(2, "close", "Fall")
      .totals(ordered: 12.00, held: 68.00, credit: 12.00)
      .posts(previous_credit: 12.00, change: 0.00, allowance_left: 9.20)
      .closed(),
    needle.statement(2, "close", "Fall")
      .totals(ordered: 0.00, held: 0.00, credit: 10.00)
      .posts(previous_credit: 10.00, change: 0.00, allowance_left: 1.00)
      .closed(),
    with_misprints.statement(3, "withdrawal", "coat")
      .totals(ordered: 12.00, held: 8.00, credit: 72.00)
      .posts(previous_credit: 12.00, change: 60.00, allowance_left: 9.20)
      .closed(),
  ])
}

test "a closed season takes no report, order or second close" {
  endings: List<List<Text>> = [
    [close("Fall"), report("R-1", [unsold(10, "coat")])],
    [order("P-1", [line(10, "dress", 6.00)]), close("Fall"), order("P-1", [])],
    [close("Fall"), close("Fall")],
  ]

  entries = coats_retired + each(endings)
  expect_rejected(entries, "line {entries.size}: season Fall is closed")
}

test "an edit reuses a statement's number, and the latest credit says what's still to post" {
  before = coats_retired + [
    order("P-1", [line(10, "dress", 6.00)]),
    report("R-1", [unsold(10, "coat")]),
    invoice("I-2", [line(8, "dress", 6.00)]),
  ]

  posted = statements_of(before + [close("Fall")])
  edited = statements_of(before + [link("I-2", "P-1"), close("Fall")])
  expect posted.map(sent => (sent.number, sent.change)) == [(1, 60.00), (2, -60.00)]
  expect edited.map(sent => (sent.number, sent.change)) == [(1, 60.00), (2, -12.00)]
  expect edited[1].totals.credit - posted.sum(sent => sent.change) == 48.00
}
