// Which reported copies the command accepts, and what they earn.
import server/scenarios
import ./command { expect_json, expect_text }
import ./expected { Rows, accepted, exchanged_coats, refused }
import ./journal { coats_retired, invoice, line, order, report, season, shop, unsold }

with scenarios

test "a report adds to the earlier ones, and stays in the season that it names" {
  entries = coats_retired + [
    season("Winter"),
    order("P-1", [line(10, "dress", 6.00)]),
    report("R-1", [unsold(4, "coat")]),
    report("R-2", [unsold(4, "coat")]),
    report("R-3", [unsold(2, "coat")], under: "Winter"),
    report("R-4", [unsold(2, "coat")]),
  ]

  first = exchanged_coats(4, 24.00)
  recounted = Rows {
    accepted: [
      accepted("R-1", 4, "coat", "exchange", "I-1", 24.00),
      accepted("R-2", 4, "coat", "exchange", "I-1", 24.00),
    ],
    value: 48.00,
    needs_order: 48.00,
  }

  winter = exchanged_coats(2, 12.00, "R-3", "Winter")
  with_refusal = Rows { ..recounted, refused: [refused("R-4", 2, "coat", "none_left")] }
  expect_json(entries, [
    first.statement(1, "report", "R-1")
      .totals(ordered: 60.00, held: 0.00, credit: 24.00)
      .posts(previous_credit: 0.00, change: 24.00, allowance_left: 6.00),
    recounted.statement(2, "report", "R-2")
      .totals(ordered: 60.00, held: 0.00, credit: 48.00)
      .posts(previous_credit: 24.00, change: 24.00, allowance_left: 6.00),
    winter.statement(1, "report", "R-3")
      .totals(ordered: 0.00, held: 12.00, credit: 0.00)
      .posts(previous_credit: 0.00, change: 0.00, allowance_left: 6.00),
    with_refusal.statement(3, "report", "R-4")
      .totals(ordered: 60.00, held: 0.00, credit: 48.00)
      .posts(previous_credit: 48.00, change: 0.00, allowance_left: 6.00),
  ])
}

test "exchanges that are refused under too early a season can be reported again" {
  entries = [season("Spring")] + coats_retired + [
    report("R-1", [unsold(12, "coat"), unsold(1, "hat")], under: "Spring"),
    report("R-2", [unsold(10, "coat")]),
  ]

  expect_text(entries, """
    Thimble, Spring: statement 1
    Issued for report R-1

    Refused  Copies  Report  Reason
    coat         10  R-1     retired for exchange in a later season
    coat          2  R-1     more than were bought and not yet returned
    hat           1  R-1     never bought

    Value of accepted copies  0.00
    Credit for the season     0.00
    Allowance left            6.00


    Thimble, Fall: statement 1
    Issued for report R-2

    Accepted  Copies  Report  Invoice  Terms     Value
    coat          10  R-2     I-1      exchange  60.00

    Value of accepted copies  60.00
      Needs a matching order  60.00
      New designs on order     0.00
    Held back                 60.00
    Credit for the season      0.00
    Allowance left             6.00

    """)
}

test "slow sellers use the allowance to the cent, oldest first" {
  entries = [
    shop(allowance_percent: 50),
    invoice("I-1", [line(1, "skirt", 0.00), line(3, "skirt", 5.00, percent_off: 33.3333)]),
    invoice("I-2", [line(1, "skirt", 1.00), line(1, "hat", 8.99)]),
    season("Fall"),
    report("R-1", [unsold(2, "skirt"), unsold(3, "skirt")]),
    invoice("I-3", [line(1, "hat", 0.02)]),
    report("R-2", [unsold(2, "skirt")]),
  ]

  first = Rows {
    accepted: [
      accepted("R-1", 1, "skirt", "slow_seller", "I-1", 0.00),
      accepted("R-1", 1, "skirt", "slow_seller", "I-1", 3.33),
      accepted("R-1", 1, "skirt", "slow_seller", "I-1", 3.33),
    ],
    refused: [refused("R-1", 2, "skirt", "over_allowance")],
    value: 6.66,
    needs_order: 0.00,
  }

  both = Rows {
    accepted: first.accepted + [accepted("R-2", 1, "skirt", "slow_seller", "I-1", 3.34)],
    refused: first.refused + [refused("R-2", 1, "skirt", "over_allowance")],
    value: 10.00,
    needs_order: 0.00,
  }

  expect_json(entries, [
    first.statement(1, "report", "R-1")
      .totals(ordered: 0.00, held: 0.00, credit: 6.66)
      .posts(previous_credit: 0.00, change: 6.66, allowance_left: 3.33),
    both.statement(2, "report", "R-2")
      .totals(ordered: 0.00, held: 0.00, credit: 10.00)
      .posts(previous_credit: 6.66, change: 3.34, allowance_left: 0.00),
  ])
}
