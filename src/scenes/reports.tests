// Which reported copies the command accepts, and what they earn.
import server/scenarios
import ./command { expect_json, expect_text }
import ./expected { Rows, accepted, refused }
import ./journal { coats_retired, invoice, line, report, season, shop, unsold }

with scenarios

test "exchanges that are refused under too early a season can be reported again" {
  entries = [season("Spring")] + coats_retired + [
    report("R-1", [unsold(12, "coat"), unsold(1, "hat")], under: "Spring"),
    report("R-2", [unsold(10, "coat")]),
  ]

  expect_text(entries, """
    Thimble, Spring: statement 1
    Issued for report R-1

    Refused  Copies  Report  Reason
    coat         10  R-1     retired for exchange in a later season
    coat          2  R-1     more than were bought and not yet returned
    hat           1  R-1     never bought

    Value of accepted copies  0.00
    Credit for the season     0.00
    Allowance left            6.00


    Thimble, Fall: statement 1
    Issued for report R-2

    Accepted  Copies  Report  Invoice  Terms     Value
    coat          10  R-2     I-1      exchange  60.00

    Value of accepted copies  60.00
      Needs a matching order  60.00
      New designs on order     0.00
    Held back                 60.00
    Credit for the season      0.00
    Allowance left             6.00

    """)
}

test "slow sellers use the allowance to the cent, oldest first" {
  entries = [
    shop(allowance_percent: 50),
    invoice("I-1", [line(1, "skirt", 0.00), line(3, "skirt", 5.00, percent_off: 33.3333)]),
    invoice("I-2", [line(1, "skirt", 1.00), line(1, "hat", 8.99)]),
    season("Fall"),
    report("R-1", [unsold(2, "skirt"), unsold(3, "skirt")]),
    invoice("I-3", [line(1, "hat", 0.02)]),
    report("R-2", [unsold(2, "skirt")]),
  ]

  first = Rows {
    accepted: [
      accepted("R-1", 1, "skirt", "slow_seller", "I-1", 0.00),
      accepted("R-1", 1, "skirt", "slow_seller", "I-1", 3.33),
      accepted("R-1", 1, "skirt", "slow_seller", "I-1", 3.33),
    ],
    refused: [refused("R-1", 2, "skirt", "over_allowance")],
    value: 6.66,
    needs_order: 0.00,
  }

  both = Rows {
    accepted: first.accepted + [accepted("R-2", 1, "skirt", "slow_seller", "I-1", 3.34)],
    refused: first.refused + [refused("R-2", 1, "skirt", "over_allowance")],
    value: 10.00,
    needs_order: 0.00,
  }

  expect_json(entries, [
    first.statement(1, "report", "R-1")
      .totals(ordered: 0.00, held: 0.00, credit: 6.66)
      .posts(previous_credit: 0.00, change: 6.66, allowance_left: 3.33),
    both.statement(2, "report", "R-2")
      .totals(ordered: 0.00, held: 0.00, credit: 10.00)
      .posts(previous_credit: 6.66, change: 3.34, allowance_left: 0.00),
  ])
}
