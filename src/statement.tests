// The shop has returned 20.00 on exchange terms in the spring, and 4.00 on each of the other terms.
fn past_returns() -> History {
  var past = History()
  past.add_invoice("I-1", [entries.Line { design: "A", copies: 10, price: 4.00 }], 10)
  request = history.Request {
    season: "Spring",
    report: "R-1",
    design: "A",
    kind: :exchange,
    copies: 1,
  }

  _ = past.accept(history.Request { ..request, copies: 5 })
  _ = past.accept(history.Request { ..request, kind: :outright })
  _ = past.accept(history.Request { ..request, kind: :misprint })
  _ = past.accept(history.Request { ..request, kind: :slow_seller })
  _ = past.accept(history.Request { ..request, season: "Fall" })
  past
}

fn after_order(previous: read Statement?, ordered: Amount) -> Statement {
  Statement.issue("Thimble", "Spring", :order("P-1"), previous, past_returns(), ordered, [])
}

test "only exchange credit is held, and an order releases it cent for cent" {
  expect after_order(none, 0).totals
    == Totals { accepted: 32.00, needs_order: 20.00, ordered: 0, held: 20.00, credit: 12.00 }
  expect after_order(none, 19.99).totals.credit == 31.99
  expect after_order(none, each(20.00, 500.00)).totals.credit == 32.00
}

test "a correction posts only the difference" {
  first = after_order(none, 25.00)
  second = after_order(first, 15.00)
  expect first.number == 1 and first.change == 32.00
  expect second.number == 2 and second.previous_credit == 32.00 and second.change == -5.00
}
