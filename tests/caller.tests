// All that README.md promises a caller. test/add.sh also runs these tests in another project.
import credits { Entry, Ledger, Line, Rejection, Statement }

const shop: credits.ShopId = "Thimble"
const season: credits.SeasonId = "Spring"

fn line(design: credits.Design, copies: credits.Copies, price: credits.Amount) -> Line {
  Line { design, copies, price }
}

fn invoice(id: credits.InvoiceId, lines: List<Line>) -> Entry {
  :invoice(credits.Invoice { id, shop, lines })
}

fn order(id: credits.OrderId, dresses: credits.Copies) -> credits.Order {
  credits.Order { id, shop, season, lines: [line("dress", dresses, 7.00)] }
}

fn report(id: credits.ReportId) -> credits.Report {
  credits.Report { id, shop, season, lines: [credits.Leftover { design: "coat", copies: 12 }] }
}

// The shop has returned its ten coats, and has an order that covers their credit.
fn settled() -> Ledger {
  var ledger = Ledger()
  half: credits.Percent = 50
  coats = Line { ..line("coat", 10, 12.00), discount_percent: half }
  entries: List<Entry> = [
    :shop(credits.Shop { id: shop, allowance_percent: credits.Rate.units(100_000) }),
    invoice("I-1", [coats, line("vest", 5, credits.Money.units(400))]),
    :season(credits.Season { id: season, new: ["dress"], outright: ["vest"], exchange: ["coat"] }),
    :withdrawal(credits.Withdrawal { design: "apron" }),
    :order(order("P-1", 10)),
    :report(report("R-1")),
  ]

  for entry in entries { _ = ledger.record(entry) }
  ledger
}

fn correction() -> Statement {
  var ledger = settled()
  ledger.record(:order(order("P-1", 5)))[0]
}

test "a caller can read each field of a statement" {
  issued = correction()
  expect issued.shop == shop and issued.season == season and issued.number == 2
  expect issued.cause == credits.Cause.order("P-1")
  expect issued.accepted == [
    credits.Return {
      season,
      report: "R-1",
      design: "coat",
      kind: credits.Kind.exchange,
      invoice: "I-1",
      copies: 10,
      value: 60.00,
    },
  ]

  reason = credits.Reason.none_left
  expect issued.refused == [credits.Refusal { report: "R-1", design: "coat", copies: 2, reason }]
  expect issued.totals == credits.Totals {
    accepted: 60.00,
    needs_order: 60.00,
    ordered: 35.00,
    held: 25.00,
    credit: 35.00,
  }

  expect issued.previous_credit == 60.00 and issued.change == -25.00
  expect issued.allowance_left == 8.00 and not issued.closed
}

test "a caller can lay a statement out" {
  printed = credits.text(correction())
  expect printed.starts_with("Thimble, Spring: statement 2, which corrects statement 1\n")
  expect printed.ends_with("Charged back now          25.00\nAllowance left             8.00\n")
}

test "a caller can tie an invoice to its order" {
  var ledger = settled()
  dresses = credits.Invoice { id: "I-2", shop, order: "P-1", lines: [line("dress", 11, 7.00)] }
  expect ledger.record(:invoice(dresses)) is [issued]
    and issued.cause == credits.Cause.invoice("I-2")
    and issued.totals.ordered == 77.00
    and credits.text(issued).lines()[1] == "Issued for invoice I-2"
}

test "a caller can link an invoice to its order afterward" {
  var ledger = settled()
  _ = ledger.record(invoice("I-2", [line("dress", 11, 7.00)]))
  expect ledger.record(:link(credits.Link { shop, invoice: "I-2", order: "P-1" })) is [issued]
    and issued.cause == credits.Cause.invoice("I-2")
    and issued.totals.ordered == 77.00
    and credits.text(issued).lines()[1] == "Issued for invoice I-2"
}

test "a caller can close a season, and see that its statement is closed" {
  var ledger = settled()
  expect ledger.record(:close(credits.Close { season })) is [issued]
    and issued.closed
    and issued.cause == credits.Cause.close(season)
    and issued.change == -60.00
  expect ledger.latest_statement(shop, season)?.closed == true
}

test "a caller can read a close's unlinked invoices" {
  var ledger = settled()
  _ = ledger.record(invoice("I-2", [line("dress", 2, 7.00), line("vest", 1, 4.00)]))
  expect ledger.record(:close(credits.Close { season })) is [issued]
    and issued.unlinked == [credits.Unlinked { invoice: "I-2", value: 14.00 }]
    and ledger.latest_statement(shop, season) == issued
}

test "a caller can try a close in a copy of the ledger, and then link what it lists" {
  var ledger = settled()
  _ = ledger.record(invoice("I-2", [line("dress", 2, 7.00)]))
  var trial = copy ledger
  for item in trial.record(:close(credits.Close { season }))[0].unlinked {
    _ = ledger.record(:link(credits.Link { shop, invoice: item.invoice, order: "P-1" }))
  }

  expect ledger.record(:close(credits.Close { season })) is [issued]
    and issued.totals.credit == 14.00
    and issued.unlinked.is_empty()
}

test "a caller can ask the three questions" {
  ledger = settled()
  vests: credits.Count? = ledger.copies_left(shop, "vest")
  expect vests == 5 and ledger.allowance_left(shop) == 8.00
  expect ledger.latest_statement(shop, season)?.totals.credit == 60.00
}

// This has no `else`, so a new kind of rejection has to be added here.
fn culprit(rejection: Rejection) -> Text {
  match rejection {
    :unknown_shop(id) => "unknown shop {id}"
    :unknown_season(id) => "unknown season {id}"
    :unknown_order(id) => "unknown order {id}"
    :unknown_invoice(id) => "unknown invoice {id}"
    :repeated_season(id) => "repeated season {id}"
    :repeated_invoice(id) => "repeated invoice {id}"
    :repeated_report(id) => "repeated report {id}"
    :closed_season(id) => "closed season {id}"
    :order_in_other_season(id) => "moved order {id}"
    :already_retired(design) => "retired {design}"
    :conflicting_terms(design) => "conflicting {design}"
    :already_withdrawn(design) => "withdrawn {design}"
    :too_large => "too large"
  }
}

test "a caller can tell rejections apart" {
  var ledger = settled()
  _ = ledger.record(:season(credits.Season { id: "Fall" }))
  _ = ledger.record(:season(credits.Season { id: "Summer" }))
  _ = ledger.record(:close(credits.Close { season: "Summer" }))
  cases: List<(Entry, Text)> = [
    (:report(credits.Report { ..report("R-2"), shop: "Bobbin" }), "unknown shop Bobbin"),
    (:report(credits.Report { ..report("R-2"), season: "W" }), "unknown season W"),
    (:invoice(credits.Invoice { id: "I-2", shop, order: "P-2", lines: [] }), "unknown order P-2"),
    (:link(credits.Link { shop: "Bobbin", invoice: "I-1", order: "P-1" }), "unknown shop Bobbin"),
    (:link(credits.Link { shop, invoice: "I-2", order: "P-1" }), "unknown invoice I-2"),
    (:link(credits.Link { shop, invoice: "I-1", order: "P-2" }), "unknown order P-2"),
    (:season(credits.Season { id: "Fall" }), "repeated season Fall"),
    (invoice("I-1", []), "repeated invoice I-1"),
    (:report(report("R-1")), "repeated report R-1"),
    (:report(credits.Report { ..report("R-2"), season: "Summer" }), "closed season Summer"),
    (:order(credits.Order { ..order("P-2", 1), season: "Summer" }), "closed season Summer"),
    (:close(credits.Close { season: "Summer" }), "closed season Summer"),
    (:close(credits.Close { season: "W" }), "unknown season W"),
    (:order(credits.Order { ..order("P-1", 1), season: "Fall" }), "moved order P-1"),
    (:season(credits.Season { id: "W", new: ["coat"] }), "retired coat"),
    (:season(credits.Season { id: "W", new: ["cape"], outright: ["cape"] }), "conflicting cape"),
    (:season(credits.Season { id: "W", new: ["apron"] }), "withdrawn apron"),
    (invoice("I-2", [line("cape", Int.max_value(), 1.00)]), "too large"),
  ]

  for (entry, expected) in cases {
    var found = "nothing"
    _ = ledger.record(entry) catch e { found = culprit(e) }
    expect found == expected
  }
}

test "a caller can't make a name with a formatting character" {
  name = each("\u{200e}I-1", "ap\u{ad}ron")
  expect credits.Design.of(name) is none and credits.ShopId.of(name) is none
  expect credits.SeasonId.of(name) is none and credits.InvoiceId.of(name) is none
  expect credits.ReportId.of(name) is none and credits.OrderId.of(name) is none
  expect credits.InvoiceId.of("I-1") is not none
}
