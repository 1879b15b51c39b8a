import ./entries { Close, Invoice, Leftover, Line, Order, Report, Season, Shop, Withdrawal }

const ten_copies = Line { design: "A", copies: 10, price: 4.00 }

// Two shops have each bought ten copies of one design, and earned an allowance of 8.00.
fn two_shops() -> Ledger {
  var ledger = Ledger()
  _ = ledger.record(:season(Season { id: "Spring" }))
  shops: List<ShopId> = ["Thimble", "Bobbin"]
  for shop in shops {
    _ = ledger.record(:shop(Shop { id: shop, allowance_percent: 20 }))
    _ = ledger.record(:invoice(Invoice { id: "I-1", shop, lines: [ten_copies] }))
  }

  ledger
}

fn report(
  id: entries.ReportId,
  shop: ShopId,
  design: Design,
  copies: Int,
  season: SeasonId = "Spring",
) -> Entry {
  :report(Report { id, shop, season, lines: [Leftover { design, copies }] })
}

test "one shop's returns leave another's copies and allowance alone" {
  var ledger = two_shops()
  expect ledger.record(report("R-1", "Thimble", "A", 2)) is [issued] and issued.change == 8.00
  expect ledger.allowance_left("Thimble") == 0 and ledger.copies_left("Thimble", "A") == 8
  expect ledger.allowance_left("Bobbin") == 8.00 and ledger.copies_left("Bobbin", "A") == 10
  expect ledger.latest_statement("Bobbin", "Spring") is none
}

test "a withdrawal reaches every shop, and refused copies can then be reported again" {
  var ledger = two_shops()
  _ = ledger.record(report("R-1", "Thimble", "A", 10))
  _ = ledger.record(report("R-1", "Bobbin", "A", 1))
  corrected = ledger.record(:withdrawal(Withdrawal { design: "A" }))
  expect corrected.map(issued => issued.shop) == ["Thimble", "Bobbin"]
  expect ledger.record(report("R-2", "Thimble", "A", 8)) is [issued]
    and issued.totals.credit == 40.00
  expect ledger.allowance_left(each("Thimble", "Bobbin")) == 8.00
}

test "a shop's new percentage applies to its later invoices only" {
  var ledger = two_shops()
  _ = ledger.record(:shop(Shop { id: "Thimble", allowance_percent: 5 }))
  expect ledger.allowance_left("Thimble") == 8.00
  _ = ledger.record(:invoice(Invoice { id: "I-2", shop: "Thimble", lines: [ten_copies] }))
  expect ledger.allowance_left("Thimble") == 10.00
}

test "an entry for an unknown shop or season is rejected" {
  var ledger = two_shops()
  order = Order { id: "P-1", shop: "Thimbel", season: "Spring", lines: [] }
  expect ledger.record(:order(order)) fails :unknown_shop(_)
  expect ledger.record(:order(Order {
    ..order,
    shop: "Thimble",
    season: "Fall",
  })) fails :unknown_season(_)

  expect ledger.record(report("R-1", "Thimbel", "A", 1)) fails :unknown_shop(_)
  expect ledger.record(report("R-1", "Thimble", "A", 1, "Fall")) fails :unknown_season(_)
  invoice = Invoice { id: "I-2", shop: "Thimbel", lines: [] }
  expect ledger.record(:invoice(invoice)) fails :unknown_shop(_)
  expect ledger.allowance_left("Thimbel") is none
}

test "the largest invoice is credited once, however often it's reported" {
  var ledger = two_shops()
  most = Int.max_value()
  _ = ledger.record(:shop(Shop { id: "Chain", allowance_percent: 100 }))
  lines: List<Line> = [Line { design: "A", copies: most, price: 0.01 }]
  _ = ledger.record(:invoice(Invoice { id: "I-1", shop: "Chain", lines }))
  expect ledger.record(report("R-1", "Chain", "A", most))[0].change.units == most
  expect ledger.record(report("R-2", "Chain", "A", most))[0].change == 0
}

// Thimble has returned its ten copies of X, which is retired for exchange, and has an order that
// covers all 40.00 of their credit. It has an allowance of 16.00.
fn matched_exchange() -> Ledger {
  var ledger = two_shops()
  _ = ledger.record(:season(Season { id: "Summer", new: ["N"], exchange: ["X"] }))
  lines: List<Line> = [Line { ..ten_copies, design: "X" }]
  _ = ledger.record(:invoice(Invoice { id: "I-2", shop: "Thimble", lines }))
  _ = ledger.record(summer_order(10))
  _ = ledger.record(report("R-1", "Thimble", "X", 10, "Summer"))
  ledger
}

fn summer_order(copies: Int) -> Entry {
  line = Line { design: "N", copies, price: 4.00 }
  :order(Order { id: "P-1", shop: "Thimble", season: "Summer", lines: [line] })
}

test "a new design still counts toward its season's orders once it's retired or withdrawn" {
  var ledger = matched_exchange()
  _ = ledger.record(
    each(
      Entry.season(Season { id: "Fall", outright: ["N"] }),
      Entry.season(Season { id: "Fall", exchange: ["N"] }),
      Entry.withdrawal(Withdrawal { design: "N" }),
    )
  )
  expect ledger.record(summer_order(10)).is_empty()
  expect ledger.record(summer_order(9)) is [issued] and issued.change == -4.00
}

test "the latest statement is the last correction, which names its own cause" {
  var ledger = matched_exchange()
  expect ledger.latest_statement("Thimble", "Summer")?.cause == :report("R-1")

  cut = ledger.record(summer_order(5))[0]
  expect cut.number == 2 and cut.cause == :order("P-1")
  expect ledger.latest_statement("Thimble", "Summer") == cut

  released = ledger.record(:withdrawal(Withdrawal { design: "X" }))[0]
  expect released.number == 3 and released.cause == :withdrawal("X")
  expect ledger.latest_statement("Thimble", "Summer") == released
}

test "a correction shows the allowance as it stands, after invoices and other seasons' reports" {
  var ledger = matched_exchange()
  _ = ledger.record(:invoice(Invoice { id: "I-3", shop: "Thimble", lines: [ten_copies] }))
  expect ledger.latest_statement("Thimble", "Summer")?.allowance_left == 16.00
  expect ledger.record(summer_order(9))[0].allowance_left == 24.00
  _ = ledger.record(report("R-2", "Thimble", "A", 1))
  expect ledger.record(summer_order(8))[0].allowance_left == 20.00
}

test "a slow seller stays one if its design is retired later" {
  var ledger = two_shops()
  _ = ledger.record(report("R-1", "Thimble", "A", 2))
  expect ledger.record(:season(Season { id: "Fall", exchange: ["A"] })).is_empty()
  spring = ledger.record(report("R-2", "Thimble", "A", 3))[0]
  expect spring.accepted.map(item => item.kind) == [:slow_seller]
  expect spring.totals.credit == 8.00 and spring.totals.held == 0 and spring.allowance_left == 0

  fall = ledger.record(report("R-3", "Thimble", "A", 3, "Fall"))[0]
  expect fall.accepted.map(item => item.kind) == [:exchange]
  expect fall.totals.credit == 0 and fall.totals.held == 12.00 and fall.allowance_left == 0
}

// Thimble ordered and bought ten copies of N when it was new, in the summer. The fall has retired
// it for exchange, and the shop has ordered nothing since.
fn retired_in_the_fall() -> Ledger {
  var ledger = two_shops()
  _ = ledger.record(:season(Season { id: "Summer", new: ["N"] }))
  _ = ledger.record(summer_order(10))
  lines: List<Line> = [Line { ..ten_copies, design: "N" }]
  _ = ledger.record(:invoice(Invoice { id: "I-2", shop: "Thimble", lines }))
  _ = ledger.record(:season(Season { id: "Fall", new: ["F"], exchange: ["N"] }))
  ledger
}

test "the order that bought a design doesn't count as its replacement" {
  var ledger = retired_in_the_fall()
  expect ledger.record(report("R-1", "Thimble", "N", 10, "Summer"))[0].totals.credit == 0
}

test "a report for an earlier season doesn't cost a shop its exchange" {
  var ledger = retired_in_the_fall()
  _ = ledger.record(report("R-1", "Thimble", "N", 10, "Spring"))
  lines: List<Line> = [Line { ..ten_copies, design: "F" }]
  _ = ledger.record(:order(Order { id: "P-2", shop: "Thimble", season: "Fall", lines }))
  expect ledger.record(report("R-2", "Thimble", "N", 10, "Fall"))[0].totals.credit == 40.00
}

test "copies that are reported too early are refused, and the statement says why" {
  var ledger = retired_in_the_fall()
  issued = ledger.record(report("R-1", "Thimble", "N", 12, "Summer"))[0]
  expect issued.refused.map(refusal => (Int(refusal.copies), refusal.reason.label)) == [
    (10, "retired for exchange in a later season"),
    (2, "more than were bought and not yet returned"),
  ]
}

test "a misprint is accepted in any season, even if it was retired for exchange" {
  var ledger = retired_in_the_fall()
  _ = ledger.record(:withdrawal(Withdrawal { design: "N" }))
  season: SeasonId = each("Spring", "Summer", "Fall")
  expect ledger.record(report("R-1", "Thimble", "N", 10, season))[0].change == 40.00
}

test "a withdrawal doesn't reopen refused copies, but a new report can" {
  var ledger = two_shops()
  _ = ledger.record(:shop(Shop { id: "Reel", allowance_percent: 10 }))
  lines: List<Line> = [
    Line { design: "apron", copies: 10, price: 3.00 },
    Line { design: "skirt", copies: 10, price: 4.00 },
  ]

  _ = ledger.record(:invoice(Invoice { id: "I-1", shop: "Reel", lines }))
  var sent = Report {
    id: "R-1",
    shop: "Reel",
    season: "Spring",
    lines: [Leftover { design: "apron", copies: 10 }, Leftover { design: "skirt", copies: 1 }],
  }

  first = ledger.record(:report(sent))[0]
  expect first.change == 6.00 and first.allowance_left == 1.00
  expect first.refused.map(refusal => (Int(refusal.copies), refusal.reason))
    == [(8, :over_allowance), (1, :over_allowance)]

  corrected = ledger.record(:withdrawal(Withdrawal { design: "apron" }))[0]
  expect corrected.change == 0 and corrected.allowance_left == 7.00
  expect corrected.refused == first.refused

  sent.id = "R-2"
  sent.lines[0].copies = 8
  last = ledger.record(:report(sent))[0]
  expect last.change == 28.00 and last.allowance_left == 3.00 and last.refused == first.refused
}

fn invoice_against_p1(id: entries.InvoiceId, copies: Int) -> Entry {
  lines: List<Line> = [Line { design: "N", copies, price: 4.00 }]
  :invoice(Invoice { id, shop: "Thimble", order: "P-1", lines })
}

test "the close pays for what was invoiced, up to the exchanges' value" {
  var ledger = matched_exchange()
  copies = each(1, 10, 11)
  _ = ledger.record(invoice_against_p1("I-3", copies))
  expect ledger.record(:close(Close { season: "Summer" })) is [issued]
    and issued.totals.ordered.units == 400 * copies
    and issued.totals.credit.units == 400 * min(copies, 10)
  expect ledger.copies_left("Thimble", "X") == 0
}

test "a late invoice adds copies, but no credit, even if the season had no room for it" {
  var ledger = matched_exchange()
  most = Int.max_value() / 400
  lines: List<Line> = [Line { design: "N", copies: most - 10, price: 4.00 }]
  _ = ledger.record(:order(Order { id: "P-2", shop: "Thimble", season: "Summer", lines }))
  expect ledger.record(invoice_against_p1("I-3", 11)) fails :too_large
  last = ledger.record(:close(Close { season: "Summer" }))[0]
  expect ledger.record(invoice_against_p1("I-3", 11)).is_empty()
  expect ledger.copies_left("Thimble", "N") == 11 and ledger.allowance_left("Thimble") == 24.80
  expect ledger.latest_statement("Thimble", "Summer") == last

  corrected = ledger.record(:withdrawal(Withdrawal { design: "X" }))[0]
  expect corrected.closed and corrected.totals.ordered == 0 and corrected.change == 40.00
}

test "a season is closed to a shop that opens later, and an earlier season stays open" {
  var ledger = matched_exchange()
  _ = ledger.record(:close(Close { season: "Summer" }))
  _ = ledger.record(:shop(Shop { id: "Reel", allowance_percent: 10 }))
  expect ledger.record(report("R-1", "Reel", "A", 1, "Summer")) fails :closed_season("Summer")
  expect ledger.record(report("R-1", "Reel", "A", 1, "Spring")) is [issued] and not issued.closed
}

fn link(invoice: entries.InvoiceId, order: entries.OrderId) -> Entry {
  :link(entries.Link { shop: "Thimble", invoice, order })
}

// N is new in the fall too. Thimble has reported in both seasons, and has canceled orders in each.
// I-3 is against the summer's P-1, and I-4 has no order.
fn summer_and_fall() -> Ledger {
  var ledger = matched_exchange()
  _ = ledger.record(:season(Season { id: "Fall", new: ["N", "F"] }))
  _ = ledger.record(:order(Order { id: "P-2", shop: "Thimble", season: "Summer", lines: [] }))
  _ = ledger.record(:order(Order { id: "P-3", shop: "Thimble", season: "Fall", lines: [] }))
  _ = ledger.record(report("R-2", "Thimble", "A", 1, "Fall"))
  _ = ledger.record(invoice_against_p1("I-3", 3))
  lines: List<Line> = [Line { ..ten_copies, design: "N" }]
  _ = ledger.record(:invoice(Invoice { id: "I-4", shop: "Thimble", lines }))
  ledger
}

test "a link can't add to a closed season's statement, or take from it" {
  var ledger = summer_and_fall()
  last = ledger.record(:close(Close { season: "Summer" }))[0]
  expect ledger.record(each(link("I-4", "P-1"), link("I-3", "P-3"))) fails :closed_season("Summer")
  expect ledger.latest_statement("Thimble", "Summer") == last
  expect ledger.latest_statement("Thimble", "Fall")?.totals.ordered == 0
}

test "an invoice stays in its open season if its link to a closed one is rejected" {
  var ledger = summer_and_fall()
  fall = ledger.record(link("I-4", "P-3"))[0]
  _ = ledger.record(:close(Close { season: "Summer" }))
  expect ledger.record(link("I-4", "P-1")) fails :closed_season("Summer")
  expect ledger.latest_statement("Thimble", "Fall") == fall
  expect ledger.record(:close(Close { season: "Fall" }))[0].totals.ordered == 40.00
}

test "an invoice that counted at the close can move within its season, but still can't leave" {
  var ledger = summer_and_fall()
  _ = ledger.record(:close(Close { season: "Summer" }))
  expect ledger.record(link("I-3", each("P-1", "P-2"))).is_empty()
  expect ledger.record(link("I-3", "P-3")) fails :closed_season("Summer")
}

test "a late invoice never counts in its closed season, but can leave for an open one" {
  var ledger = summer_and_fall()
  last = ledger.record(:close(Close { season: "Summer" }))[0]
  _ = ledger.record(invoice_against_p1("I-5", 2))
  expect ledger.record(link("I-5", "P-1")).is_empty()
  expect ledger.record(link("I-5", "P-2")) fails :closed_season("Summer")
  expect ledger.record(link("I-5", "P-3")) is [issued]
    and issued.season == "Fall"
    and issued.totals.ordered == 8.00
  expect ledger.latest_statement("Thimble", "Summer") == last
}

test "an invoice with none of a closed season's new designs can leave it" {
  var ledger = summer_and_fall()
  lines: List<Line> = [Line { ..ten_copies, design: "F" }]
  _ = ledger.record(:invoice(Invoice { id: "I-5", shop: "Thimble", order: "P-1", lines }))
  _ = ledger.record(:close(Close { season: "Summer" }))
  expect ledger.record(link("I-5", "P-3")) is [issued] and issued.totals.ordered == 40.00
}

test "an invoice can leave a closed season in which the shop never reported" {
  var ledger = summer_and_fall()
  _ = ledger.record(:season(Season { id: "Winter", new: ["N"] }))
  _ = ledger.record(:order(Order { id: "P-4", shop: "Thimble", season: "Winter", lines: [] }))
  _ = ledger.record(link("I-4", "P-4"))
  _ = ledger.record(:close(Close { season: "Winter" }))
  expect ledger.record(link("I-4", "P-3")) is [issued] and issued.totals.ordered == 40.00
}

test "a close lists the largest invoice, though the season had no room to link it" {
  var ledger = matched_exchange()
  _ = ledger.record(invoice_against_p1("I-3", 1))
  _ = ledger.record(:order(Order { id: "P-2", shop: "Thimble", season: "Summer", lines: [] }))
  _ = ledger.record(summer_order(1000))
  most = Int.max_value() - 8400
  lines: List<Line> = [Line { design: "N", copies: 1, price: money.Money.units(most) }]
  _ = ledger.record(:invoice(Invoice { id: "I-4", shop: "Thimble", lines }))
  expect ledger.record(link("I-4", "P-2")) fails :too_large
  expect ledger.record(:close(Close { season: "Summer" }))[0].unlinked is [item]
    and item.invoice == "I-4"
    and item.value.units == most
}

test "an invoice that a close listed can still count in an open season" {
  var ledger = summer_and_fall()
  last = ledger.record(:close(Close { season: "Summer" }))[0]
  expect last.unlinked == [statement.Unlinked { invoice: "I-4", value: 40.00 }]
  expect ledger.record(link("I-4", "P-3")) is [issued] and issued.totals.ordered == 40.00
  expect ledger.latest_statement("Thimble", "Summer") == last
}
