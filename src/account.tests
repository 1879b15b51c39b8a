import ./entries { Leftover, Line, Season }
import ./statement { Reason }

fn designs() -> Catalog {
  var known = Catalog()
  known.announce(Season { id: "Spring", new: ["N"], outright: ["O"], exchange: ["X"] })
  known.announce(Season { id: "Fall", new: ["F"] })
  known
}

// The shop has bought ten each of three designs at 4.00, which earns an allowance of 12.00.
fn stocked() -> Account {
  var account = Account("Thimble", 10)
  bought: List<Design> = ["O", "X", "S"]
  lines = bought.map(design => Line { design, copies: 10, price: 4.00 })
  _ = account.add_invoice(Invoice { id: "I-1", shop: "Thimble", lines }, designs())
  account
}

fn Account.report(
  edit self,
  id: ReportId,
  design: Design,
  copies: Int,
  season: SeasonId = "Spring",
) -> Statement {
  @settle(Report { id, shop: "Thimble", season, lines: [Leftover { design, copies }] }, designs())
}

fn reasons(issued: Statement) -> List<(Int, Reason)> {
  issued.refused.map(refusal => (Int(refusal.copies), refusal.reason))
}

test "each refused copy has a reason" {
  var account = stocked()
  first = account.report("R-1", "S", 12)
  expect first.totals.credit == 12.00 and first.allowance_left == 0
  expect reasons(first) == [(7, :over_allowance), (2, :none_left)]
  expect reasons(account.report("R-2", "Z", 1, "Fall")) == [(1, :never_bought)]
}

test "a second report adds to the season's statement" {
  var account = stocked()
  _ = account.report("R-1", "O", 11)
  second = account.report("R-2", "S", 1)
  expect second.number == 2 and second.totals.credit == 44.00 and second.change == 4.00
  expect reasons(second) == [(1, :none_left)]
}

test "copies that were returned in one season can't be returned in the next" {
  var account = stocked()
  _ = account.report("R-1", "X", 8)
  fall = account.report("R-2", "X", 8, "Fall")
  expect fall.number == 1 and fall.totals.held == 8.00
  expect reasons(fall) == [(6, :none_left)]
}

test "a document that's sent twice counts once" {
  var account = stocked()
  _ = account.report("R-1", "O", 1)
  expect account.report("R-1", "O", 1, each("Spring", "Fall")) fails :repeated_report(_)
  again = Invoice { id: "I-1", shop: "Thimble", lines: [] }
  expect account.add_invoice(again, designs()) fails :repeated_invoice(_)
  expect account.past.left("O") == 9
}

fn at_most_one(corrected: [Statement]) -> Statement? {
  expect corrected.size <= 1
  corrected.first()
}

// Orders copies at 5.00 each, after the discount.
fn Account.order(
  edit self,
  id: entries.OrderId,
  design: Design,
  copies: Int,
  season: SeasonId = "Spring",
) -> Statement? {
  var lines = List<Line>()
  if copies > 0 {
    lines.push(Line { design, copies, price: 10.00, discount_percent: 50 })
  }

  at_most_one(@put_order(Order { id, shop: "Thimble", season, lines }, designs()))
}

test "credit follows an order as it's placed, cut and canceled" {
  var account = stocked()
  _ = account.report("R-1", "O", 1)
  expect account.report("R-2", "X", 10).totals.held == 40.00
  expect account.order("P-1", "N", 10)?.change == 40.00
  expect account.order("P-1", "N", 8)?.change == 0
  expect account.order("P-1", "N", 3)?.change == -25.00
  expect account.order("P-1", "N", 3) is none
  expect account.order("P-1", "N", 0) is some(last)
    and last.change == -15.00
    and last.totals.credit == 4.00
}

test "orders add up, can come first, and are shared by the season's reports" {
  var account = stocked()
  expect account.order("P-1", "N", 3) is none
  expect account.order("P-2", "N", 2) is none
  expect account.report("R-1", "X", 5).change == 20.00
  expect account.report("R-2", "X", 5).change == 5.00
}

test "only the same season's new designs release credit" {
  var account = stocked()
  _ = account.report("R-1", "X", 10)
  expect account.order("P-1", each("S", "X", "F"), 10) is none
  expect account.order("P-2", "F", 10, "Fall") is none
  expect account.order("P-2", "N", 10) fails :order_in_other_season(_)
  expect account.statements.latest["Spring"].totals.credit == 0
}

test "orders that are too large to add up are rejected" {
  var account = stocked()
  most = Int.max_value() / 1000
  expect account.order("P-1", "N", most + 1) fails :too_large
  _ = account.order("P-1", "N", most)
  _ = account.order("P-2", "N", most)
  _ = account.order("P-2", "N", most)
  expect account.order("P-3", "N", most) fails :too_large
  expect account.report("R-1", "X", 10).totals.credit == 40.00
}

test "a line that's too large rejects its order, even if its design isn't new" {
  var account = stocked()
  most = Int.max_value() / 1000
  expect account.order("P-1", "S", most + 1) fails :too_large
  expect account.order("P-1", "S", most) is none
}

test "a withdrawal releases held credit in each season that it touches, once" {
  var account = stocked()
  _ = account.report("R-1", "X", 2)
  _ = account.report("R-2", "X", 3, "Fall")
  expect account.withdraw("O").is_empty()
  expect account.withdraw("X").map(issued => issued.change) == [8.00, 12.00]
  expect account.withdraw("X").is_empty()
}

test "a withdrawn slow seller keeps its credit, and frees its allowance" {
  var account = stocked()
  expect account.report("R-1", "S", 3).allowance_left == 0
  expect account.withdraw("S") is [issued] and issued.change == 0 and issued.allowance_left == 12.00
}

// Invoices copies at 5.00 each, after the discount.
fn Account.invoice(
  edit self,
  id: InvoiceId,
  order: entries.OrderId?,
  design: Design,
  copies: Int,
) -> Statement? {
  lines: List<Line> = [Line { design, copies, price: 10.00, discount_percent: 50 }]
  at_most_one(@add_invoice(Invoice { id, shop: "Thimble", order, lines }, designs()))
}

test "canceling the rest of an order keeps the credit for what was invoiced" {
  var account = stocked()
  _ = account.order("P-1", "N", 8)
  _ = account.report("R-1", "X", 10)
  expect account.invoice("I-2", "P-1", "N", 2) is none
  expect account.invoice("I-3", "P-1", "N", 1) is none
  expect account.order("P-1", "N", 0)?.change == -25.00
  expect account.order("P-1", "N", 3) is none
}

test "an invoice beyond its own order releases credit, even if another order has none" {
  var account = stocked()
  _ = account.order("P-1", "N", 0)
  _ = account.order("P-2", "N", 4)
  _ = account.report("R-1", "X", 10)
  expect account.invoice("I-2", "P-1", "N", 2) is some(issued)
    and issued.cause == :invoice("I-2")
    and issued.totals.ordered == 30.00
    and issued.change == 10.00
    and issued.allowance_left == 13.00
}

test "an invoice only counts if it names an order, and for that season's new designs" {
  var account = stocked()
  _ = account.order("P-1", "N", 0)
  _ = account.order("P-2", "F", 0, "Fall")
  _ = account.report("R-1", "X", 10)
  expect account.invoice("I-2", none, "N", 8) is none
  expect account.invoice("I-3", "P-1", each("S", "X", "F"), 8) is none
  expect account.invoice("I-4", "P-2", "N", 8) is none
  expect account.report("R-2", "X", 1, each("Spring", "Fall")).totals.ordered == 0
  expect account.past.left("N") == 16 and account.past.allowance_left() == 24.00
}

test "a rejected invoice adds no copies, counts against no order and doesn't use up its id" {
  var account = stocked()
  most = Int.max_value() / 1000
  _ = account.order("P-1", "N", 0)
  expect account.invoice("I-2", "P-9", "N", 1) fails :unknown_order("P-9")
  expect account.invoice("I-1", "P-1", "N", 1) fails :repeated_invoice(_)

  // This fits the season's orders, but not the shop's total of copies.
  lines: List<Line> = [
    Line { design: "N", copies: 1, price: 5.00 },
    Line { design: "S", copies: Int.max_value(), price: 0 },
  ]

  huge = Invoice { id: "I-2", shop: "Thimble", order: "P-1", lines }
  expect account.add_invoice(huge, designs()) fails :too_large

  // This fits the shop's totals, but not the season's orders.
  _ = account.order("P-2", "N", most)
  _ = account.order("P-3", "N", most)
  expect account.invoice("I-2", "P-1", "N", 2) fails :too_large
  expect account.past.left("N") == 0 and account.past.allowance_left() == 12.00

  expect account.invoice("I-2", "P-1", "N", 1) is none
  expect account.invoice("I-3", "P-2", "N", 2) is none
  expect account.report("R-1", "X", 1).totals.ordered.units == (2 * most + 1) * 500
}

test "an invoice's lines are kept, with what it counts for against its order" {
  var account = stocked()
  _ = account.order("P-1", "N", 1)
  _ = account.invoice("I-2", "P-1", "N", 3)
  expect account.invoices.lines["I-1"].map(line => line.design) == ["O", "X", "S"]
  expect account.on_order.against_order.get("I-1") is none
  expect account.on_order.against_order["I-2"] == orders.AgainstOrder { order: "P-1", value: 15.00 }
}

fn Account.move(edit self, invoice: InvoiceId, order: entries.OrderId) -> List<Statement> {
  @link(Link { shop: "Thimble", invoice, order }, designs())
}

test "a link is only too large if the season's orders are once the invoice has moved" {
  var account = stocked()
  most = Int.max_value() / 1000
  _ = account.order("P-1", "N", 0)
  _ = account.order("P-2", "N", 0)
  _ = account.order("P-3", "N", most)
  _ = account.order("P-4", "N", most)
  _ = account.invoice("I-2", "P-1", "N", 1)
  _ = account.invoice("I-3", "P-3", "N", 1)
  _ = account.invoice("I-4", none, "N", 1)
  _ = account.report("R-1", "X", 10)

  // The season has no room for another copy.
  expect account.move(each("I-3", "I-4"), "P-2") fails :too_large
  expect account.move("I-2", "P-2").is_empty()
  expect account.move("I-4", "P-4").is_empty()
  expect account.move("I-2", "P-3") is [issued] and issued.change == 0
  expect account.move("I-3", "P-2") is [last] and last.totals.ordered.units == (2 * most + 1) * 500
}
