// Calls the library directly, and follows a shop's credit as its order shrinks.
import credits { Invoice, Ledger, Leftover, Line, Order, Report, Season, Shop, ShopId }

const shop: ShopId = "Thimble"

fn main() {
  var ledger = Ledger()
  coats = Line { design: "coat", copies: 10, price: 12.00, discount_percent: 50 }
  _ = ledger.record(:shop(Shop { id: shop, allowance_percent: 10 }))
  _ = ledger.record(:invoice(Invoice { id: "I-1", shop, lines: [coats] }))
  _ = ledger.record(:season(Season { id: "Spring", new: ["dress"], exchange: ["coat"] }))

  unsold = Leftover { design: "coat", copies: 10 }
  _ = ledger.record(:report(Report { id: "R-1", shop, season: "Spring", lines: [unsold] }))

  for copies in [10, 5] {
    dresses = Line { design: "dress", copies, price: 7.00 }
    order = Order { id: "P-1", shop, season: "Spring", lines: [dresses] }
    for issued in ledger.record(:order(order)) {
      Console.print("{copies} dresses: credit {issued.totals.credit}, change {issued.change}")
    }
  }
}
