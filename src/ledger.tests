import ./entries { Invoice, Leftover, Line, Order, Report, Season, Shop, Withdrawal }

const ten_copies = Line { design: "A", copies: 10, price: 4.00 }

// Two shops have each bought ten copies of one design, and earned an allowance of 8.00.
fn two_shops() -> Ledger {
  var ledger = Ledger()
  _ = ledger.record(:season(Season { id: "Spring" }))
  shops: List<ShopId> = ["Thimble", "Bobbin"]
  for shop in shops {
    _ = ledger.record(:shop(Shop { id: shop, allowance_percent: 20 }))
    _ = ledger.record(:invoice(Invoice { id: "I-1", shop, lines: [ten_copies] }))
  }

  ledger
}

fn report(id: entries.ReportId, shop: ShopId, copies: Int, season: SeasonId = "Spring") -> Entry {
  :report(Report { id, shop, season, lines: [Leftover { design: "A", copies }] })
}

test "one shop's returns leave another's copies and allowance alone" {
  var ledger = two_shops()
  expect ledger.record(report("R-1", "Thimble", 2)) is [issued] and issued.change == 8.00
  expect ledger.allowance_left("Thimble") == 0 and ledger.copies_left("Thimble", "A") == 8
  expect ledger.allowance_left("Bobbin") == 8.00 and ledger.copies_left("Bobbin", "A") == 10
  expect ledger.latest_statement("Bobbin", "Spring") is none
}

test "a withdrawal reaches every shop, and refused copies can then be reported again" {
  var ledger = two_shops()
  _ = ledger.record(report("R-1", "Thimble", 10))
  _ = ledger.record(report("R-1", "Bobbin", 1))
  corrected = ledger.record(:withdrawal(Withdrawal { design: "A" }))
  expect corrected.map(issued => issued.shop) == ["Thimble", "Bobbin"]
  expect ledger.record(report("R-2", "Thimble", 8)) is [issued] and issued.totals.credit == 40.00
  expect ledger.allowance_left(each("Thimble", "Bobbin")) == 8.00
}

test "a shop's new percentage applies to its later invoices only" {
  var ledger = two_shops()
  _ = ledger.record(:shop(Shop { id: "Thimble", allowance_percent: 5 }))
  expect ledger.allowance_left("Thimble") == 8.00
  _ = ledger.record(:invoice(Invoice { id: "I-2", shop: "Thimble", lines: [ten_copies] }))
  expect ledger.allowance_left("Thimble") == 10.00
}

test "an entry for an unknown shop or season is rejected" {
  var ledger = two_shops()
  order = Order { id: "P-1", shop: "Thimbel", season: "Spring", lines: [] }
  expect ledger.record(:order(order)) fails :unknown_shop(_)
  expect ledger.record(:order(Order {
    ..order,
    shop: "Thimble",
    season: "Fall",
  })) fails :unknown_season(_)

  expect ledger.record(report("R-1", "Thimbel", 1)) fails :unknown_shop(_)
  expect ledger.record(report("R-1", "Thimble", 1, "Fall")) fails :unknown_season(_)
  invoice = Invoice { id: "I-2", shop: "Thimbel", lines: [] }
  expect ledger.record(:invoice(invoice)) fails :unknown_shop(_)
  expect ledger.allowance_left("Thimbel") is none
}

test "the largest invoice is credited once, however often it's reported" {
  var ledger = two_shops()
  most = Int.max_value()
  _ = ledger.record(:shop(Shop { id: "Chain", allowance_percent: 100 }))
  lines: List<Line> = [Line { design: "A", copies: most, price: 0.01 }]
  _ = ledger.record(:invoice(Invoice { id: "I-1", shop: "Chain", lines }))
  expect ledger.record(report("R-1", "Chain", most))[0].change.units == most
  expect ledger.record(report("R-2", "Chain", most))[0].change == 0
}
