fn request(design: Design, copies: Copies) -> Request {
  Request { season: "Spring", report: "R-1", design, copies }
}

test "only copies that were bought and not yet returned are accepted" {
  var history = History()
  history.add_invoice("I-1", [Line { design: "A", copies: 5, price: 4.00 }])
  expect history.accept(request("B", 1)) == 0
  expect history.accept(request("A", 3)) == 3
  expect history.accept(request("A", 3)) == 2
  expect history.accept(request("A", 1)) == 0

  history.add_invoice("I-2", [Line { design: "A", copies: 1, price: 6.00, discount_percent: 25 }])
  expect history.accept(request("A", 2)) == 1
  expect history.returns.map(item => item.value) == [12.00, 8.00, 4.50]
}

test "an invoice that's too large to add up changes nothing" {
  var history = History()
  small = Line { design: "A", copies: 1, price: 0.01 }
  history.add_invoice("I-1", [small])
  huge = each(
    Line { design: "A", copies: Int.max_value() - 1, price: 0 },
    Line { design: "A", copies: 1, price: money.Money.units(Int.max_value() - 1) },
    Line { design: "A", copies: 2, price: money.Money.units(Int.max_value()) },
  )
  expect history.add_invoice("I-2", [small, huge]) fails :too_large
  expect history.left("A") == 1
}
