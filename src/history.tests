fn request(design: Design, copies: Copies, kind: Kind = :outright) -> Request {
  Request { season: "Spring", report: "R-1", design, kind, copies }
}

test "only copies that were bought and not yet returned are accepted" {
  var history = History()
  history.add_invoice("I-1", [Line { design: "A", copies: 5, price: 4.00 }], 0)
  expect history.accept(request("B", 1)) == 0
  expect history.accept(request("A", 3)) == 3
  expect history.accept(request("A", 3)) == 2
  expect history.accept(request("A", 1)) == 0

  history.add_invoice(
    "I-2",
    [Line { design: "A", copies: 1, price: 6.00, discount_percent: 25 }],
    0,
  )
  expect history.accept(request("A", 2)) == 1
  expect history.returns.map(item => item.value) == [12.00, 8.00, 4.50]
}

test "an invoice that's too large to add up changes nothing" {
  var history = History()
  small = Line { design: "A", copies: 1, price: 0.01 }
  history.add_invoice("I-1", [small], 0)
  huge = each(
    Line { design: "A", copies: Int.max_value() - 1, price: 0 },
    Line { design: "A", copies: 1, price: money.Money.units(Int.max_value() - 1) },
    Line { design: "A", copies: 2, price: money.Money.units(Int.max_value()) },
  )
  expect history.add_invoice("I-2", [small, huge], 0) fails :too_large
  expect history.left("A") == 1
}

test "slow sellers are accepted until the allowance runs out" {
  var history = History()
  history.add_invoice("I-1", [Line { design: "A", copies: 25, price: 4.00 }], 10)
  expect history.accept(request("A", 5, :slow_seller)) == 2
  expect history.allowance_left() == 2.00

  // Any later invoice adds to what's left.
  history.add_invoice("I-2", [Line { design: "B", copies: 10, price: 4.00 }], 5)
  expect history.accept(request("A", 5, :slow_seller)) == 1
  expect history.allowance_left() == 0
}

test "other returns neither need the allowance nor use it" {
  var history = History()
  history.add_invoice("I-1", [Line { design: "A", copies: 25, price: 4.00 }], 10)
  expect history.accept(request("A", 25, each(:misprint, :outright, :exchange))) == 25
  expect history.allowance_left() == 10.00
}

test "a slow seller that turns out to be a misprint gives its allowance back, once" {
  var history = History()
  history.add_invoice("I-1", [Line { design: "A", copies: 10, price: 4.00 }], 10)
  history.add_invoice("I-2", [Line { design: "B", copies: 10, price: 6.00 }], 10)
  expect history.accept(request("A", 1, :slow_seller)) == 1
  expect history.accept(request("B", 1, :slow_seller)) == 1
  expect history.allowance_left() == 0

  for _ in 0..2 {
    history.mark_misprinted("A")
    expect history.allowance_left() == 4.00
    expect history.returns.map(item => item.kind) == [:misprint, :slow_seller]
    expect history.left("A") == 9
  }
}
