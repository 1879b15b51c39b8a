// Two copies at 5.00, one free copy, and two at 3.00.
fn three_lots() -> Holding {
  var holding = Holding()
  holding.add("I-1", 2, 10.00)
  holding.add("I-2", 1, 0)
  holding.add("I-3", 2, 6.00)
  holding
}

test "the oldest copies come back first, each at its own price" {
  var holding = three_lots()
  expect holding.take_back(4, none) == [
    Portion { invoice: "I-1", copies: 2, value: 10.00 },
    Portion { invoice: "I-2", copies: 1, value: 0 },
    Portion { invoice: "I-3", copies: 1, value: 3.00 },
  ]
  expect holding.left() == 1
}

test "a copy comes back only once" {
  var holding = three_lots()
  _ = holding.take_back(4, none)
  expect holding.take_back(4, none) == [Portion { invoice: "I-3", copies: 1, value: 3.00 }]
  expect holding.take_back(4, none).is_empty()
}

test "a budget doesn't skip an old copy to reach a cheaper one" {
  var holding = three_lots()
  expect holding.take_back(5, 9.99) == [Portion { invoice: "I-1", copies: 1, value: 5.00 }]
}

test "one budget covers all the lots" {
  var holding = three_lots()
  expect holding.take_back(5, 15.99).sum(portion => portion.value) == 13.00
  expect holding.left() == 1
}
