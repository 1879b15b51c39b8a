test "a price that doesn't divide evenly is paid back to the cent" {
  var lot = Lot("I-1", 3, 10.00)
  expect lot.take_back(1) == 3.33
  expect lot.take_back(1) == 3.33
  expect lot.take_back(1) == 3.34
  expect lot.left() == 0
}

test "free copies earn nothing, and fit any budget" {
  var lot = Lot("I-1", 4, 0)
  expect lot.most_within(4, 0) == 4
  expect lot.take_back(4) == 0
}

test "a budget buys whole copies" {
  lot = Lot("I-1", 3, 10.00)
  expect lot.most_within(3, 3.32) == 0
  expect lot.most_within(3, 3.33) == 1
  expect lot.most_within(3, 9.99) == 2
  expect lot.most_within(3, 10.00) == 3
}

test "the largest lot is valued without overflow" {
  var lot = Lot("I-1", Int.max_value(), money.Money.units(Int.max_value()))
  expect lot.most_within(Int.max_value(), 1.00) == 100
  expect lot.take_back(Int.max_value()) == lot.paid
}
