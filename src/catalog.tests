fn spring() -> Catalog {
  var catalog = Catalog()
  catalog.announce(Season { id: "Spring", new: ["N"], outright: ["O"], exchange: ["X"] })
  catalog
}

test "a retired design keeps its terms, but a design is new only in its own season" {
  var catalog = spring()
  catalog.announce(Season { id: "Fall", new: ["F"] })
  expect catalog.kind("O") == :outright and catalog.kind("X") == :exchange
  expect catalog.kind(each("N", "unlisted")) == :slow_seller
  expect catalog.is_new("Spring", "N") and not catalog.is_new("Fall", "N")
}

test "a misprint stays one, whether it's retired before or after" {
  var catalog = spring()
  catalog.withdraw("X")
  catalog.withdraw("N")
  catalog.announce(Season { id: "Fall", exchange: ["N"] })
  expect catalog.kind(each("X", "N")) == :misprint
}

test "a season that contradicts itself or an earlier one is rejected" {
  var catalog = spring()
  expect catalog.announce(Season { id: "Spring" }) fails :repeated_season(_)
  expect catalog.announce(Season { id: "Fall", outright: ["X"] }) fails :already_retired(_)
  expect catalog.announce(Season { id: "Fall", new: ["O"] }) fails :already_retired(_)
  conflicting = each(
    Season { id: "Fall", new: ["A"], outright: ["A"] },
    Season { id: "Fall", new: ["A"], exchange: ["A"] },
    Season { id: "Fall", outright: ["A"], exchange: ["A"] },
  )
  expect catalog.announce(conflicting) fails :conflicting_terms(_)
  expect not catalog.has_season("Fall")
}

test "a season is rejected for the first of its new designs that's been withdrawn" {
  var catalog = spring()
  catalog.withdraw("A")
  catalog.withdraw("B")
  fall = Season { id: "Fall", new: ["F", "B", "A"], exchange: ["N"] }
  expect catalog.announce(fall) fails :already_withdrawn("B")
  expect not catalog.has_season("Fall") and catalog.kind("N") == :slow_seller

  catalog.announce(Season { ..fall, new: ["F"], outright: ["A", "B"] })
  expect catalog.is_new("Fall", "F") and catalog.kind(each("A", "B")) == :misprint
}

test "a season's other faults are named before a withdrawn design" {
  var catalog = spring()
  catalog.withdraw("A")
  fall = Season { id: "Fall", new: ["A"] }
  expect catalog.announce(Season { ..fall, id: "Spring" }) fails :repeated_season(_)
  expect catalog.announce(Season { ..fall, new: ["A", "O"] }) fails :already_retired("O")
  expect catalog.announce(Season { ..fall, outright: ["A"] }) fails :conflicting_terms("A")
  expect catalog.announce(Season { ..fall, exchange: ["A"] }) fails :conflicting_terms("A")
}
