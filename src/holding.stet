// Chooses which of a shop's copies of one design come back.
import ./entries { Copies, InvoiceId }
import ./lot { Count, Lot, Purchase }
import ./money { Amount }

// Every purchase that a shop has made of one design, oldest first.
pub type Holding { pub readonly lots: List<Lot> }
  claim @bought() <= Int.max_value() and @paid_cents() <= Int.max_value()

// The copies that a return took from one lot, and their value.
pub data Portion { invoice: InvoiceId, copies: Copies, value: Amount }

pub fn Holding.new() -> Holding { Holding { lots: [] } }

pub spec fn Holding.purchases(self) -> [Purchase] { @lots.map(lot => lot.purchase()) }
pub spec fn Holding.bought(self) -> Int { @lots.sum(lot => lot.bought) }
pub spec fn Holding.returned(self) -> Int { @lots.sum(lot => lot.returned) }
pub spec fn Holding.paid_cents(self) -> Int { @lots.sum(lot => lot.paid.units) }
pub spec fn Holding.credited_cents(self) -> Int { @lots.sum(lot => lot.credited.units) }

// The copies that the shop bought and hasn't returned.
pub fn Holding.left(self) -> Count {
  claim result == @bought() - @returned()

  var left: Count = 0
  for lot in @lots { left += lot.left() }
  left
}

pub fn Holding.add(edit self, invoice: InvoiceId, copies: Copies, paid: Amount) {
  proved require @bought() + copies <= Int.max_value()
    and @paid_cents() + paid.units <= Int.max_value()
  claim @lots == old @lots + [Lot(invoice, copies, paid)]
  claim @purchases() == (old self).purchases() + [Purchase { invoice, copies, cents: paid.units }]

  @lots.push(Lot(invoice, copies, paid))
}

// Takes back up to `wanted` copies, oldest first. With a budget, it stops at the first copy that
// would go over it.
pub fn Holding.take_back(edit self, wanted: Count, budget: Amount?) -> List<Portion> {
  spec was = old self

  // The portions add up to what the lots gave, and the purchases stay as they were.
  claim @returned() == was.returned() + result.sum(portion => portion.copies)
  claim @credited_cents() == was.credited_cents() + result.sum(portion => portion.value.units)
  claim @purchases() == was.purchases()
  claim @bought() == was.bought() and @paid_cents() == was.paid_cents()
  claim result.sum(portion => portion.copies) <= wanted
  claim if budget is some(limit) {
    result.sum(portion => portion.value.units) <= limit.units
  } else {
    result.sum(portion => portion.copies) == min(wanted, was.bought() - was.returned())
  }

  // Each portion is valued at the price of a lot from the invoice that it names.
  claim every portion in result { was.lots.any(lot => portion.comes_from(lot)) }

  // No lot is touched while an older one has copies left.
  claim @lots.size == was.lots.size
  claim every newer in 0..@lots.size {
    every older in 0..newer { @lots[older].left() == 0 or @lots[newer] == was.lots[newer] }
  }

  // It only stops short if the next copy would go over the budget.
  claim if budget is some(limit) and @lots.find_where(lot => lot.left() > 0) is some(next) {
    result.sum(portion => portion.copies) == wanted
      or result.sum(portion => portion.value.units) + @lots[next].cents_for(1) > limit.units
  }

  var portions = List<Portion>(), missing: Count = wanted, spent: Amount = 0
  for at, edit lot in @lots {
    invariant @lots.size == was.lots.size
    invariant @purchases() == was.purchases()
    invariant every done in 0..at { @lots[done].left() == 0 }
    invariant every later in at..@lots.size { @lots[later] == was.lots[later] }
    invariant missing == wanted - portions.sum(portion => portion.copies)
    invariant spent.units == portions.sum(portion => portion.value.units)
    invariant if budget is some(limit) { spent <= limit }
    invariant @returned() == was.returned() + wanted - missing and @bought() == was.bought()
    invariant @credited_cents() == was.credited_cents() + spent.units
      and @paid_cents() == was.paid_cents()
    invariant every portion in portions { was.lots.any(each => portion.comes_from(each)) }

    offered = min(missing, lot.left())
    copies = if budget is some(limit) { lot.most_within(offered, limit - spent) } else { offered }
    if copies > 0 {
      value = lot.take_back(copies)
      portions.push(Portion { invoice: lot.invoice, copies, value })
      prove portions[portions.size - 1].comes_from(was.lots[at])
      missing -= copies
      prove spent.units + value.units <= @credited_cents() <= @paid_cents()
      spent += value
    }

    if lot.left() > 0 { break }
  }

  prove @returned() <= @bought()
  prove if @lots.all(lot => lot.left() == 0) { @returned() == @bought() }

  portions
}

// One and the same lot passes both checks of the portion's value. History's claims use each.
pub spec fn Portion.comes_from(self, lot: Lot) -> Bool {
  lot.is_next_value(@invoice, @copies, @value) and lot.is_fair_share(@invoice, @copies, @value)
}
