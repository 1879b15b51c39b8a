// Values the copies of one invoice line.
import ./entries { Copies, InvoiceId }
import ./money { Amount }

pub type Count = Int where it >= 0

// The copies that a shop bought on one invoice line, and what has become of them.
pub type Lot {
  pub readonly invoice: InvoiceId,
  pub readonly bought: Copies,
  pub readonly paid: Amount,
  pub readonly returned: Count = 0,
  pub readonly credited: Amount = 0,
}
  claim @returned <= @bought
  // The returned copies have earned their share of the line's net price, rounded down to a cent.
  // It's the running total that's rounded, so returning copies one at a time gains or loses
  // nothing.
  claim @credited.units == @paid.units * @returned / @bought
  // A shop never gets back more than it paid, so free copies earn nothing.
  claim @credited <= @paid
  // A shop that returns every copy gets back every cent.
  claim if @returned == @bought { @credited == @paid }

// What an invoice line says, which no return changes.
pub spec data Purchase { invoice: InvoiceId, copies: Int, cents: Int }

pub spec fn Lot.purchase(self) -> Purchase {
  Purchase { invoice: @invoice, copies: @bought, cents: @paid.units }
}

// Whether some of the line's copies are worth `cents`, at its net price and to less than a cent.
// So free copies are worth nothing, and a price that divides evenly is exact.
pub spec fn Purchase.has_share(self, copies: Int, cents: Int) -> Bool {
  copies <= @copies and (cents - 1) * @copies < @cents * copies < (cents + 1) * @copies
}

pub fn Lot.new(invoice: InvoiceId, bought: Copies, paid: Amount) -> Lot {
  Lot { invoice, bought, paid }
}

pub fn Lot.left(self) -> Count { @bought - @returned }

// What the next `copies` copies would earn.
pub fn Lot.value_of(self, copies: Count) -> Amount {
  require copies <= @left()
  claim never panics
  claim result.units == @cents_for(copies)

  total =
    @paid.mul_div(@returned + copies, @bought, :down) else panic("a part fits if the whole does")
  total - @credited
}

pub spec fn Lot.cents_for(self, copies: Int) -> Int {
  @paid.units * (@returned + copies) / @bought - @credited.units
}

// Claims check a return's value in two ways, and need both. This one gives the very cent. But that
// depends on how many copies came back before, so it only holds at the time of the return.
pub spec fn Lot.is_next_value(self, invoice: InvoiceId, copies: Int, value: Amount) -> Bool {
  invoice == @invoice and value.units == @cents_for(copies)
}

// This one leaves the rounding open, and so holds for good, whatever is returned later.
pub spec fn Lot.is_fair_share(self, invoice: InvoiceId, copies: Int, value: Amount) -> Bool {
  invoice == @invoice and @purchase().has_share(copies, value.units)
}

// The most copies, up to `wanted`, whose value is within the budget.
pub fn Lot.most_within(self, wanted: Count, budget: Amount) -> Count {
  require wanted <= @left()
  claim never panics
  claim result <= wanted and @cents_for(result) <= budget.units
  claim result == wanted or @cents_for(result + 1) > budget.units

  if @value_of(wanted) <= budget { return wanted }

  // This many returned copies, in all, would be the first to go over the budget.
  too_many = @bought.mul_div((@credited + budget).units + 1, @paid.units, :up)
    else panic("the budget runs out before the lot does")
  too_many - 1 - @returned
}

// Marks copies as returned, and gives their value.
pub fn Lot.take_back(edit self, copies: Count) -> Amount {
  require copies <= @left()
  claim result.units == (old self).cents_for(copies)
  claim @purchase().has_share(copies, result.units)
  claim @returned == old @returned + copies and @credited == old @credited + result
  claim result.units + @cents_for(1) == (old self).cents_for(copies + 1)
  claim @invoice == old @invoice and @bought == old @bought and @paid == old @paid

  value = @value_of(copies)
  @returned += copies
  @credited += value
  value
}
