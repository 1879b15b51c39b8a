// The documents that a publisher and its shops exchange, which are the library's input.
import json { Json }
import unicode
import ./money { Amount, Money, Percent }

pub type Design = distinct Text
  where has_no_formatting(it), "can't hold an invisible formatting character",
    has_bare_ends(it), "can't be empty, or begin or end with a space"

pub type ShopId = distinct Text
  where has_no_formatting(it), "can't hold an invisible formatting character",
    has_bare_ends(it), "can't be empty, or begin or end with a space"

pub type SeasonId = distinct Text
  where has_no_formatting(it), "can't hold an invisible formatting character",
    has_bare_ends(it), "can't be empty, or begin or end with a space"

pub type InvoiceId = distinct Text
  where has_no_formatting(it), "can't hold an invisible formatting character",
    has_bare_ends(it), "can't be empty, or begin or end with a space"

pub type ReportId = distinct Text
  where has_no_formatting(it), "can't hold an invisible formatting character",
    has_bare_ends(it), "can't be empty, or begin or end with a space"

pub type OrderId = distinct Text
  where has_no_formatting(it), "can't hold an invisible formatting character",
    has_bare_ends(it), "can't be empty, or begin or end with a space"

// A formatting character or a stray space would let a repeated document pass as a new one.
fn has_no_formatting(text: Str) -> Bool {
  text.is_ascii() or not text.chars.any(c => unicode.category(c) == :format)
}

fn has_bare_ends(text: Str) -> Bool { not text.is_empty() and unicode.trim(text).size == text.size }

pub type Copies = Int where it >= 1

pub type Entry =
  | shop(Shop)
  | season(Season)
  | invoice(Invoice)
  | report(Report)
  | order(Order)
  | withdrawal(Withdrawal)
  | close(Close)
  | link(Link)

pub Entry is Json { tag = :member("type") }

// Opens a shop's account, or changes its percentage. Each later invoice adds that share of its net
// total to the shop's allowance for slow sellers.
pub data Shop { id: ShopId, allowance_percent: Percent }

// The publisher's notice that a design has a printing error.
pub data Withdrawal { design: Design }

// The publisher's notice that a season is over, for all shops and for good.
pub data Close { season: SeasonId }

// The publisher's announcement of a season.
pub data Season {
  id: SeasonId,
  new: List<Design> = [],       // Only these count toward the season's matching orders.
  outright: List<Design> = [],  // These are retired, and their credit needs no order.
  exchange: List<Design> = [],  // These are retired, and their credit needs a matching order.
}

// What a shop was billed for. Only invoiced copies can be returned.
pub data Invoice {
  id: InvoiceId,
  shop: ShopId,
  order: OrderId? = none,  // The order that it's against. A link can set or change it later.
  lines: List<Line>,
}

// The publisher's notice that an earlier invoice is against this order, and no longer any other.
pub data Link { shop: ShopId, invoice: InvoiceId, order: OrderId }

// A shop's count of the envelopes that it wants to return.
pub data Report { id: ReportId, shop: ShopId, season: SeasonId, lines: List<Leftover> }

pub data Leftover { design: Design, copies: Copies }

// A shop's order for a season's replacements. To revise one, send it again with the same id and all
// the lines that remain. To cancel it, send it with none.
pub data Order { id: OrderId, shop: ShopId, season: SeasonId, lines: List<Line> }

// A line of an invoice or an order. The price is for one copy, before the discount.
pub data Line { design: Design, copies: Copies, price: Amount, discount_percent: Percent = 0 }

// What the whole line costs after its discount, or none if that's too large to work out.
pub fn Line.net(self) -> Amount? {
  claim (result is none) == @is_too_large()
  claim if result is some(net) { net.units == @net_cents() }
  claim if @price == 0 or @discount_percent == 100 { (result else 0) == 0 }

  gross = try @price.units.checked_mul(@copies)
  money.discounted(Money.units(gross), @discount_percent)
}

pub spec fn Line.is_too_large(self) -> Bool { @price.units * @copies > Int.max_value() }

pub spec fn Line.net_cents(self) -> Int {
  (@price.units * @copies * (1_000_000 - @discount_percent.units) + 500_000) / 1_000_000
}

pub spec fn has_oversized_line(lines: [Line]) -> Bool { lines.any(line => line.is_too_large()) }

// Whether each line before its discount, and the net total of them all, fits in an Amount.
pub spec fn can_add_up(lines: [Line]) -> Bool {
  not has_oversized_line(lines) and lines.sum(line => line.net_cents()) <= Int.max_value()
}

// What some lines cost together, or none if that's too large to work out.
pub fn net_total(lines: [Line]) -> Amount? {
  claim (result is none) == not can_add_up(lines)
  claim if result is some(total) { total.units == lines.sum(line => line.net_cents()) }

  var total: Amount = 0
  for line in lines { total = try total.checked_add(try line.net()) }
  total
}

expect Line { design: "A", copies: 3, price: 9.95, discount_percent: 45 }.net() == 16.42
expect Line { design: "A", copies: Int.max_value(), price: 0.02 }.net() is none
