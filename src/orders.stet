// Keeps the value of one shop's orders for new designs, and of what's invoiced against them.
import ./catalog { Catalog }
import ./entries { Invoice, InvoiceId, Line, Link, Order, OrderId, SeasonId, has_oversized_line }
import ./money { Amount }
import ./rejection { Rejection }

// An order belongs to one season, so neither it nor its invoices can release credit twice.
pub data Placed {
  season: SeasonId,
  // The value of the new designs in its latest version. The close sets this to zero, since only
  // invoices count from then on.
  promised: Amount,
  invoiced: Amount,  // The value of the new designs on the invoices that are against it.
}

// An order counts for the greater of its latest version and what's invoiced against it.
pub spec fn Placed.cents(self) -> Int { max(@promised.units, @invoiced.units) }

fn Placed.value(self) -> Amount { @value_with(@invoiced) }

// What the order would count for, if this were what's invoiced against it.
fn Placed.value_with(self, invoiced: Amount) -> Amount {
  if invoiced > @promised { invoiced } else { @promised }
}

// Changes what's invoiced against the order, and its season's total along with it.
fn Placed.set_invoiced(edit self, invoiced: Amount, edit totals: Map<SeasonId, Amount>) {
  proved require 0
    <= (totals.get(@season)?.units else 0) - @cents()
    <= Int.max_value() - max(@promised.units, invoiced.units)

  before = @value()
  @invoiced = invoiced
  if @value() != before { totals.get_or_insert(@season, 0) += @value() - before }
}

// The one order that an invoice is against, and what it counts for there.
//
// An invoice that names its order after the close counts for nothing, and is kept with a value of
// zero. If it were omitted, it would seem to have no order. Another season's close would then list
// it as unlinked, and a link to its own order would be taken for a move.
pub data AgainstOrder { order: OrderId, value: Amount }

pub type Orders {
  pub readonly placed: Map<OrderId, Placed>,
  // This has each invoice that's against an order. Any other is unlinked.
  pub readonly against_order: Map<InvoiceId, AgainstOrder>,
  // Each season's total is kept, since adding up its orders for every entry would be slow.
  totals: Map<SeasonId, Amount>,
}
  claim every season: SeasonId { @cents_for(season) <= Int.max_value() }
  claim every season: SeasonId { @cents_for(season) == (@totals.get(season)?.units else 0) }
  // Each invoice counts once, against one order, and nothing else counts as invoiced.
  claim every _, against in @against_order { @placed.has(against.order) }
  claim every id: OrderId {
    @invoiced_against(id) == @against_order.values()
      .sum(against => if against.order == id { against.value.units } else { 0 })
  }

pub fn Orders.new() -> Orders {
  Orders { placed: Map(), against_order: Map(), totals: Map() }
}

pub spec fn Orders.cents_for(self, season: SeasonId) -> Int {
  @placed.values().sum(order => if order.season == season { order.cents() } else { 0 })
}

pub spec fn Orders.invoiced_for(self, season: SeasonId) -> Int {
  @placed.values().sum(order => if order.season == season { order.invoiced.units } else { 0 })
}

// What a season's orders count for together.
pub fn Orders.total_for(self, season: SeasonId) -> Amount {
  claim result.units == @cents_for(season)

  @totals.get(season) else 0
}

// Adds an order, or replaces the one that has its id.
pub fn Orders.put(edit self, order: Order, designs: Catalog) {
  claim fails == (old self).rejects(order, designs)
  claim if fails { identical(self, old self) } else { @has_put(old self, order, designs) }

  var others = @total_for(order.season), invoiced: Amount = 0
  if @placed.get(order.id) is some(earlier) {
    if earlier.season != order.season { fail Rejection.order_in_other_season(order.id) }
    others -= earlier.value()
    invoiced = earlier.invoiced
  }

  promised = matching_total(order.lines, order.season, designs)
  latest = Placed { season: order.season, promised, invoiced }
  total = others.checked_add(latest.value()) else fail Rejection.too_large
  @totals[order.season] = total
  @placed[order.id] = latest
}

pub fn matching_total(lines: [Line], season: SeasonId, designs: Catalog) -> Amount {
  claim fails
    == (has_oversized_line(lines) or matching_cents(lines, season, designs) > Int.max_value())
  claim if succeeds { result.units == matching_cents(lines, season, designs) }

  var total: Amount = 0
  for at, line in lines {
    invariant total.units == matching_cents(lines[..at], season, designs)

    net = line.net() else fail Rejection.too_large
    if designs.is_new(season, line.design) {
      total = total.checked_add(net) else fail Rejection.too_large
    }
  }

  total
}

// Only the season's new designs count, at their net prices.
pub spec fn matching_cents(lines: [Line], season: SeasonId, designs: Catalog) -> Int {
  claim 0 <= result <= lines.sum(line => line.net_cents())

  lines.filter(line => designs.is_new(season, line.design)).sum(line => line.net_cents())
}

pub spec fn Orders.invoiced_against(self, id: OrderId) -> Int {
  @placed.get(id)?.invoiced.units else 0
}

// The season's total once this order has taken the place of its earlier version, if there is one.
pub spec fn Orders.cents_with(self, order: Order, designs: Catalog) -> Int {
  @cents_for(order.season)
    - (@placed.get(order.id)?.cents() else 0)
    + max(matching_cents(order.lines, order.season, designs), @invoiced_against(order.id))
}

pub spec fn Orders.rejects(self, order: Order, designs: Catalog) -> Bool {
  (@placed.get(order.id) is some(earlier) and earlier.season != order.season)
    or has_oversized_line(order.lines)
    or @cents_with(order, designs) > Int.max_value()
}

// The order counts once, as it now stands, and keeps its invoices. No other order has changed.
pub spec fn Orders.has_put(self, was: Orders, order: Order, designs: Catalog) -> Bool {
  @placed.get(order.id) is some(kept)
    and kept.season == order.season
    and kept.promised.units == matching_cents(order.lines, order.season, designs)
    and kept.invoiced.units == was.invoiced_against(order.id)
    and every other: OrderId {
      other == order.id or @placed.get(other) == was.placed.get(other)
    }
    and @cents_for(order.season) == was.cents_with(order, designs)
    and every other: SeasonId {
      other == order.season or @cents_for(other) == was.cents_for(other)
    }
    and @has_same_invoices(was)
}

spec fn Orders.has_same_invoices(self, was: Orders) -> Bool {
  identical(@against_order, was.against_order)
    and every season: SeasonId { @invoiced_for(season) == was.invoiced_for(season) }
}

// Works out what an invoice adds to the order that it names. This is apart from `add_invoice`,
// since the invoice may yet be rejected for something else.
pub fn Orders.check_invoice(self, invoice: Invoice, designs: Catalog) -> Amount {
  claim fails == @rejects_invoice(invoice, designs)
  claim if succeeds { result.units == @cents_added_by(invoice, designs) }

  id = invoice.order else return 0
  order = @placed.get(id) else fail Rejection.unknown_order(id)
  if designs.closed.has(order.season) { return 0 }
  added = matching_total(invoice.lines, order.season, designs)
  invoiced = order.invoiced.checked_add(added) else fail Rejection.too_large
  if invoiced <= order.promised { return added }
  others = @total_for(order.season) - order.value()
  if others.checked_add(invoiced) is none { fail Rejection.too_large }
  added
}

// An invoice only counts if it names an order of an open season, and then by that season's new
// designs.
pub spec fn Orders.cents_added_by(self, invoice: Invoice, designs: Catalog) -> Int {
  id = invoice.order else return 0
  order = @placed.get(id) else return 0
  if designs.closed.has(order.season) { return 0 }
  matching_cents(invoice.lines, order.season, designs)
}

pub spec fn Orders.rejects_invoice(self, invoice: Invoice, designs: Catalog) -> Bool {
  id = invoice.order else return false
  order = @placed.get(id) else return true
  (not designs.closed.has(order.season) and has_oversized_line(invoice.lines))
    or not @has_room_for(id, @cents_added_by(invoice, designs))
}

pub spec fn Orders.has_room_for(self, id: OrderId, cents: Int) -> Bool {
  @placed.get(id) is some(order) and @cents_once_invoiced(order, cents) <= Int.max_value()
}

// The total of an order's season, once that much more has been invoiced against the order.
spec fn Orders.cents_once_invoiced(self, order: Placed, cents: Int) -> Int {
  @cents_for(order.season) - order.cents() + max(order.promised.units, order.invoiced.units + cents)
}

// Puts an invoice against an order, where it counts for `added`.
pub fn Orders.add_invoice(edit self, invoice: InvoiceId, id: OrderId, added: Amount) {
  proved require @has_room_for(id, added.units) and not @against_order.has(invoice)
  claim @has_added_invoice(old self, invoice, id, added.units)

  @against_order[invoice] = AgainstOrder { order: id, value: added }
  edit order = @placed.get(id) else never
  order.set_invoiced(order.invoiced + added, edit @totals)
}

// The order has that much more invoiced against it, and no other order or season has changed.
pub spec fn Orders.has_added_invoice(
  self,
  was: Orders,
  invoice: InvoiceId,
  id: OrderId,
  cents: Int,
) -> Bool {
  @has_put_against(was, invoice, id, cents)
    and @placed.get(id) is some(kept)
    and was.placed.get(id) is some(before)
    and kept.season == before.season
    and kept.promised == before.promised
    and kept.invoiced.units == before.invoiced.units + cents
    and every other: OrderId { other == id or @placed.get(other) == was.placed.get(other) }
    and @cents_for(kept.season) == was.cents_once_invoiced(before, cents)
    and every other: SeasonId {
      other == kept.season or @cents_for(other) == was.cents_for(other)
    }
    and every season: SeasonId {
      @invoiced_for(season)
        == was.invoiced_for(season) + if season == kept.season { cents } else { 0 }
    }
}

// The invoice counts for that much against the order, and no other invoice has moved.
spec fn Orders.has_put_against(
  self,
  was: Orders,
  invoice: InvoiceId,
  id: OrderId,
  cents: Int,
) -> Bool {
  @against_order.get(invoice) is some(against)
    and against.order == id
    and against.value.units == cents
    and every other: InvoiceId {
      other == invoice or @against_order.get(other) == was.against_order.get(other)
    }
}

// The season of the order that an invoice is against, if it has one.
pub fn Orders.season_of(self, invoice: InvoiceId) -> SeasonId? {
  @placed.get((try @against_order.get(invoice)).order)?.season
}

// What a season's orders would count for once an invoice has moved to another order, where it
// counts for `value`. This is apart from `link`, since the link may yet be rejected.
pub fn Orders.total_once_linked(self, link: Link, value: Amount, season: SeasonId) -> Amount {
  proved require @is_move(link)
  claim fails == (@cents_once_linked(link, value.units, season) > Int.max_value())
  claim if succeeds {
    result.units == @cents_once_linked(link, value.units, season)
  }

  var total = @total_for(season)
  if @against_order.get(link.invoice) is some(earlier) {
    former = @placed.get(earlier.order) else never
    if former.season == season {
      total -= former.value()
      total += former.value_with(former.invoiced - earlier.value)
    }
  }

  joined = @placed.get(link.order) else never
  if joined.season != season { return total }
  invoiced = joined.invoiced.checked_add(value) else fail Rejection.too_large
  others = total - joined.value()
  others.checked_add(joined.value_with(invoiced)) else fail Rejection.too_large
}

// Whether the link is to one of the shop's orders, and not the one that its invoice already has.
pub spec fn Orders.is_move(self, link: Link) -> Bool {
  @placed.has(link.order) and @against_order.get(link.invoice)?.order != link.order
}

pub spec fn Orders.cents_once_linked(self, link: Link, cents: Int, season: SeasonId) -> Int {
  @cents_without(link.invoice, season) + @effect_of(link.order, cents, season)
}

// A season's total once an invoice has been taken from any order that it's against.
spec fn Orders.cents_without(self, invoice: InvoiceId, season: SeasonId) -> Int {
  earlier = @against_order.get(invoice) else return @cents_for(season)
  @cents_for(season) + @effect_of(earlier.order, -earlier.value.units, season)
}

// How a season's total would change if that much more were invoiced against an order.
spec fn Orders.effect_of(self, id: OrderId, cents: Int, season: SeasonId) -> Int {
  order = @placed.get(id) else return 0
  if order.season != season { return 0 }
  max(order.promised.units, order.invoiced.units + cents) - order.cents()
}

pub proof fn a_linked_invoice_counts_in_full(
  orders: Orders,
  link: Link,
  cents: Int,
  season: SeasonId,
) {
  require orders.is_move(link) and orders.placed.get(link.order)?.season == season
  claim orders.cents_once_linked(link, cents, season) >= cents
}

// Takes an invoice from any order that it has, and counts it for `value` against another.
pub fn Orders.link(edit self, link: Link, value: Amount) {
  proved require @is_move(link)
    and @cents_once_linked(link, value.units, @placed[link.order].season) <= Int.max_value()
  claim @has_linked(old self, link, value.units)

  @remove_invoice(link.invoice)
  @add_invoice(link.invoice, link.order, value)
}

// Takes an invoice from any order that it's against.
fn Orders.remove_invoice(edit self, invoice: InvoiceId) {
  spec was = old self

  claim every other: InvoiceId {
    @against_order.get(other) == if other == invoice { none } else { was.against_order.get(other) }
  }

  claim @has_same_versions(was)
  claim every id: OrderId {
    was.against_order.get(invoice)?.order == id or @placed.get(id) == was.placed.get(id)
  }

  claim every season: SeasonId { @cents_for(season) == was.cents_without(invoice, season) }
  claim every season: SeasonId {
    @invoiced_for(season) == was.invoiced_for(season) - was.counted_in(invoice, season)
  }

  earlier = @against_order.swap_remove(invoice) else return
  edit order = @placed.get(earlier.order) else never
  order.set_invoiced(order.invoiced - earlier.value, edit @totals)
}

// What the invoice counts for in a season.
pub spec fn Orders.counted_in(self, invoice: InvoiceId, season: SeasonId) -> Int {
  against = @against_order.get(invoice) else return 0
  if @placed.get(against.order)?.season == season { against.value.units } else { 0 }
}

// The invoice counts against its new order alone, and each order keeps its season and its latest
// version.
pub spec fn Orders.has_linked(self, was: Orders, link: Link, cents: Int) -> Bool {
  @has_put_against(was, link.invoice, link.order, cents)
    and @has_same_versions(was)
    and every season: SeasonId {
      @cents_for(season) == was.cents_once_linked(link, cents, season)
    }
    and every season: SeasonId {
      @invoiced_for(season)
        == was.invoiced_for(season)
          - was.counted_in(link.invoice, season)
          + @counted_in(link.invoice, season)
    }
}

spec fn Orders.has_same_versions(self, was: Orders) -> Bool {
  every id: OrderId {
    @placed.get(id)?.season == was.placed.get(id)?.season
      and @placed.get(id)?.promised == was.placed.get(id)?.promised
  }
}

// Makes each of a season's orders count only for what was invoiced against it.
pub fn Orders.close(edit self, season: SeasonId) {
  claim @has_closed(old self, season)

  for _, edit order in @placed {
    if order.season != season { continue }
    @totals.get_or_insert(season, 0) -= order.value() - order.invoiced
    order.promised = 0
  }
}

// The season's orders count for what was invoiced. They're still there for a late invoice to name,
// and no other season's have changed.
pub spec fn Orders.has_closed(self, was: Orders, season: SeasonId) -> Bool {
  @has_same_invoices(was)
    and every id: OrderId { @placed.has(id) == was.placed.has(id) }
    and every id, kept in @placed {
      was.placed.get(id) is some(before)
        and kept == if before.season == season { Placed { ..before, promised: 0 } } else { before }
    }
    and every other: SeasonId {
      @cents_for(other)
        == if other == season { was.invoiced_for(season) } else { was.cents_for(other) }
    }
}
