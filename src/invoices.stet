// Keeps the lines of one shop's invoices, so that a link or a close can value them later.
import ./catalog { Catalog }
import ./entries { InvoiceId, Line, SeasonId, can_add_up }
import ./orders { Orders, matching_cents, matching_total }
import ./statement { Unlinked }

pub type Invoices { pub readonly lines: Map<InvoiceId, List<Line>> = Map() }
  // So a close can value any invoice, and needn't be rejected as too large.
  claim every _, lines in @lines { can_add_up(lines) }

pub fn Invoices.new() -> Invoices { Invoices {} }

pub fn Invoices.add(edit self, id: InvoiceId, lines: [Line]) {
  proved require can_add_up(lines)

  @lines[id] = lines
}

// The invoices with no order that would count in a season, oldest first.
pub fn Invoices.unlinked(
  self,
  on_order: Orders,
  season: SeasonId,
  designs: Catalog,
) -> List<Unlinked> {
  claim @is_unlinked_list(result, on_order, season, designs)

  var listed = List<Unlinked>()
  ids = @lines.keys()
  for at, invoice in ids {
    invariant listed.map(item => item.invoice)
      == ids[..at].filter(id => @unlinked_cents(id, on_order, season, designs) > 0)
    invariant every item in listed {
      item.value.units == @unlinked_cents(item.invoice, on_order, season, designs)
    }

    if on_order.against_order.has(invoice) { continue }
    value = matching_total(@lines[invoice], season, designs) catch _ { never }
    if value > 0 { listed.push(Unlinked { invoice, value }) }
  }

  listed
}

// The list has just the invoices with no order that would count in the season, in the order that
// they were recorded, and each for what it would count.
pub spec fn Invoices.is_unlinked_list(
  self,
  listed: [Unlinked],
  on_order: Orders,
  season: SeasonId,
  designs: Catalog,
) -> Bool {
  listed.map(item => item.invoice)
      == @lines.keys().filter(id => @unlinked_cents(id, on_order, season, designs) > 0)
    and every item in listed {
      item.value.units == @unlinked_cents(item.invoice, on_order, season, designs)
    }
}

spec fn Invoices.unlinked_cents(
  self,
  id: InvoiceId,
  on_order: Orders,
  season: SeasonId,
  designs: Catalog,
) -> Int {
  lines = @lines.get(id) else return 0
  if on_order.against_order.has(id) { 0 } else { matching_cents(lines, season, designs) }
}
