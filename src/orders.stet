// Keeps the value of one shop's orders for new designs.
import ./catalog { Catalog }
import ./entries { Order, OrderId, SeasonId }
import ./money { Amount }
import ./rejection { Rejection }

// The latest version of an order. It belongs to one season, so it can't release credit twice.
pub data Placed { season: SeasonId, new_designs: Amount }

pub type Orders { pub readonly placed: Map<OrderId, Placed> }
  claim every season: SeasonId { @cents_for(season) <= Int.max_value() }

pub fn Orders.new() -> Orders { Orders { placed: Map() } }

pub spec fn Orders.cents_for(self, season: SeasonId) -> Int {
  @placed.values().sum(order => if order.season == season { order.new_designs.units } else { 0 })
}

// The net value of a season's new designs that are on order.
pub fn Orders.total_for(self, season: SeasonId) -> Amount {
  claim result.units == @cents_for(season)

  var total: Amount = 0
  for _, order in @placed {
    if order.season == season { total += order.new_designs }
  }

  total
}

// Adds an order, or replaces the one that has its id.
pub fn Orders.put(edit self, order: Order, designs: Catalog) {
  claim fails == (old self).rejects(order, designs)
  claim if fails { identical(self, old self) } else { @has_put(old self, order, designs) }

  var others = @total_for(order.season)
  if @placed.get(order.id) is some(earlier) {
    if earlier.season != order.season { fail Rejection.order_in_other_season(order.id) }
    others -= earlier.new_designs
  }

  if order.lines.any(line => line.net() is none) { fail Rejection.too_large }
  lines = order.lines.filter(line => designs.is_new(order.season, line.design))
  new_designs = entries.net_total(lines) else fail Rejection.too_large
  if others.checked_add(new_designs) is none { fail Rejection.too_large }
  @placed[order.id] = Placed { season: order.season, new_designs }
}

// Only the season's new designs count, at their net prices.
pub spec fn matching_cents(order: Order, designs: Catalog) -> Int {
  order.lines
    .filter(line => designs.is_new(order.season, line.design))
    .sum(line => line.net_cents())
}

// The season's total once this order has taken the place of its earlier version, if there is one.
pub spec fn Orders.cents_with(self, order: Order, designs: Catalog) -> Int {
  @cents_for(order.season)
    - (@placed.get(order.id)?.new_designs.units else 0)
    + matching_cents(order, designs)
}

pub spec fn Orders.rejects(self, order: Order, designs: Catalog) -> Bool {
  (@placed.get(order.id) is some(earlier) and earlier.season != order.season)
    or order.lines.any(line => line.is_too_large())
    or @cents_with(order, designs) > Int.max_value()
}

// The order counts once, as it now stands, and no other order has changed.
pub spec fn Orders.has_put(self, was: Orders, order: Order, designs: Catalog) -> Bool {
  @placed.get(order.id) is some(kept)
    and kept.season == order.season
    and kept.new_designs.units == matching_cents(order, designs)
    and every other: OrderId {
      other == order.id or @placed.get(other) == was.placed.get(other)
    }
    and @cents_for(order.season) == was.cents_with(order, designs)
    and every other: SeasonId {
      other == order.season or @cents_for(other) == was.cents_for(other)
    }
}
