// Keeps the value of one shop's orders for new designs.
import ./catalog { Catalog }
import ./entries { Order, OrderId, SeasonId }
import ./money { Amount }
import ./rejection { Rejection }

// The latest version of an order. It belongs to one season, so it can't release credit twice.
pub data Placed { season: SeasonId, new_designs: Amount }

pub type Orders { pub readonly placed: Map<OrderId, Placed> }

pub fn Orders.new() -> Orders { Orders { placed: Map() } }

pub spec fn Orders.cents_for(self, season: SeasonId) -> Int {
  @placed.values().sum(order => if order.season == season { order.new_designs.units } else { 0 })
}

// The net value of a season's new designs that are on order.
pub fn Orders.total_for(self, season: SeasonId) -> Amount {
  claim result.units == @cents_for(season)

  var total: Amount = 0
  for _, order in @placed {
    if order.season == season { total += order.new_designs }
  }

  total
}

// Adds an order, or replaces the one that has its id.
pub fn Orders.put(edit self, order: Order, designs: Catalog) {
  spec matching = order.lines.filter(line => designs.is_new(order.season, line.design))

  claim if fails { identical(self, old self) }

  // Only the season's new designs count, at their net prices.
  claim if succeeds {
    @placed.get(order.id) is some(kept)
      and kept.season == order.season
      and kept.new_designs.units == matching.sum(line => line.net_cents())
  }

  claim every other: OrderId {
    other == order.id or @placed.get(other) == (old @placed).get(other)
  }

  claim every other: SeasonId {
    other == order.season or @cents_for(other) == (old self).cents_for(other)
  }

  var others = @total_for(order.season)
  if @placed.get(order.id) is some(earlier) {
    if earlier.season != order.season { fail Rejection.order_in_other_season(order.id) }
    others -= earlier.new_designs
  }

  if order.lines.any(line => line.net() is none) { fail Rejection.too_large }
  lines = order.lines.filter(line => designs.is_new(order.season, line.design))
  new_designs = entries.net_total(lines) else fail Rejection.too_large
  if others.checked_add(new_designs) is none { fail Rejection.too_large }
  @placed[order.id] = Placed { season: order.season, new_designs }
}
