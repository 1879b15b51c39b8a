// Keeps what the publisher has announced about its designs.
import ./entries { Design, Season, SeasonId }
import ./rejection { Rejection }

// The terms on which a copy is bought back.
pub table Kind | label: Str {
  misprint     | "misprint"     // It was withdrawn for a printing error, and is credited at once.
  outright     | "outright"     // It was retired, and is credited at once.
  exchange     | "exchange"     // It was retired, and its credit needs a matching order.
  slow_seller  | "slow seller"  // It's still current, and its credit comes out of the allowance.
}

pub type Catalog {
  new_designs: Map<SeasonId, Set<Design>> = Map(),
  outright: Set<Design> = Set(),
  exchange: Set<Design> = Set(),
  pub readonly withdrawn: Set<Design> = Set(),
}

pub fn Catalog.new() -> Catalog {
  claim every season: SeasonId { not result.has_season(season) }
  claim every design: Design {
    result.kind(design) == :slow_seller and not result.is_retired(design)
  }

  Catalog {}
}

pub fn Catalog.has_season(self, season: SeasonId) -> Bool { @new_designs.has(season) }

pub fn Catalog.is_new(self, season: SeasonId, design: Design) -> Bool {
  claim if result { @has_season(season) }

  @new_designs.get(season) is some(designs) and designs.has(design)
}

fn Catalog.is_retired(self, design: Design) -> Bool {
  @outright.has(design) or @exchange.has(design)
}

pub fn Catalog.kind(self, design: Design) -> Kind {
  claim (result == :misprint) == @withdrawn.has(design)

  if @withdrawn.has(design) { return :misprint }
  if @outright.has(design) { return :outright }
  if @exchange.has(design) { :exchange } else { :slow_seller }
}

pub fn Catalog.announce(edit self, season: Season) {
  claim fails == (old self).rejects(season)
  claim if fails { identical(self, old self) } else { @has_announced(old self, season) }

  if @has_season(season.id) { fail Rejection.repeated_season(season.id) }
  new = Set.of(season.new)
  outright = Set.of(season.outright)
  for design in season.new + season.outright + season.exchange {
    if @is_retired(design) { fail Rejection.already_retired(design) }
  }

  for design in season.outright {
    if new.has(design) { fail Rejection.conflicting_terms(design) }
  }

  for design in season.exchange {
    if new.has(design) or outright.has(design) { fail Rejection.conflicting_terms(design) }
  }

  @new_designs[season.id] = new
  @outright.extend(season.outright)
  @exchange.extend(season.exchange)
}

pub spec fn Catalog.rejects(self, season: Season) -> Bool {
  @has_season(season.id)
    or (season.new + season.outright + season.exchange).any(design => @is_retired(design))
    or season.outright.any(design => season.new.has(design))
    or season.exchange.any(design => season.new.has(design) or season.outright.has(design))
}

pub spec fn Catalog.has_announced(self, was: Catalog, season: Season) -> Bool {
  identical(@withdrawn, was.withdrawn)
    and every id: SeasonId { @has_season(id) == (id == season.id or was.has_season(id)) }
    // Its new designs are the ones that it lists. An earlier season keeps its own, even those that
    // are being retired.
    and every id: SeasonId {
      every design: Design {
        @is_new(id, design)
          == if id == season.id { season.new.has(design) } else { was.is_new(id, design) }
      }
    }
    and every design: Design {
      @is_retired(design)
        == (was.is_retired(design) or season.outright.has(design) or season.exchange.has(design))
    }
    // The designs that it retires get the announced terms, unless they're misprints, and no other
    // design's terms change.
    and every design: Design {
      @kind(design)
        == if @withdrawn.has(design) {
          Kind.misprint
        } else if season.exchange.has(design) {
          Kind.exchange
        } else if season.outright.has(design) {
          Kind.outright
        } else {
          was.kind(design)
        }
    }
}

pub fn Catalog.withdraw(edit self, design: Design) {
  claim @has_withdrawn(old self, design)

  _ = @withdrawn.add(design)
}

// The design is now a misprint. It's still new in the same seasons, and nothing else has changed.
pub spec fn Catalog.has_withdrawn(self, was: Catalog, design: Design) -> Bool {
  every other: Design {
    @kind(other) == (if other == design { Kind.misprint } else { was.kind(other) })
      and @withdrawn.has(other) == (other == design or was.withdrawn.has(other))
      and @is_retired(other) == was.is_retired(other)
  }
    and every id: SeasonId { @has_season(id) == was.has_season(id) }
    and every id: SeasonId {
      every other: Design { @is_new(id, other) == was.is_new(id, other) }
    }
}
