// Keeps what the publisher has announced about its designs.
import ./entries { Design, Season, SeasonId }
import ./rejection { Rejection }

// The terms on which a copy is bought back.
pub table Kind | label: Str {
  misprint     | "misprint"     // It was withdrawn for a printing error, and is credited at once.
  outright     | "outright"     // It was retired, and is credited at once.
  exchange     | "exchange"     // It was retired, and its credit needs a matching order.
  slow_seller  | "slow seller"  // It's still current, and its credit comes out of the allowance.
}

// Seasons are numbered from 0, in the order that they were announced.
data Announced { number: Int, new: Set<Design> }

pub type Catalog {
  seasons: Map<SeasonId, Announced> = Map(),
  outright: Set<Design> = Set(),
  exchange: Map<Design, Int> = Map(),  // The number of the season that retired each design.
  pub readonly withdrawn: Set<Design> = Set(),
  pub readonly closed: Set<SeasonId> = Set(),
}
  claim every season in @closed { @has_season(season) }
  claim every _, season in @seasons { season.number < @seasons.size }
  claim every _, number in @exchange { number < @seasons.size }
  claim every season: SeasonId {
    every design: Design {
      not (@can_exchange(season, design) and @is_new(season, design))
    }
  }

pub fn Catalog.new() -> Catalog {
  claim every season: SeasonId { not result.has_season(season) }
  claim result.closed.is_empty()
  claim every design: Design {
    result.kind(design) == :slow_seller and not result.is_retired(design)
  }

  Catalog {}
}

pub fn Catalog.has_season(self, season: SeasonId) -> Bool { @seasons.has(season) }

pub fn Catalog.check_open(self, season: SeasonId) {
  claim fails == not @is_open(season)

  if not @has_season(season) { fail Rejection.unknown_season(season) }
  if @closed.has(season) { fail Rejection.closed_season(season) }
}

pub spec fn Catalog.is_open(self, season: SeasonId) -> Bool {
  @has_season(season) and not @closed.has(season)
}

pub fn Catalog.is_new(self, season: SeasonId, design: Design) -> Bool {
  claim if result { @has_season(season) }

  @seasons.get(season) is some(announced) and announced.new.has(design)
}

// Whether the design was retired for exchange in this season or an earlier one.
pub fn Catalog.can_exchange(self, season: SeasonId, design: Design) -> Bool {
  @seasons.get(season) is some(announced)
    and @exchange.get(design) is some(retired_in)
    and retired_in <= announced.number
}

// The orders of a season from before a design was retired can't be its replacements.
pub fn Catalog.is_too_early(self, season: SeasonId, design: Design) -> Bool {
  @kind(design) == :exchange and not @can_exchange(season, design)
}

fn Catalog.is_retired(self, design: Design) -> Bool {
  @outright.has(design) or @exchange.has(design)
}

pub fn Catalog.kind(self, design: Design) -> Kind {
  claim (result == :misprint) == @withdrawn.has(design)

  if @withdrawn.has(design) { return :misprint }
  if @outright.has(design) { return :outright }
  if @exchange.has(design) { :exchange } else { :slow_seller }
}

pub fn Catalog.announce(edit self, season: Season) {
  claim fails == (old self).rejects(season)
  claim if fails { identical(self, old self) } else { @has_announced(old self, season) }

  @check(season)
  number = @seasons.size
  @seasons[season.id] = Announced { number, new: Set.of(season.new) }
  @outright.extend(season.outright)
  for at, design in season.exchange {
    invariant every other: Design {
      @exchange.get(other)
        == if season.exchange[..at].has(other) { number } else { (old @exchange).get(other) }
    }

    @exchange[design] = number
  }
}

fn Catalog.check(self, season: Season) {
  claim fails == @rejects(season)

  if @has_season(season.id) { fail Rejection.repeated_season(season.id) }
  new = Set.of(season.new)
  outright = Set.of(season.outright)
  for design in season.new + season.outright + season.exchange {
    if @is_retired(design) { fail Rejection.already_retired(design) }
  }

  for design in season.outright {
    if new.has(design) { fail Rejection.conflicting_terms(design) }
  }

  for design in season.exchange {
    if new.has(design) or outright.has(design) { fail Rejection.conflicting_terms(design) }
  }

  for design in season.new {
    if @withdrawn.has(design) { fail Rejection.already_withdrawn(design) }
  }
}

pub spec fn Catalog.rejects(self, season: Season) -> Bool {
  @has_season(season.id)
    or (season.new + season.outright + season.exchange).any(design => @is_retired(design))
    or season.outright.any(design => season.new.has(design))
    or season.exchange.any(design => season.new.has(design) or season.outright.has(design))
    or season.new.any(design => @withdrawn.has(design))
}

pub spec fn Catalog.has_announced(self, was: Catalog, season: Season) -> Bool {
  identical(@withdrawn, was.withdrawn)
    and identical(@closed, was.closed)
    and every id: SeasonId { @has_season(id) == (id == season.id or was.has_season(id)) }
    // Its new designs are the ones that it lists. An earlier season keeps its own, even those that
    // are being retired.
    and every id: SeasonId {
      every design: Design {
        @is_new(id, design)
          == if id == season.id { season.new.has(design) } else { was.is_new(id, design) }
      }
    }
    and every design: Design {
      @is_retired(design)
        == (was.is_retired(design) or season.outright.has(design) or season.exchange.has(design))
    }
    // Every design that's been retired for exchange can be exchanged in it. Earlier seasons don't
    // gain the ones that it retires.
    and every id: SeasonId {
      every design: Design {
        @can_exchange(id, design)
          == if id == season.id { @exchange.has(design) } else { was.can_exchange(id, design) }
      }
    }
    // The designs that it retires get the announced terms, unless they're misprints, and no other
    // design's terms change.
    and every design: Design {
      @kind(design)
        == if @withdrawn.has(design) {
          Kind.misprint
        } else if season.exchange.has(design) {
          Kind.exchange
        } else if season.outright.has(design) {
          Kind.outright
        } else {
          was.kind(design)
        }
    }
}

pub fn Catalog.withdraw(edit self, design: Design) {
  claim @has_withdrawn(old self, design)

  _ = @withdrawn.add(design)
}

// The design is now a misprint. It's still new in the same seasons, and nothing else has changed.
pub spec fn Catalog.has_withdrawn(self, was: Catalog, design: Design) -> Bool {
  every other: Design {
    @kind(other) == (if other == design { Kind.misprint } else { was.kind(other) })
      and @withdrawn.has(other) == (other == design or was.withdrawn.has(other))
      and @is_retired(other) == was.is_retired(other)
  }
    and identical(@closed, was.closed)
    and every id: SeasonId { @has_season(id) == was.has_season(id) }
    and every id: SeasonId {
      every other: Design {
        @is_new(id, other) == was.is_new(id, other)
          and @can_exchange(id, other) == was.can_exchange(id, other)
      }
    }
}

pub fn Catalog.close(edit self, season: SeasonId) {
  claim fails == not (old self).is_open(season)
  claim if fails { identical(self, old self) } else { @has_closed(old self, season) }

  @check_open(season)
  _ = @closed.add(season)
}

// The season is closed, and nothing else has changed. So its retired designs keep their terms.
pub spec fn Catalog.has_closed(self, was: Catalog, season: SeasonId) -> Bool {
  identical(self, Catalog { ..was, closed: @closed })
    and every id: SeasonId { @closed.has(id) == (id == season or was.closed.has(id)) }
}
