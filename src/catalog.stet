// Keeps what the publisher has announced about its designs.
import ./entries { Design, Season, SeasonId }
import ./rejection { Rejection }

// The terms on which a copy is bought back.
pub table Kind | label: Str {
  misprint     | "misprint"     // It was withdrawn for a printing error, and is credited at once.
  outright     | "outright"     // It was retired, and is credited at once.
  exchange     | "exchange"     // It was retired, and its credit needs a matching order.
  slow_seller  | "slow seller"  // It's still current, and its credit comes out of the allowance.
}

pub type Catalog {
  new_designs: Map<SeasonId, Set<Design>> = Map(),
  outright: Set<Design> = Set(),
  exchange: Set<Design> = Set(),
  pub readonly withdrawn: Set<Design> = Set(),
}

pub fn Catalog.new() -> Catalog { Catalog {} }

pub fn Catalog.has_season(self, season: SeasonId) -> Bool { @new_designs.has(season) }

pub fn Catalog.is_new(self, season: SeasonId, design: Design) -> Bool {
  @new_designs.get(season) is some(designs) and designs.has(design)
}

fn Catalog.is_retired(self, design: Design) -> Bool {
  @outright.has(design) or @exchange.has(design)
}

pub fn Catalog.kind(self, design: Design) -> Kind {
  claim (result == :misprint) == @withdrawn.has(design)

  if @withdrawn.has(design) { return :misprint }
  if @outright.has(design) { return :outright }
  if @exchange.has(design) { :exchange } else { :slow_seller }
}

pub fn Catalog.announce(edit self, season: Season) {
  claim if fails { identical(self, old self) }
  claim identical(@withdrawn, old @withdrawn)

  // The designs that it retires get the announced terms, unless they're misprints, and no other
  // design's terms change.
  claim if succeeds {
    every design: Design {
      @kind(design)
        == if @withdrawn.has(design) {
          Kind.misprint
        } else if season.exchange.has(design) {
          Kind.exchange
        } else if season.outright.has(design) {
          Kind.outright
        } else {
          (old self).kind(design)
        }
    }
  }

  if @has_season(season.id) { fail Rejection.repeated_season(season.id) }
  new = Set.of(season.new)
  outright = Set.of(season.outright)
  for design in season.new + season.outright + season.exchange {
    if @is_retired(design) { fail Rejection.already_retired(design) }
  }

  for design in season.outright {
    if new.has(design) { fail Rejection.conflicting_terms(design) }
  }

  for design in season.exchange {
    if new.has(design) or outright.has(design) { fail Rejection.conflicting_terms(design) }
  }

  @new_designs[season.id] = new
  @outright.extend(season.outright)
  @exchange.extend(season.exchange)
}

pub fn Catalog.withdraw(edit self, design: Design) { _ = @withdrawn.add(design) }
