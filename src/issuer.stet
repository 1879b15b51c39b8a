// Issues one shop's statements, and keeps the latest for each season.
import ./entries { Design, SeasonId, ShopId }
import ./history { History }
import ./money { Amount }
import ./orders { Orders }
import ./returned { Return, exchange_cents }
import ./statement { Cause, Refusal, Statement, Unlinked, if_changed, refusals_on }

pub type Issuer {
  pub readonly shop: ShopId,
  // This has each season in which the shop has reported, in the order of their first reports.
  pub readonly latest: Map<SeasonId, Statement> = Map(),
}
  claim every season, issued in @latest { issued.shop == @shop and issued.season == season }

pub fn Issuer.new(shop: ShopId) -> Issuer { Issuer { shop } }

// Issues a season's next statement, by the shop's returns and orders as they now stand.
pub fn Issuer.issue(
  edit self,
  season: SeasonId,
  cause: Cause,
  past: History,
  on_order: Orders,
  newly_refused: [Refusal] = [],
  unlinked: [Unlinked] = [],
) -> Statement {
  proved require unlinked.is_empty()
    or (cause is :close(_)
      and exchange_cents(past.returns.filter(item => item.season == season))
        > on_order.cents_for(season))
  claim @latest.get(season) == result and @has_kept_others(old self, season)
  claim @has_issued(old self, season, cause, past) and @is_current(season, past, on_order)
  claim result.refused == refusals_on((old @latest).get(season)) + newly_refused
  claim result.unlinked == unlinked
  claim @has_sent(old self, [result])

  previous: read Statement? = @latest.get(season)
  ordered = on_order.total_for(season)
  issued = Statement.issue(@shop, season, cause, previous, past, ordered, newly_refused, unlinked)
  @latest[season] = issued
  issued
}

// The season has its next statement, which names its own cause and today's allowance.
pub spec fn Issuer.has_issued(
  self,
  was: Issuer,
  season: SeasonId,
  cause: Cause,
  past: History,
) -> Bool {
  @latest.get(season) is some(issued)
    and issued.follows(was.latest.get(season))
    and issued.cause == cause
    and issued.closed == (cause is :close(_) or (was.latest.get(season)?.closed else false))
    and issued.allowance_left.units == past.allowance_left_cents()
}

// The same, for an entry that can't change which copies were refused.
pub spec fn Issuer.has_corrected(
  self,
  was: Issuer,
  season: SeasonId,
  cause: Cause,
  past: History,
) -> Bool {
  @has_issued(was, season, cause, past)
    and refusals_on(@latest.get(season)) == refusals_on(was.latest.get(season))
}

pub spec fn Issuer.has_kept_others(self, was: Issuer, season: SeasonId) -> Bool {
  @shop == was.shop and every other: SeasonId {
    other == season or @latest.get(other) == was.latest.get(other)
  }
}

// Whether the season has a statement that goes by some other total of orders than this.
pub fn Issuer.is_outdated_by(self, season: SeasonId, ordered: Amount) -> Bool {
  @latest.get(season) is some(issued) and issued.totals.ordered != ordered
}

// Corrects a season's statement, if it has one and its orders now count for something else.
pub fn Issuer.follow_orders(
  edit self,
  season: SeasonId,
  cause: Cause,
  past: History,
  on_order: Orders,
) -> List<Statement> {
  spec was = old self

  claim @has_followed_orders(was, season, cause, past, on_order)
  claim @has_kept_others(was, season) and @has_sent(was, result)
  claim if was.lists_each_season_of(past.returns) { @lists_each_season_of(past.returns) }
  claim result.size <= 1 and every issued in result { issued.season == season }

  if not @is_outdated_by(season, on_order.total_for(season)) { return [] }
  [@issue(season, cause, past, on_order)]
}

// The one rule by which an invoice, an order or a link corrects a statement. A season gets its next
// one just if the shop has reported in it, and the total of its orders has changed.
pub spec fn Issuer.has_followed_orders(
  self,
  was: Issuer,
  season: SeasonId,
  cause: Cause,
  past: History,
  on_order: Orders,
) -> Bool {
  if was.latest.get(season) is some(issued)
      and issued.totals.ordered.units != on_order.cents_for(season) {
    @has_corrected(was, season, cause, past) and @is_current(season, past, on_order)
  } else {
    @latest.get(season) == was.latest.get(season)
  }
}

// Corrects each statement that lists copies of a design which `past` now counts as misprints.
pub fn Issuer.follow_withdrawal(
  edit self,
  design: Design,
  past: History,
  on_order: Orders,
) -> List<Statement> {
  spec was = old self

  claim @shop == was.shop
  claim @has_followed_withdrawal(was, design, past) and @has_sent(was, result)
  claim every season: SeasonId {
    if was.has_sound_copies(season, design) { @is_current(season, past, on_order) }
  }

  outdated = @seasons_with_sound_copies(design)
  var corrected = List<Statement>()
  for at, season in outdated {
    invariant @shop == was.shop
    invariant every other: SeasonId {
      if outdated[..at].has(other) {
        @has_corrected(was, other, :withdrawal(design), past) and @is_current(other, past, on_order)
      } else {
        @latest.get(other) == was.latest.get(other)
      }
    }

    invariant @has_sent(was, corrected)

    prove not outdated[..at].has(season)
    corrected.push(@issue(season, :withdrawal(design), past, on_order))
  }

  corrected
}

fn Issuer.seasons_with_sound_copies(self, design: Design) -> List<SeasonId> {
  claim every season: SeasonId { result.has(season) == @has_sound_copies(season, design) }
  claim every at, season in result { not result[..at].has(season) }

  var seasons = List<SeasonId>()
  for season, issued in @latest {
    if issued.accepted.any(item => item.design == design and item.kind != :misprint) {
      seasons.push(season)
    }
  }

  seasons
}

// Just the statements that had the design as something other than a misprint are corrected.
pub spec fn Issuer.has_followed_withdrawal(
  self,
  was: Issuer,
  design: Design,
  past: History,
) -> Bool {
  every season: SeasonId {
    if was.has_sound_copies(season, design) {
      @has_corrected(was, season, :withdrawal(design), past)
    } else {
      @latest.get(season) == was.latest.get(season)
    }
  }
}

// Whether the season's statement lists copies of a design that it doesn't yet count as misprints.
spec fn Issuer.has_sound_copies(self, season: SeasonId, design: Design) -> Bool {
  @latest.get(season) is some(issued)
    and issued.accepted.any(item => item.design == design and item.kind != :misprint)
}

// The season's statement lists exactly its returns, and goes by its orders as they now stand.
spec fn Issuer.is_current(self, season: SeasonId, past: History, on_order: Orders) -> Bool {
  @latest.get(season) is some(issued)
    and issued.accepted == past.returns.filter(item => item.season == season)
    and issued.totals.ordered.units == on_order.cents_for(season)
}

// Each statement lists exactly those of the returns that are in its season.
pub spec fn Issuer.lists_each_season_of(self, items: [Return]) -> Bool {
  every season, issued in @latest {
    issued.accepted == items.filter(item => item.season == season)
  }
}

// The caller is given each new statement once, and nothing else.
pub spec fn Issuer.has_sent(self, was: Issuer, sent: [Statement]) -> Bool {
  every issued in sent { issued.shop == @shop } and every season: SeasonId {
    sent.filter(issued => issued.season == season)
      == if_changed(was.latest.get(season), @latest.get(season))
  }
}
