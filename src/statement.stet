// Works out a shop's credit for a season.
import json { Json }
import ./entries { Copies, Design, InvoiceId, OrderId, ReportId, SeasonId, ShopId }
import ./history { History }
import ./money { Amount, Money }
import ./returned { Return, exchange_cents, total_cents, unconditional_cents }

// The entry that led to a statement.
pub type Cause =
  | report(ReportId)
  | order(OrderId)
  | invoice(InvoiceId)
  | withdrawal(Design)
  | close(SeasonId)

pub table Reason | label: Str {
  never_bought   | "never bought"
  none_left      | "more than were bought and not yet returned"
  over_allowance | "over the allowance for slow sellers"
  retired_later  | "retired for exchange in a later season"
}

// Some reported copies that earn no credit.
pub data Refusal { report: ReportId, design: Design, copies: Copies, reason: Reason }

// An invoice that had no order when a season closed, and what a link would have counted it for.
pub data Unlinked { invoice: InvoiceId, value: Amount }

pub data Totals {
  accepted: Amount,     // The value of all the accepted copies.
  needs_order: Amount,  // The part of that which needs a matching order.
  ordered: Amount,      // What the season's orders count for, in new designs at their net prices.
  held: Amount,         // In a closed season, this is what lapsed.
  credit: Amount,
}

// All of one shop's returns in one season. Each statement replaces the one before it.
pub type Statement {
  pub readonly shop: ShopId,
  pub readonly season: SeasonId,
  pub readonly number: Int,
  pub readonly cause: Cause,
  pub readonly accepted: List<Return>,
  pub readonly refused: List<Refusal>,
  pub readonly totals: Totals,
  pub readonly previous_credit: Amount,
  // This is what to post to the shop's account. It's negative if credit is being taken back.
  pub readonly change: Money,
  // This is as it stood when the statement was issued. All seasons share the allowance.
  pub readonly allowance_left: Amount,
  // If a close lapsed credit, these are the invoices that could have saved some, oldest first.
  pub readonly unlinked: List<Unlinked> = [],
  pub readonly closed: Bool = false,
}
  claim @totals.are_right_for(@accepted)
  claim @change == @totals.credit - @previous_credit
  claim @unlinked.is_empty() or (@cause is :close(_) and @totals.held > 0)

pub Statement is Json { omits_defaults = true }

pub spec fn Totals.are_right_for(self, items: [Return]) -> Bool {
  @accepted.units == total_cents(items)
    and @needs_order.units == exchange_cents(items)
    and @held.units == max(0, @needs_order.units - @ordered.units)
    and @credit.units == @accepted.units - @held.units
}

// A shop always gets the credit that needs no order, however far its order shrinks. Beyond that,
// the publisher never pays more than is on order, or more than the copies are worth.
pub proof fn neither_side_is_cheated(statement: Statement) {
  spec unconditional = unconditional_cents(statement.accepted)

  claim unconditional
    <= statement.totals.credit.units
    <= unconditional + statement.totals.ordered.units
  claim statement.totals.credit.units <= total_cents(statement.accepted)
}

fn Totals.new(items: [Return], ordered: Amount) -> Totals {
  proved require total_cents(items) <= Int.max_value()
  claim result.are_right_for(items) and result.ordered == ordered

  accepted = items.sum(item => item.value)
  prove every n in 0..=items.size { exchange_cents(items[..n]) <= accepted.units }

  needs_order = items.sum(item => if item.kind == :exchange { item.value } else { 0 })
  held: Amount = if needs_order > ordered { needs_order - ordered } else { 0 }
  Totals { accepted, needs_order, ordered, held, credit: accepted - held }
}

// Issues a season's first statement, or the one that follows `previous`.
internal fn Statement.issue(
  shop: ShopId,
  season: SeasonId,
  cause: Cause,
  previous: read Statement?,
  past: History,
  ordered: Amount,
  newly_refused: [Refusal],
  unlinked: [Unlinked] = [],
) -> Statement {
  proved require unlinked.is_empty()
    or (cause is :close(_)
      and exchange_cents(past.returns.filter(item => item.season == season)) > ordered.units)
  claim result.shop == shop and result.season == season and result.totals.ordered == ordered
  claim result.accepted == past.returns.filter(item => item.season == season)
  claim result.follows(previous) and result.cause == cause
  claim result.allowance_left.units == past.allowance_left_cents()
  claim result.closed == (cause is :close(_) or (previous?.closed else false))
  claim result.refused == refusals_on(previous) + newly_refused and result.unlinked == unlinked

  accepted = past.returns.filter(item => item.season == season)
  proof history.all_credit_fits(past)
  totals = Totals(accepted, ordered)
  previous_credit: Amount = previous?.totals.credit else 0
  Statement {
    shop,
    season,
    number: (previous?.number else 0).checked_add(1) else panic("no journal has 2^63 entries"),
    cause,
    accepted,
    refused: if previous is some(earlier) {
      earlier.refused + newly_refused
    } else {
      newly_refused
    },
    totals,
    previous_credit,
    change: totals.credit - previous_credit,
    allowance_left: past.allowance_left(),
    unlinked,
    closed: cause is :close(_) or (previous?.closed else false),
  }
}

pub spec fn refusals_on(issued: read Statement?) -> [Refusal] {
  if issued is some(sent) { sent.refused } else { [] }
}

// What has to be sent to a shop whose latest statement was `was`, and is now `now`.
pub spec fn if_changed(was: read Statement?, now: read Statement?) -> [Statement] {
  if now is some(issued) and was != now { [issued] } else { [] }
}

// Since each statement starts from the last one's credit, their changes add up to the latest
// credit.
pub spec fn Statement.follows(self, previous: read Statement?) -> Bool {
  if previous is some(earlier) {
    @number == earlier.number + 1 and @previous_credit == earlier.totals.credit
  } else {
    @number == 1 and @previous_credit == 0
  }
}
