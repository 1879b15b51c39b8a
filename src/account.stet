// Settles one shop's documents, and keeps its statements up to date.
import ./acceptance { accept_report, is_answered }
import ./catalog { Catalog }
import ./entries {
  Design, Invoice, InvoiceId, Link, Order, Report, ReportId, SeasonId, ShopId, has_oversized_line,
}
import ./history { History }
import ./invoices { Invoices }
import ./issuer { Issuer }
import ./money { Amount, Percent }
import ./orders { Orders }
import ./rejection { Rejection }
import ./returned
import ./statement { Cause, Statement, Unlinked, refusals_on }

pub type Account {
  pub readonly allowance: Percent,
  pub readonly past: History,
  pub readonly on_order: Orders,
  invoices: Invoices,
  reports: Set<ReportId> = Set(),
  pub readonly statements: Issuer,
}
  claim every method { @statements.shop == (old @statements).shop }
  // However often it's linked, an invoice never counts for more than the shop paid on it.
  claim every id, against in @on_order.against_order {
    @invoices.lines.get(id) is some(lines)
      and against.value.units <= lines.sum(line => line.net_cents())
  }
  // Each return is on its own season's latest statement, and on no other's.
  claim every item in @past.returns { @statements.latest.has(item.season) }
  claim @statements.lists_each_season_of(@past.returns)
  // The latest statements go by the orders as they stand now.
  claim every season, latest in @statements.latest {
    latest.totals.ordered.units == @on_order.cents_for(season)
  }

pub fn Account.new(shop: ShopId, allowance: Percent) -> Account {
  claim result.statements.shop == shop and result.allowance == allowance and result.is_blank()

  Account {
    allowance,
    past: History(),
    on_order: Orders(),
    invoices: Invoices(),
    statements: Issuer(shop),
  }
}

pub spec fn Account.is_blank(self) -> Bool {
  every design: Design {
    @past.purchases(design).is_empty()
      and @past.bought(design) == 0
      and @past.paid_cents(design) == 0
  }
    and @past.returns.is_empty()
    and @past.allowance_earned == 0
    and @on_order.placed.is_empty()
    and @invoices.lines.is_empty()
    and @reports.is_empty()
    and @statements.latest.is_empty()
}

pub fn Account.set_allowance(edit self, allowance: Percent) {
  claim @has_set_allowance(old self, allowance)

  @allowance = allowance
}

pub spec fn Account.has_set_allowance(self, was: Account, allowance: Percent) -> Bool {
  identical(self, Account { ..was, allowance })
}

// Returns a corrected statement, if the invoice changes what its order's season counts for.
pub fn Account.add_invoice(edit self, invoice: Invoice, designs: Catalog) -> List<Statement> {
  claim fails == (old self).rejects_invoice(invoice, designs)
  claim if fails { identical(self, old self) } else { @has_added(old self, invoice, designs) }
  claim if succeeds { @statements.has_sent(old @statements, result) }

  // Invoices are kept in the order that they were recorded, which is how a close lists them.
  claim if succeeds {
    @invoices.lines.keys() == (old @invoices).lines.keys() + [invoice.id]
  }

  if @invoices.lines.has(invoice.id) { fail Rejection.repeated_invoice(invoice.id) }
  added = @on_order.check_invoice(invoice, designs)
  @past.add_invoice(invoice.id, invoice.lines, @allowance)
  @invoices.add(invoice.id, invoice.lines)
  order = invoice.order else return []
  @on_order.add_invoice(invoice.id, order, added)
  season = @on_order.placed[order].season
  @statements.follow_orders(season, :invoice(invoice.id), @past, @on_order)
}

pub spec fn Account.rejects_invoice(self, invoice: Invoice, designs: Catalog) -> Bool {
  @invoices.lines.has(invoice.id)
    or @past.has_no_room_for(invoice.lines)
    or @on_order.rejects_invoice(invoice, designs)
}

// The invoice's lines have been added once, at the shop's percentage, and its id is used up.
pub spec fn Account.has_added(self, was: Account, invoice: Invoice, designs: Catalog) -> Bool {
  @past.has_added(was.past, invoice.id, invoice.lines, was.allowance)
    and @invoices.lines.get(invoice.id) == invoice.lines
    and every id: InvoiceId {
      id == invoice.id or @invoices.lines.get(id) == was.invoices.lines.get(id)
    }
    and (if invoice.order is some(order) {
      @on_order.has_added_invoice(
        was.on_order,
        invoice.id,
        order,
        was.on_order.cents_added_by(invoice, designs),
      )
    } else {
      identical(self, Account { ..was, past: @past, invoices: @invoices })
    })
    and @has_followed_orders(was, :invoice(invoice.id))
    and identical(self, Account {
      ..was,
      past: @past,
      on_order: @on_order,
      invoices: @invoices,
      statements: @statements,
    })
}

// Each season whose total of orders changed has been corrected, and no other.
spec fn Account.has_followed_orders(self, was: Account, cause: Cause) -> Bool {
  every season: SeasonId {
    @statements.has_followed_orders(was.statements, season, cause, @past, @on_order)
  }
}

// Moves an invoice to an order. Returns a correction for each season whose statement that puts out
// of date, starting with the season that the invoice leaves.
pub fn Account.link(edit self, link: Link, designs: Catalog) -> List<Statement> {
  claim fails == (old self).rejects_link(link, designs)
  claim if fails { identical(self, old self) } else { @has_linked(old self, link, designs) }
  claim if succeeds { @statements.has_sent(old @statements, result) }
  claim if succeeds and result.size > 1 {
    result[0].season == (old @on_order).season_of(link.invoice)
  }

  lines = @invoices.lines.get(link.invoice) else fail Rejection.unknown_invoice(link.invoice)
  joined = @on_order.placed.get(link.order)?.season else fail Rejection.unknown_order(link.order)
  if @on_order.against_order.get(link.invoice)?.order == link.order { return [] }
  proof orders.a_linked_invoice_counts_in_full(
    @on_order,
    link,
    orders.matching_cents(lines, joined, designs),
    joined,
  )
  value = orders.matching_total(lines, joined, designs)

  // An invoice with no order leaves no season. Like a move within a season, its link can only
  // affect the season that it joins, so it's treated as one.
  former = @on_order.season_of(link.invoice) else joined
  if former != joined { @check_link(link, value, former) }
  @check_link(link, value, joined)

  @on_order.link(link, value)
  prove every season: SeasonId {
    season == former
      or season == joined
      or @on_order.cents_for(season) == (old @on_order).cents_for(season)
  }

  cause: Cause = :invoice(link.invoice)
  var corrected = @statements.follow_orders(former, cause, @past, @on_order)
  if former != joined {
    corrected.append(@statements.follow_orders(joined, cause, @past, @on_order))
  }

  prove every season: SeasonId {
    @statements.has_followed_orders(old @statements, season, cause, @past, @on_order)
  } by {
    cases season == former
    cases season == joined
  }

  corrected
}

// Rejects a link that would overflow a season's total, or change its statement after the close.
fn Account.check_link(self, link: Link, value: Amount, season: SeasonId) {
  proved require @on_order.is_move(link)

  ordered = @on_order.total_once_linked(link, value, season)
  if @statements.latest.get(season)?.closed == true
      and @statements.is_outdated_by(season, ordered) {
    fail Rejection.closed_season(season)
  }
}

pub spec fn Account.rejects_link(self, link: Link, designs: Catalog) -> Bool {
  lines = @invoices.lines.get(link.invoice) else return true
  joined = @on_order.placed.get(link.order)?.season else return true
  former = @on_order.season_of(link.invoice) else joined
  cents = orders.matching_cents(lines, joined, designs)
  @on_order.is_move(link)
    and (has_oversized_line(lines)
      or @on_order.cents_once_linked(link, cents, joined) > Int.max_value()
      or @would_reopen(link, cents, former)
      or @would_reopen(link, cents, joined))
}

// Whether the link would change what's ordered on the statement of a closed season.
spec fn Account.would_reopen(self, link: Link, cents: Int, season: SeasonId) -> Bool {
  @statements.latest.get(season) is some(latest)
    and latest.closed
    and @on_order.cents_once_linked(link, cents, season) != latest.totals.ordered.units
}

// The invoice counts by the new designs of its new order's season, and just the statements whose
// total changed have been corrected. A link to the order that it already had has done nothing.
pub spec fn Account.has_linked(self, was: Account, link: Link, designs: Catalog) -> Bool {
  if not was.on_order.is_move(link) { return identical(self, was) }
  lines = was.invoices.lines.get(link.invoice) else return false
  joined = was.on_order.placed.get(link.order)?.season else return false
  @on_order.has_linked(was.on_order, link, orders.matching_cents(lines, joined, designs))
    and @has_followed_orders(was, :invoice(link.invoice))
    and every season, issued in was.statements.latest {
      if issued.closed {
        @on_order.cents_for(season) == was.on_order.cents_for(season)
      }
    }
    and identical(self, Account { ..was, on_order: @on_order, statements: @statements })
}

// What a link adds to what's invoiced in a season, less what it takes from it.
pub spec fn Account.cents_moved_by(self, link: Link, designs: Catalog, season: SeasonId) -> Int {
  lines = @invoices.lines.get(link.invoice) else return 0
  if not @on_order.is_move(link) { return 0 }
  is_joined = @on_order.placed.get(link.order)?.season == season
  (if is_joined { orders.matching_cents(lines, season, designs) } else { 0 })
    - @on_order.counted_in(link.invoice, season)
}

pub fn Account.settle(edit self, report: Report, designs: Catalog) -> Statement {
  claim fails == (old self).rejects_report(report)
  claim if fails { identical(self, old self) } else { @has_settled(old self, report, designs) }
  claim if succeeds { @statements.has_sent(old @statements, [result]) }
  claim if (old @past).treats_as_misprints(designs.withdrawn) {
    @past.treats_as_misprints(designs.withdrawn)
  }

  if @reports.has(report.id) { fail Rejection.repeated_report(report.id) }
  _ = @reports.add(report.id)
  season = report.season
  refused = accept_report(edit @past, report, designs)
  proof returned.other_seasons_are_the_same((old @past).returns, @past.returns, season)
  @statements.issue(season, :report(report.id), @past, @on_order, refused)
}

pub spec fn Account.rejects_report(self, report: Report) -> Bool { @reports.has(report.id) }

// The report's lines have been answered once, on a new statement, and its id is used up.
pub spec fn Account.has_settled(self, was: Account, report: Report, designs: Catalog) -> Bool {
  earlier = refusals_on(was.statements.latest.get(report.season))
  refused = refusals_on(@statements.latest.get(report.season))
  @statements.has_issued(was.statements, report.season, :report(report.id), @past)
    and @statements.has_kept_others(was.statements, report.season)
    and earlier.is_prefix_of(refused)
    and is_answered(report, designs, was.past, @past, refused[earlier.size..])
    and every id: ReportId { @reports.has(id) == (id == report.id or was.reports.has(id)) }
    and identical(self, Account { ..was, past: @past, reports: @reports, statements: @statements })
}

// Returns a corrected statement, if the season has one that this order puts out of date.
pub fn Account.put_order(edit self, order: Order, designs: Catalog) -> List<Statement> {
  claim fails == (old @on_order).rejects(order, designs)
  claim if fails { identical(self, old self) } else { @has_put(old self, order, designs) }
  claim if succeeds { @statements.has_sent(old @statements, result) }

  @on_order.put(order, designs)
  @statements.follow_orders(order.season, :order(order.id), @past, @on_order)
}

// The order counts once, and its season's statement has been corrected if the total changed.
pub spec fn Account.has_put(self, was: Account, order: Order, designs: Catalog) -> Bool {
  @on_order.has_put(was.on_order, order, designs)
    and @has_followed_orders(was, :order(order.id))
    and identical(self, Account { ..was, on_order: @on_order, statements: @statements })
}

// Settles a season on what was invoiced. Returns its next statement, if the shop has had one.
pub fn Account.close(edit self, season: SeasonId, designs: Catalog) -> Statement? {
  claim @has_closed(old self, season, designs)
  claim result == @statements.latest.get(season)

  @on_order.close(season)
  previous = try @statements.latest.get(season)
  lapses_credit = previous.totals.needs_order > @on_order.total_for(season)
  unlinked: List<Unlinked> = if lapses_credit {
    @invoices.unlinked(@on_order, season, designs)
  } else {
    []
  }

  @statements.issue(season, :close(season), @past, @on_order, unlinked: unlinked)
}

// The season's statement has been reissued even if its credit is the same, and its copies stay
// returned. If any credit lapsed, it lists the unlinked invoices.
pub spec fn Account.has_closed(self, was: Account, season: SeasonId, designs: Catalog) -> Bool {
  @on_order.has_closed(was.on_order, season)
    and (if was.statements.latest.has(season) {
      @statements.has_corrected(was.statements, season, :close(season), @past)
        and @statements.latest.get(season) is some(issued)
        and (issued.totals.held == 0
          or was.invoices.is_unlinked_list(issued.unlinked, was.on_order, season, designs))
    } else {
      not @statements.latest.has(season)
    })
    and @statements.has_kept_others(was.statements, season)
    and identical(self, Account { ..was, on_order: @on_order, statements: @statements })
}

pub proof fn an_unlinked_invoice_is_listed(
  account: Account,
  listed: [Unlinked],
  season: SeasonId,
  designs: Catalog,
  link: Link,
) {
  spec cents = account.cents_moved_by(link, designs, season)

  require account.invoices.is_unlinked_list(listed, account.on_order, season, designs)
  require not account.on_order.against_order.has(link.invoice) and cents > 0

  claim listed.any(item => item.invoice == link.invoice and item.value.units == cents)

  prove account.invoices.lines.keys().has(link.invoice)
}

// Treats earlier returns of a design as misprints, and corrects the statements that they're on.
pub fn Account.withdraw(edit self, design: Design) -> List<Statement> {
  claim @has_withdrawn(old self, design)
  claim @statements.has_sent(old @statements, result)

  @past.mark_misprinted(design)
  proof returned.untouched_seasons_are_the_same((old @past).returns, design)
  @statements.follow_withdrawal(design, @past, @on_order)
}

// The design's returns are now misprints, and just the statements that they're on are corrected.
pub spec fn Account.has_withdrawn(self, was: Account, design: Design) -> Bool {
  @past.returns == was.past.returns.map(item => item.after_withdrawal(design))
    and @past.has_same_invoices(was.past)
    and @statements.has_followed_withdrawal(was.statements, design, @past)
    and identical(self, Account { ..was, past: @past, statements: @statements })
}

pub proof fn a_withdrawal_lowers_no_credit(
  was: Account,
  design: Design,
  now: Account,
  season: SeasonId,
) {
  require now.has_withdrawn(was, design)
  claim (now.statements.latest.get(season)?.totals.credit.units else 0)
    >= (was.statements.latest.get(season)?.totals.credit.units else 0)

  returned.misprints_keep_their_value(was.past.returns, season, design)
}
