// Settles one shop's documents, and keeps its statements up to date.
import ./catalog { Catalog }
import ./entries { Design, Invoice, InvoiceId, Leftover, Order, Report, ReportId, SeasonId, ShopId }
import ./history { History, Request }
import ./money { Percent }
import ./orders { Orders }
import ./rejection { Rejection }
import ./statement { Reason, Refusal, Statement }

pub type Account {
  pub readonly shop: ShopId,
  allowance: Percent,
  pub readonly past: History,
  pub readonly on_order: Orders,
  invoices: Set<InvoiceId> = Set(),
  reports: Set<ReportId> = Set(),
  // The latest statement for each season in which the shop has reported.
  pub readonly statements: Map<SeasonId, Statement> = Map(),
}
  // Each return is on its own season's latest statement, and on no other's.
  claim every item in @past.returns { @statements.has(item.season) }
  claim every season, latest in @statements {
    latest.accepted == @past.returns.filter(item => item.season == season)
  }
  // The latest statements go by the orders as they stand now.
  claim every season, latest in @statements {
    latest.totals.ordered.units == @on_order.cents_for(season)
  }

pub fn Account.new(shop: ShopId, allowance: Percent) -> Account {
  Account { shop, allowance, past: History(), on_order: Orders() }
}

pub fn Account.set_allowance(edit self, allowance: Percent) { @allowance = allowance }

pub fn Account.add_invoice(edit self, invoice: Invoice) {
  claim if fails { identical(self, old self) }
  claim @past.returns == old @past.returns

  if @invoices.has(invoice.id) { fail Rejection.repeated_invoice(invoice.id) }
  @past.add_invoice(invoice.id, invoice.lines, @allowance)
  _ = @invoices.add(invoice.id)
}

pub fn Account.settle(edit self, report: Report, designs: Catalog) -> Statement {
  claim fails == (old @reports).has(report.id)
  claim if fails { identical(self, old self) }
  claim if succeeds {
    @statements.get(report.season) == result
      and result.follows((old @statements).get(report.season))
  }

  claim if (old @past).treats_as_misprints(designs.withdrawn) {
    @past.treats_as_misprints(designs.withdrawn)
  }

  if @reports.has(report.id) { fail Rejection.repeated_report(report.id) }
  _ = @reports.add(report.id)
  season = report.season
  refused = accept_report(edit @past, report, designs)
  previous: read Statement? = @statements.get(season)
  ordered = @on_order.total_for(season)
  issued = Statement.issue(@shop, season, :report(report.id), previous, @past, ordered, refused)
  @statements[season] = issued
  issued
}

// Returns a corrected statement, if the season has one that this order puts out of date.
pub fn Account.put_order(edit self, order: Order, designs: Catalog) -> Statement? {
  claim if fails { identical(self, old self) }
  claim identical(@past, old @past)

  // No statement changes unless the caller is given its correction.
  claim if succeeds {
    every season: SeasonId {
      if season == order.season and result is some(issued) {
        @statements.get(season) == issued and issued.follows((old @statements).get(season))
      } else {
        @statements.get(season) == (old @statements).get(season)
      }
    }
  }

  @on_order.put(order, designs)
  season = order.season
  previous = try @statements.get(season)
  ordered = @on_order.total_for(season)
  if ordered == previous.totals.ordered { return none }
  issued = Statement.issue(@shop, season, :order(order.id), previous, @past, ordered, [])
  @statements[season] = issued
  issued
}

// Treats earlier returns of a design as misprints, and corrects the statements that they're on.
pub fn Account.withdraw(edit self, design: Design) -> List<Statement> {
  claim @past.returns == (old @past).returns.map(item => item.after_withdrawal(design))

  // No statement changes unless the caller is given its correction.
  claim every season, latest in @statements {
    (old @statements).get(season) == latest
      or (result.has(latest) and latest.follows((old @statements).get(season)))
  }

  @past.mark_misprinted(design)
  var corrected = List<Statement>()
  for season, edit latest in @statements {
    invariant every other: SeasonId { @statements.has(other) == (old @statements).has(other) }
    invariant every other, kept in @statements {
      if _rest.has(other) {
        (old @statements).get(other) == kept
      } else {
        kept.accepted == @past.returns.filter(item => item.season == other)
      }
    }

    invariant every other, kept in @statements {
      (old @statements).get(other) == kept
        or (corrected.has(kept) and kept.follows((old @statements).get(other)))
    }

    proof untouched_season_is_the_same((old @past).returns, season, design)
    if not latest.accepted.any(item => item.design == design and item.kind != :misprint) {
      continue
    }

    ordered = latest.totals.ordered
    latest = Statement.issue(@shop, season, :withdrawal(design), latest, @past, ordered, [])
    corrected.push(latest)
  }

  corrected
}

// Accepts what it can of each line, in the shop's own order, and returns the rest.
fn accept_report(edit past: History, report: Report, designs: Catalog) -> List<Refusal> {
  spec earlier = old past.returns

  claim earlier.is_prefix_of(past.returns)
  claim every item in past.returns[earlier.size..] {
    item.season == report.season and item.kind == designs.kind(item.design)
  }

  // Every reported copy is either accepted or refused.
  claim every design: Design {
    past.returned(design) - (old past).returned(design) + refused_copies(result, design)
      == reported_copies(report.lines, design)
  }

  var refused = List<Refusal>()
  for line in report.lines {
    request = Request {
      season: report.season,
      report: report.id,
      design: line.design,
      kind: designs.kind(line.design),
      copies: line.copies,
    }

    returnable = min(line.copies, past.left(line.design))
    accepted = past.accept(request)
    shortage: Reason = if past.has_bought(line.design) { :none_left } else { :never_bought }
    refuse(edit refused, request, returnable - accepted, :over_allowance)
    refuse(edit refused, request, line.copies - returnable, shortage)
  }

  refused
}

fn refuse(edit refused: List<Refusal>, request: Request, copies: Int, reason: Reason) {
  claim every design: Design {
    refused_copies(refused, design) - refused_copies(old refused, design)
      == if design == request.design { copies } else { 0 }
  }

  if copies == 0 { return }
  refused.push(Refusal { report: request.report, design: request.design, copies, reason })
}

spec fn refused_copies(refused: [Refusal], design: Design) -> Int {
  refused.sum(refusal => if refusal.design == design { refusal.copies } else { 0 })
}

spec fn reported_copies(lines: [Leftover], design: Design) -> Int {
  lines.sum(line => if line.design == design { line.copies } else { 0 })
}

proof fn untouched_season_is_the_same(items: [history.Return], season: SeasonId, design: Design) {
  spec listed = items.filter(item => item.season == season)

  claim if not listed.any(item => item.design == design and item.kind != :misprint) {
    items.map(item => item.after_withdrawal(design)).filter(item => item.season == season) == listed
  }
}
