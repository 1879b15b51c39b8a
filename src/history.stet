// Keeps what one shop has bought and returned, and its allowance for slow sellers.
import ./catalog { Kind }
import ./entries { Copies, Design, InvoiceId, Line, ReportId, SeasonId, has_oversized_line }
import ./holding { Holding }
import ./lot { Count, Lot, Purchase }
import ./money { Amount, Percent }
import ./rejection { Rejection }
import ./returned { Return, slow_seller_cents, total_cents }

// Some copies of one design that a shop has asked to return.
pub data Request { season: SeasonId, report: ReportId, design: Design, kind: Kind, copies: Copies }

pub type History {
  holdings: Map<Design, Holding> = Map(),
  pub readonly returns: List<Return> = [],
  pub readonly allowance_earned: Amount = 0,
  pub readonly allowance_used: Amount = 0,
  // Every other sum is at most one of these two, so no other needs a test for overflow.
  total_bought: Count = 0,
  total_paid: Amount = 0,
}
  claim @total_bought == @holdings.values().sum(owned => owned.bought())
  claim @total_paid.units == @holdings.values().sum(owned => owned.paid_cents())
  claim @allowance_earned <= @total_paid
  claim total_cents(@returns) == @holdings.values().sum(owned => owned.credited_cents())
  // The returns that statements list agree with the lots that they came from.
  claim every design: Design {
    @returned(design) == (@holdings.get(design)?.returned() else 0)
  }
  claim every design: Design {
    @credited_cents(design) == (@holdings.get(design)?.credited_cents() else 0)
  }
  // Each return is at the net price of a line for its design, on the invoice that it names.
  claim every item in @returns { @is_fair_share(item) }
  // Only slow sellers use the allowance, and they never use more than was earned.
  claim @allowance_used.units == slow_seller_cents(@returns)
  claim @allowance_used <= @allowance_earned

// The return is a fair share of one of the shop's lots. That's true of every return, at all times.
spec fn History.is_fair_share(self, item: Return) -> Bool {
  @holdings.get(item.design) is some(owned)
    and owned.lots.any(lot => lot.is_fair_share(item.invoice, item.copies, item.value))
}

pub fn History.new() -> History { History {} }

// The shop's invoice lines for a design, oldest first.
pub spec fn History.purchases(self, design: Design) -> [Purchase] {
  if @holdings.get(design) is some(owned) { owned.purchases() } else { [] }
}

pub spec fn History.bought(self, design: Design) -> Int { @holdings.get(design)?.bought() else 0 }

pub spec fn History.paid_cents(self, design: Design) -> Int {
  @holdings.get(design)?.paid_cents() else 0
}

pub spec fn History.returned(self, design: Design) -> Int {
  @returns.sum(item => if item.design == design { item.copies } else { 0 })
}

pub spec fn History.credited_cents(self, design: Design) -> Int {
  @returns.sum(item => if item.design == design { item.value.units } else { 0 })
}

// Over all seasons, a shop is never credited for more copies of a design than it bought, or with
// more money than it paid for them.
pub proof fn never_more_than_was_bought(history: History, design: Design) {
  claim history.returned(design) <= history.bought(design)
  claim history.credited_cents(design) <= history.paid_cents(design)
}

// So a statement's totals can't overflow.
pub proof fn all_credit_fits(history: History) {
  claim total_cents(history.returns) <= Int.max_value()

  prove every owned in history.holdings.values() { owned.credited_cents() <= owned.paid_cents() }
}

proof fn one_holding_is_within_all(holdings: Map<Design, Holding>, design: Design) {
  claim (holdings.get(design)?.bought() else 0) <= holdings.values().sum(owned => owned.bought())
  claim (holdings.get(design)?.paid_cents() else 0)
    <= holdings.values().sum(owned => owned.paid_cents())
}

// The copies of a design that the shop bought and hasn't returned.
pub fn History.left(self, design: Design) -> Count {
  claim result == @bought(design) - @returned(design)

  @holdings.get(design)?.left() else 0
}

pub fn History.has_bought(self, design: Design) -> Bool { @holdings.has(design) }

pub fn History.allowance_left(self) -> Amount { @allowance_earned - @allowance_used }

pub spec fn History.allowance_left_cents(self) -> Int {
  @allowance_earned.units - slow_seller_cents(@returns)
}

pub fn History.add_invoice(edit self, invoice: InvoiceId, lines: [Line], allowance: Percent) {
  claim fails == (old self).has_no_room_for(lines)
  claim if fails {
    identical(self, old self)
  } else {
    @has_added(old self, invoice, lines, allowance)
  }

  net = entries.net_total(lines) else fail Rejection.too_large
  total_paid = @total_paid.checked_add(net) else fail Rejection.too_large
  var total_bought: Count = @total_bought
  for line in lines {
    total_bought = total_bought.checked_add(line.copies) else fail Rejection.too_large
  }

  prove total_bought == @total_bought + lines.sum(line => line.copies)
  prove @allowance_earned.units + net.units <= total_paid.units
  @total_paid = total_paid
  @total_bought = total_bought
  @allowance_earned += money.percent_of(net, allowance)
  for at, line in lines {
    invariant every design: Design {
      @purchases(design)
        == (old self).purchases(design) + purchases_on(invoice, lines[..at], design)
    }

    invariant every design: Design {
      @bought(design) == (old self).bought(design) + copies_on(lines[..at], design)
    }

    invariant every design: Design {
      @paid_cents(design) == (old self).paid_cents(design) + cents_on(lines[..at], design)
    }

    invariant @holdings.values().sum(owned => owned.bought())
      == old @total_bought + lines[..at].sum(each => each.copies)
    invariant @holdings.values().sum(owned => owned.paid_cents())
      == old @total_paid.units + lines[..at].sum(each => each.net_cents())

    paid = line.net() else never  // A line fits if the total does.
    proof one_holding_is_within_all(@holdings, line.design)
    prove lines[..at].sum(each => each.copies) + line.copies <= lines.sum(each => each.copies)
    prove lines[..at].sum(each => each.net_cents()) + paid.units
      <= lines.sum(each => each.net_cents())
    @holdings.get_or_insert(line.design, Holding()).add(invoice, line.copies, paid)
    proof one_more_line(invoice, lines, at)
  }
}

proof fn one_more_line(invoice: InvoiceId, lines: [Line], at: Int) {
  require 0 <= at < lines.size

  spec added = Purchase { invoice, copies: lines[at].copies, cents: lines[at].net_cents() }

  claim every design: Design {
    purchases_on(invoice, lines[..at + 1], design)
      == purchases_on(invoice, lines[..at], design)
        + if lines[at].design == design { [added] } else { [] }
  }
}

pub spec fn History.has_no_room_for(self, lines: [Line]) -> Bool {
  has_oversized_line(lines)
    or @total_paid.units + lines.sum(line => line.net_cents()) > Int.max_value()
    or @total_bought + lines.sum(line => line.copies) > Int.max_value()
}

pub spec fn History.has_added(
  self,
  was: History,
  invoice: InvoiceId,
  lines: [Line],
  allowance: Percent,
) -> Bool {
  @returns == was.returns
    // Each line is added once, in order and at its own price, so free copies are never averaged
    // with paid ones.
    and every design: Design {
      @purchases(design) == was.purchases(design) + purchases_on(invoice, lines, design)
    }
    // What the shop has bought and paid grows by exactly what the invoice says.
    and every design: Design {
      @bought(design) == was.bought(design) + copies_on(lines, design)
        and @paid_cents(design) == was.paid_cents(design) + cents_on(lines, design)
    }
    // The invoice earns its percentage of its net total, rounded down to a cent.
    and @allowance_earned.units - was.allowance_earned.units
      == lines.sum(line => line.net_cents()) * allowance.units / 1_000_000
}

// Nothing has been bought since `was`, and nothing that was bought has been lost or repriced.
pub spec fn History.has_same_invoices(self, was: History) -> Bool {
  @allowance_earned == was.allowance_earned and every design: Design {
    @purchases(design) == was.purchases(design)
      and @bought(design) == was.bought(design)
      and @paid_cents(design) == was.paid_cents(design)
  }
}

pub spec fn purchases_on(invoice: InvoiceId, lines: [Line], design: Design) -> [Purchase] {
  lines
    .filter(line => line.design == design)
    .map(line => Purchase { invoice, copies: line.copies, cents: line.net_cents() })
}

pub spec fn copies_on(lines: [Line], design: Design) -> Int {
  lines.sum(line => if line.design == design { line.copies } else { 0 })
}

pub spec fn cents_on(lines: [Line], design: Design) -> Int {
  lines.sum(line => if line.design == design { line.net_cents() } else { 0 })
}

// Accepts as many of the copies as it can, and returns how many that was.
pub fn History.accept(edit self, request: Request) -> Count {
  spec was = old self
  spec returnable = min(request.copies, was.bought(request.design) - was.returned(request.design))

  // No more is accepted than was asked for, or than is left. Only a slow seller can get less.
  claim result <= returnable
  claim request.kind == :slow_seller or result == returnable

  // The accepted copies are added to the earlier returns, each at the price of a lot that it
  // bought.
  claim was.returns.is_prefix_of(@returns)
  claim every design: Design {
    @returned(design) == was.returned(design) + if design == request.design { result } else { 0 }
  }

  claim every at in was.returns.size..@returns.size {
    request.is_answered_by(@returns[at]) and was.is_next_value(@returns[at])
  }

  claim @has_same_invoices(was)

  Request { season, report, design, kind, .. } = request
  budget: Amount? = if kind == :slow_seller { @allowance_left() } else { none }
  edit owned = @holdings.get(design) else return 0
  portions = owned.take_back(request.copies, budget)
  prove owned.returned() <= owned.bought()  // So the portions are within what was left.
  @returns.append(portions.map(portion => Return {
    season,
    report,
    design,
    kind,
    invoice: portion.invoice,
    copies: portion.copies,
    value: portion.value,
  }))

  if kind == :slow_seller { @allowance_used += portions.sum(portion => portion.value) }
  var accepted: Count = 0
  for portion in portions { accepted += portion.copies }
  accepted
}

spec fn Request.is_answered_by(self, item: Return) -> Bool {
  item.season == @season
    and item.report == @report
    and item.design == @design
    and item.kind == @kind
}

// The return is exactly what one of the shop's lots would give next. That's true just before it's
// accepted.
spec fn History.is_next_value(self, item: Return) -> Bool {
  @holdings.get(item.design) is some(owned)
    and owned.lots.any(lot => lot.is_next_value(item.invoice, item.copies, item.value))
}

// Turns every earlier return of a design into a misprint, and gives back the allowance that they
// used.
pub fn History.mark_misprinted(edit self, design: Design) {
  spec was = old self

  claim @returns == was.returns.map(item => item.after_withdrawal(design))
  claim identical(self, History { ..was, returns: @returns, allowance_used: @allowance_used })
  claim @allowance_used <= was.allowance_used

  for edit item in @returns {
    if item.design != design { continue }
    if item.kind == :slow_seller { @allowance_used -= item.value }
    item.kind = :misprint
  }
}

pub spec fn History.treats_as_misprints(self, withdrawn: Set<Design>) -> Bool {
  every item in @returns { (item.kind == :misprint) == withdrawn.has(item.design) }
}
