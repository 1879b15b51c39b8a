// Keeps what one shop has bought and returned.
import ./entries { Copies, Design, InvoiceId, Line, ReportId, SeasonId }
import ./holding { Holding }
import ./lot { Count }
import ./money { Amount }
import ./rejection { Rejection }

// Some copies of one design that a shop has asked to return.
pub data Request { season: SeasonId, report: ReportId, design: Design, copies: Copies }

// Some accepted copies, all from one invoice line.
pub data Return {
  season: SeasonId,
  report: ReportId,
  design: Design,
  invoice: InvoiceId,
  copies: Copies,
  value: Amount,
}

pub type History {
  holdings: Map<Design, Holding> = Map(),
  pub readonly returns: List<Return> = [],
  // Every other sum is at most one of these two, so no other needs a test for overflow.
  total_bought: Count = 0,
  total_paid: Amount = 0,
}
  // The returns that statements list agree with the lots that they came from.
  claim every design: Design {
    @returned(design) == (@holdings.get(design)?.returned() else 0)
  }
  claim every design: Design {
    @credited_cents(design) == (@holdings.get(design)?.credited_cents() else 0)
  }

pub fn History.new() -> History { History {} }

pub spec fn History.bought(self, design: Design) -> Int { @holdings.get(design)?.bought() else 0 }

pub spec fn History.paid_cents(self, design: Design) -> Int {
  @holdings.get(design)?.paid_cents() else 0
}

pub spec fn History.returned(self, design: Design) -> Int {
  @returns.sum(item => if item.design == design { item.copies } else { 0 })
}

pub spec fn History.credited_cents(self, design: Design) -> Int {
  @returns.sum(item => if item.design == design { item.value.units } else { 0 })
}

// Over all seasons, a shop is never credited for more copies of a design than it bought, or with
// more money than it paid for them.
pub proof fn never_more_than_was_bought(history: History, design: Design) {
  claim history.returned(design) <= history.bought(design)
  claim history.credited_cents(design) <= history.paid_cents(design)
}

// The copies of a design that the shop bought and hasn't returned.
pub fn History.left(self, design: Design) -> Count {
  claim result == @bought(design) - @returned(design)

  @holdings.get(design)?.left() else 0
}

pub fn History.add_invoice(edit self, invoice: InvoiceId, lines: [Line]) {
  claim if fails { identical(self, old self) }
  claim @returns == old @returns

  // What the shop has bought and paid grows by exactly what the invoice says.
  claim if succeeds {
    every design: Design {
      @bought(design) == (old self).bought(design) + copies_on(lines, design)
        and @paid_cents(design) == (old self).paid_cents(design) + cents_on(lines, design)
    }
  }

  net = entries.net_total(lines) else fail Rejection.too_large
  total_paid = @total_paid.checked_add(net) else fail Rejection.too_large
  var total_bought: Count = @total_bought
  for line in lines {
    total_bought = total_bought.checked_add(line.copies) else fail Rejection.too_large
  }

  @total_paid = total_paid
  @total_bought = total_bought
  for line in lines {
    paid = line.net() else panic("a line fits if the total does")
    @holdings.get_or_insert(line.design, Holding()).add(invoice, line.copies, paid)
  }
}

pub spec fn copies_on(lines: [Line], design: Design) -> Int {
  lines.sum(line => if line.design == design { line.copies } else { 0 })
}

pub spec fn cents_on(lines: [Line], design: Design) -> Int {
  lines.sum(line => if line.design == design { line.net_cents() } else { 0 })
}

// Accepts as many of the copies as it can, and returns how many that was.
pub fn History.accept(edit self, request: Request) -> Count {
  claim result
    == min(request.copies, (old self).bought(request.design) - (old self).returned(request.design))
  claim @returned(request.design) == (old self).returned(request.design) + result
  claim every design: Design {
    @bought(design) == (old self).bought(design)
      and @paid_cents(design) == (old self).paid_cents(design)
  }

  Request { season, report, design, .. } = request
  edit holding = @holdings.get(design) else return 0
  portions = holding.take_back(request.copies, none)
  @returns.append(portions.map(portion => Return {
    season,
    report,
    design,
    invoice: portion.invoice,
    copies: portion.copies,
    value: portion.value,
  }))

  portions.sum(portion => portion.copies)
}
