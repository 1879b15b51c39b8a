// Decides which copies of a report are accepted, and why the rest are refused.
import ./catalog { Catalog }
import ./entries { Design, Leftover, Report }
import ./history { History, Request }
import ./lot { Count }
import ./statement { Reason, Refusal }

// Accepts what it can of each line, in the shop's own order, and returns the rest.
pub fn accept_report(edit past: History, report: Report, designs: Catalog) -> List<Refusal> {
  claim is_answered(report, designs, old past, past, result)

  var refused = List<Refusal>()
  for at, line in report.lines {
    invariant every item in past.returns[(old past).returns.size..] {
      item.season == report.season
        and item.report == report.id
        and item.kind == designs.kind(item.design)
        and (item.kind != :exchange or designs.can_exchange(item.season, item.design))
    }

    invariant every refusal in refused { refusal.report == report.id }
    invariant every design: Design {
      past.returned(design) - (old past).returned(design) + refused_copies(refused, design)
        == reported_copies(report.lines[..at], design)
    }

    invariant every design: Design {
      designs.kind(design) == :slow_seller
        or (designs.kind(design) == :exchange and not designs.can_exchange(report.season, design))
        or past.returned(design) == min(
          (old past).returned(design) + reported_copies(report.lines[..at], design),
          past.bought(design),
        )
    }

    request = Request {
      season: report.season,
      report: report.id,
      design: line.design,
      kind: designs.kind(line.design),
      copies: line.copies,
    }

    returnable = min(line.copies, past.left(line.design))
    is_too_early = designs.is_too_early(report.season, line.design)
    accepted = if is_too_early { 0 } else { past.accept(request) }
    obstacle: Reason = if is_too_early { :retired_later } else { :over_allowance }
    shortage: Reason = if past.has_bought(line.design) { :none_left } else { :never_bought }
    refuse(edit refused, request, returnable - accepted, obstacle)
    refuse(edit refused, request, line.copies - returnable, shortage)
  }

  refused
}

pub spec fn is_answered(
  report: Report,
  designs: Catalog,
  was: History,
  now: History,
  refused: [Refusal],
) -> Bool {
  now.has_same_invoices(was)
    and was.returns.is_prefix_of(now.returns)
    and every item in now.returns[was.returns.size..] {
      item.season == report.season
        and item.report == report.id
        and item.kind == designs.kind(item.design)
        and (item.kind != :exchange or designs.can_exchange(item.season, item.design))
    }
    and every refusal in refused { refusal.report == report.id }
    // Every reported copy is either accepted or refused.
    and every design: Design {
      now.returned(design) - was.returned(design) + refused_copies(refused, design)
        == reported_copies(report.lines, design)
    }
    // Unless it's a slow seller, or an exchange in too early a season, a copy is only refused if
    // the shop has no more to return.
    and every design: Design {
      designs.kind(design) == :slow_seller
        or (designs.kind(design) == :exchange and not designs.can_exchange(report.season, design))
        or now.returned(design)
          == min(was.returned(design) + reported_copies(report.lines, design), was.bought(design))
    }
}

fn refuse(edit refused: List<Refusal>, request: Request, copies: Count, reason: Reason) {
  claim every refusal in refused {
    (old refused).has(refusal) or refusal.report == request.report
  }

  claim every design: Design {
    refused_copies(refused, design) - refused_copies(old refused, design)
      == if design == request.design { copies } else { 0 }
  }

  if copies == 0 { return }
  refused.push(Refusal { report: request.report, design: request.design, copies, reason })
}

spec fn refused_copies(refused: [Refusal], design: Design) -> Int {
  refused.sum(refusal => if refusal.design == design { refusal.copies } else { 0 })
}

spec fn reported_copies(lines: [Leftover], design: Design) -> Int {
  lines.sum(line => if line.design == design { line.copies } else { 0 })
}
