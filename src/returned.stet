// Copies that were accepted, and the sums and lemmas that claims use for a list of them.
import ./catalog { Kind }
import ./entries { Copies, Design, InvoiceId, ReportId, SeasonId }
import ./money { Amount }

// Some accepted copies, all from one invoice line.
pub data Return {
  season: SeasonId,
  report: ReportId,
  design: Design,
  kind: Kind,
  invoice: InvoiceId,
  copies: Copies,
  value: Amount,
}

pub spec fn Return.after_withdrawal(self, withdrawn: Design) -> Return {
  if @design == withdrawn { Return { ..self, kind: :misprint } } else { self }
}

pub spec fn total_cents(items: [Return]) -> Int { items.sum(item => item.value.units) }

// The credit that needs a matching order.
pub spec fn exchange_cents(items: [Return]) -> Int {
  items.sum(item => if item.kind == :exchange { item.value.units } else { 0 })
}

// The credit that needs none.
pub spec fn unconditional_cents(items: [Return]) -> Int {
  items.sum(item => if item.kind == :exchange { 0 } else { item.value.units })
}

// The credit that comes out of the allowance.
pub spec fn slow_seller_cents(items: [Return]) -> Int {
  items.sum(item => if item.kind == :slow_seller { item.value.units } else { 0 })
}

pub proof fn untouched_seasons_are_the_same(items: [Return], design: Design) {
  claim every season: SeasonId {
    listed = items.filter(item => item.season == season)
    listed.any(item => item.design == design and item.kind != :misprint)
      or items.map(item => item.after_withdrawal(design)).filter(item => item.season == season)
        == listed
  }
}

pub proof fn misprints_keep_their_value(items: [Return], season: SeasonId, design: Design) {
  spec listed = items.filter(item => item.season == season)
  spec corrected =
    items.map(item => item.after_withdrawal(design)).filter(item => item.season == season)

  claim total_cents(corrected) == total_cents(listed)
  claim exchange_cents(corrected) <= exchange_cents(listed)
}

pub proof fn other_seasons_are_the_same(was: [Return], now: [Return], season: SeasonId) {
  require was.is_prefix_of(now) and every item in now[was.size..] { item.season == season }
  claim every other: SeasonId {
    other == season
      or now.filter(item => item.season == other) == was.filter(item => item.season == other)
  }
}
