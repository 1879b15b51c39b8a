// Keeps the publisher's catalog, and an account for each shop.
part proofs/ledger

import ./account { Account, a_withdrawal_lowers_no_credit, an_unlinked_invoice_is_listed }
import ./catalog { Catalog }
import ./entries { Design, Entry, Invoice, Link, Order, Report, SeasonId, ShopId }
import ./lot { Count }
import ./money { Amount }
import ./orders
import ./rejection { Rejection }
import ./returned { exchange_cents, unconditional_cents }
import ./statement { Statement, if_changed }

pub type Ledger { designs: Catalog, accounts: Map<ShopId, Account> }
  claim every shop, account in @accounts { account.statements.shop == shop }
  // Every return of a withdrawn design counts as a misprint, whichever came first. No other does.
  claim every _, account in @accounts { account.past.treats_as_misprints(@designs.withdrawn) }
  // An exchange is matched against the season that retired its design, or a later one.
  claim every _, account in @accounts {
    every item in account.past.returns {
      if item.kind == :exchange { @designs.can_exchange(item.season, item.design) }
    }
  }
  // So an order for a design never releases that design's own exchange credit.
  claim every _, account in @accounts {
    every item in account.past.returns {
      if item.kind == :exchange { not @designs.is_new(item.season, item.design) }
    }
  }
  // A latest statement says that it's closed just when its season is.
  claim every _, account in @accounts {
    every season, latest in account.statements.latest {
      latest.closed == @designs.closed.has(season)
    }
  }
  // A closed season's orders promise nothing more, so only what's invoiced against them counts.
  claim every _, account in @accounts {
    every _, order in account.on_order.placed {
      if @designs.closed.has(order.season) { order.promised == 0 }
    }
  }
  // Once a design is withdrawn, no further season has it as new, and none that had it loses it.
  claim every method {
    every design in (old @designs).withdrawn {
      every season: SeasonId {
        @designs.is_new(season, design) == (old @designs).is_new(season, design)
      }
    }
  }

pub fn Ledger.new() -> Ledger {
  claim result.accounts.is_empty() and identical(result.designs, Catalog())

  Ledger { designs: Catalog(), accounts: Map() }
}

// Records an entry, and returns the statements that it gives rise to.
pub fn Ledger.record(edit self, entry: Entry) -> List<Statement> fails Rejection {
  // An entry is only rejected for cause, and then it changes nothing.
  claim fails == (old self).rejects(entry)
  claim if fails { identical(self, old self) }

  // Any other entry is recorded once, in the account of the shop that it names.
  claim if succeeds { @has_recorded(old self, entry) }

  // The caller is given each new statement once, and nothing else.
  claim if succeeds { @has_sent(old self, result) }

  // So a shop that posts each statement's change always has exactly the credit on its latest one.
  claim if succeeds {
    every shop: ShopId {
      every season: SeasonId {
        (old self).credit_cents(shop, season) + posted_cents(result, shop, season)
          == @credit_cents(shop, season)
      }
    }
  } by {
    postings_follow_the_credit(old self, entry, self, result)
  }

  // A season is closed from the moment that its close is recorded, and for good.
  claim every season: SeasonId {
    @designs.closed.has(season)
      == ((old @designs).closed.has(season)
        or (succeeds and entry is :close(notice) and notice.season == season))
  }

  // What's invoiced in a season only changes by an invoice that names one of its orders before the
  // close, or by a link. That takes all of an invoice from the season that it leaves, so none of
  // its lines counts in two seasons.
  claim if succeeds {
    every shop: ShopId {
      every season: SeasonId {
        @invoiced_cents(shop, season)
          == (old self).invoiced_cents(shop, season)
            + (old self).cents_added_by(entry, shop, season)
            + (old self).cents_moved_by(entry, shop, season)
      }
    }
  } by {
    only_invoices_against_orders_count(old self, entry, self)
  }

  // Once a season is closed, only a withdrawal changes its statements, and no credit in it falls.
  claim if succeeds {
    every season in (old @designs).closed {
      every shop: ShopId {
        (entry is :withdrawal(_) or @latest(shop, season) == (old self).latest(shop, season))
          and @credit_cents(shop, season) >= (old self).credit_cents(shop, season)
      }
    }
  } by {
    closed_seasons_are_settled(old self, entry, self)
  }

  // So a closed season's statements go by what was invoiced before the close, whatever is linked.
  claim if succeeds {
    every season in (old @designs).closed {
      every shop: ShopId {
        (old self).latest(shop, season) is none
          or @invoiced_cents(shop, season) == (old self).invoiced_cents(shop, season)
      }
    }
  } by {
    closed_seasons_keep_their_invoices(old self, entry, self)
  }

  // A link never changes a shop's copies, their prices or its allowance.
  claim if entry is :link(_) {
    every shop: ShopId {
      identical(@accounts.get(shop)?.past, (old @accounts).get(shop)?.past)
        and @accounts.get(shop)?.allowance == (old @accounts).get(shop)?.allowance
    }
  }

  // A design is withdrawn from the moment that its notice is recorded, and for good.
  claim every design: Design {
    @designs.withdrawn.has(design)
      == ((old @designs).withdrawn.has(design)
        or (entry is :withdrawal(notice) and notice.design == design))
  }

  match entry {
    :shop(shop) => {
      edit account = @accounts.get_or_insert(shop.id, Account(shop.id, shop.allowance_percent))
      account.set_allowance(shop.allowance_percent)
    }
    :season(season) => @designs.announce(season)
    :invoice(invoice) => return @add_invoice(invoice)
    :report(report) => return @settle(report)
    :order(order) => return @put_order(order)
    :withdrawal(withdrawal) => return @withdraw(withdrawal.design)
    :close(notice) => return @close(notice.season)
    :link(link) => return @link(link)
  }

  []
}

// A shop's latest statement for a season, if it has reported in that season.
pub fn Ledger.latest_statement(self, shop: ShopId, season: SeasonId) -> Statement? {
  claim result == @latest(shop, season)

  (try @accounts.get(shop)).statements.latest.get(season)
}

// What a shop can still get for slow sellers, or none if there's no such shop.
pub fn Ledger.allowance_left(self, shop: ShopId) -> Amount? {
  claim if @accounts.get(shop) is some(account) {
    result is some(remaining) and remaining.units == account.past.allowance_left_cents()
  } else {
    result is none
  }

  @accounts.get(shop)?.past.allowance_left()
}

// The copies of a design that a shop bought and hasn't returned, or none if there's no such shop.
pub fn Ledger.copies_left(self, shop: ShopId, design: Design) -> Count? {
  claim if @accounts.get(shop) is some(account) {
    result is some(remaining)
      and remaining == account.past.bought(design) - account.past.returned(design)
  } else {
    result is none
  }

  @accounts.get(shop)?.past.left(design)
}

fn Ledger.add_invoice(edit self, invoice: Invoice) -> List<Statement> {
  claim fails == (old self).rejects(:invoice(invoice))
  claim if fails { identical(self, old self) } else { @has_recorded(old self, :invoice(invoice)) }
  claim if succeeds { @has_sent(old self, result) }

  edit account = @accounts.get(invoice.shop) else fail Rejection.unknown_shop(invoice.shop)
  corrected = account.add_invoice(invoice, @designs)
  proof sent_to_one_shop([], corrected, invoice.shop)
  corrected
}

fn Ledger.settle(edit self, report: Report) -> List<Statement> {
  claim fails == (old self).rejects(:report(report))
  claim if fails { identical(self, old self) } else { @has_recorded(old self, :report(report)) }
  claim if succeeds { @has_sent(old self, result) }

  @designs.check_open(report.season)
  edit account = @accounts.get(report.shop) else fail Rejection.unknown_shop(report.shop)
  issued = account.settle(report, @designs)
  proof sent_to_one_shop([], [issued], report.shop)
  [issued]
}

fn Ledger.put_order(edit self, order: Order) -> List<Statement> {
  claim fails == (old self).rejects(:order(order))
  claim if fails { identical(self, old self) } else { @has_recorded(old self, :order(order)) }
  claim if succeeds { @has_sent(old self, result) }

  @designs.check_open(order.season)
  edit account = @accounts.get(order.shop) else fail Rejection.unknown_shop(order.shop)
  corrected = account.put_order(order, @designs)
  proof sent_to_one_shop([], corrected, order.shop)
  corrected
}

fn Ledger.withdraw(edit self, design: Design) -> List<Statement> {
  claim @has_withdrawn(old self, design)
  claim @has_sent(old self, result)

  @designs.withdraw(design)
  var corrected = List<Statement>()
  for _, edit account in @accounts {
    invariant every shop, kept in @accounts {
      if _rest.has(shop) {
        kept.past.treats_as_misprints(old @designs.withdrawn)
      } else {
        kept.past.treats_as_misprints(@designs.withdrawn)
      }
    }

    invariant every shop: ShopId { @accounts.has(shop) == (old @accounts).has(shop) }
    invariant every shop, kept in @accounts {
      (old @accounts).get(shop) is some(before)
        and if _rest.has(shop) {
          identical(kept, before)
        } else {
          kept.has_withdrawn(before, design)
        }
    }

    invariant every shop: ShopId {
      every season: SeasonId {
        sent_to(corrected, shop, season) == if_changed(
          (old self).latest(shop, season),
          if @accounts.get(shop) is some(kept) { kept.statements.latest.get(season) } else { none },
        )
      }
    }

    issued = account.withdraw(design)
    proof sent_to_one_shop(corrected, issued, account.statements.shop)
    corrected.append(issued)
    prove account.past.treats_as_misprints(@designs.withdrawn)
  }

  corrected
}

fn Ledger.close(edit self, season: SeasonId) -> List<Statement> {
  claim fails == not (old @designs).is_open(season)
  claim if fails { identical(self, old self) } else { @has_closed(old self, season) }
  claim if succeeds { @has_sent(old self, result) }

  @designs.close(season)
  var closing = List<Statement>()
  for _, edit account in @accounts {
    invariant every shop: ShopId { @accounts.has(shop) == (old @accounts).has(shop) }
    invariant every shop, kept in @accounts {
      (old @accounts).get(shop) is some(before)
        and if _rest.has(shop) {
          identical(kept, before)
        } else {
          kept.has_closed(before, season, @designs)
        }
    }

    invariant every shop: ShopId {
      every other: SeasonId {
        sent_to(closing, shop, other) == if_changed(
          (old self).latest(shop, other),
          if @accounts.get(shop) is some(kept) { kept.statements.latest.get(other) } else { none },
        )
      }
    }

    spec before = account
    issued = account.close(season, @designs) else continue
    prove issued.season == season and issued != before.statements.latest.get(season)
    proof sent_to_one_shop(closing, [issued], account.statements.shop)
    closing.push(issued)
  }

  closing
}

fn Ledger.link(edit self, link: Link) -> List<Statement> {
  claim fails == (old self).rejects(:link(link))
  claim if fails { identical(self, old self) } else { @has_linked(old self, link) }
  claim if succeeds { @has_sent(old self, result) }

  edit account = @accounts.get(link.shop) else fail Rejection.unknown_shop(link.shop)
  corrected = account.link(link, @designs)
  proof sent_to_one_shop([], corrected, link.shop)
  corrected
}

// The rest of this file never runs. It has more that a caller can rely on, and then the terms that
// the claims use.

// A shop's allowance is used only by designs that haven't been withdrawn.
pub proof fn misprints_use_no_allowance(ledger: Ledger, shop: ShopId) {
  claim if ledger.accounts.get(shop) is some(account) {
    account.past.allowance_used.units == account.past.returns.sum(item => {
      is_ordinary = item.kind == :slow_seller and not ledger.designs.withdrawn.has(item.design)
      if is_ordinary { item.value.units } else { 0 }
    })
  }
}

// A closed season's orders count only for what was invoiced against them.
pub proof fn closed_orders_count_as_invoiced(ledger: Ledger, shop: ShopId, season: SeasonId) {
  claim if ledger.designs.closed.has(season) and ledger.accounts.get(shop) is some(account) {
    account.on_order.cents_for(season) == account.on_order.invoiced_for(season)
  }
}

// In a closed season, a shop's exchange credit is the lesser of its exchanges' value and what was
// invoiced against the season's orders.
pub proof fn a_close_pays_for_what_was_invoiced(ledger: Ledger, shop: ShopId, season: SeasonId) {
  claim if ledger.designs.closed.has(season) and ledger.latest(shop, season) is some(issued) {
    issued.totals.credit.units
      == unconditional_cents(issued.accepted)
        + min(exchange_cents(issued.accepted), ledger.invoiced_cents(shop, season))
  }

  closed_orders_count_as_invoiced(ledger, shop, season)
}

// Credit never lapses in silence. If linking an invoice with no order would have added to what was
// invoiced in the season, the close's statement names that invoice, and says how much.
pub proof fn a_close_lists_each_unlinked_invoice(
  was: Ledger,
  season: SeasonId,
  now: Ledger,
  link: Link,
) {
  require now.has_closed(was, season)

  spec cents = was.cents_moved_by(:link(link), link.shop, season)

  claim if was.accounts.get(link.shop) is some(account)
      and not account.on_order.against_order.has(link.invoice)
      and cents > 0
      and now.latest(link.shop, season) is some(issued)
      and issued.totals.held > 0 {
    issued.unlinked.any(item => item.invoice == link.invoice and item.value.units == cents)
  } by {
    if was.accounts.get(link.shop) is some(before) and now.latest(link.shop, season) is some(sent) {
      an_unlinked_invoice_is_listed(before, sent.unlinked, season, now.designs, link)
    }
  }
}

spec fn Ledger.rejects(self, entry: Entry) -> Bool {
  match entry {
    :shop(_) | :withdrawal(_) => false
    :season(season) => @designs.rejects(season)
    :invoice(invoice) => @accounts.get(invoice.shop)?.rejects_invoice(invoice, @designs) else true
    :report(report) => not @designs.is_open(report.season)
      or (@accounts.get(report.shop)?.rejects_report(report) else true)
    :order(order) => not @designs.is_open(order.season)
      or (@accounts.get(order.shop)?.on_order.rejects(order, @designs) else true)
    :close(notice) => not @designs.is_open(notice.season)
    :link(link) => @accounts.get(link.shop)?.rejects_link(link, @designs) else true
  }
}

// What each kind of entry does. The details are in account.stet and catalog.stet.
spec fn Ledger.has_recorded(self, was: Ledger, entry: Entry) -> Bool {
  match entry {
    :shop(shop) => @has_changed_only(was, shop.id)
      and @accounts.get(shop.id) is some(account)
      and if was.accounts.get(shop.id) is some(before) {
        account.has_set_allowance(before, shop.allowance_percent)
      } else {
        account.is_blank() and account.allowance == shop.allowance_percent
      }
    :season(season) =>
      @designs.has_announced(was.designs, season) and identical(@accounts, was.accounts)
    :invoice(invoice) => @has_changed_only(was, invoice.shop)
      and @accounts.get(invoice.shop) is some(account)
      and was.accounts.get(invoice.shop) is some(before)
      and account.has_added(before, invoice, @designs)
    :report(report) => @has_changed_only(was, report.shop)
      and @accounts.get(report.shop) is some(account)
      and was.accounts.get(report.shop) is some(before)
      and account.has_settled(before, report, @designs)
    :order(order) => @has_changed_only(was, order.shop)
      and @accounts.get(order.shop) is some(account)
      and was.accounts.get(order.shop) is some(before)
      and account.has_put(before, order, @designs)
    :withdrawal(notice) => @has_withdrawn(was, notice.design)
    :close(notice) => @has_closed(was, notice.season)
    :link(link) => @has_linked(was, link)
  }
}

spec fn Ledger.has_changed_only(self, was: Ledger, shop: ShopId) -> Bool {
  identical(@designs, was.designs) and every other: ShopId {
    other == shop or identical(@accounts.get(other), was.accounts.get(other))
  }
}

spec fn Ledger.has_withdrawn(self, was: Ledger, design: Design) -> Bool {
  @designs.has_withdrawn(was.designs, design)
    and every shop: ShopId { @accounts.has(shop) == was.accounts.has(shop) }
    and every shop, account in @accounts {
      was.accounts.get(shop) is some(before) and account.has_withdrawn(before, design)
    }
}

spec fn Ledger.has_closed(self, was: Ledger, season: SeasonId) -> Bool {
  @designs.has_closed(was.designs, season)
    and every shop: ShopId { @accounts.has(shop) == was.accounts.has(shop) }
    and every shop, account in @accounts {
      was.accounts.get(shop) is some(before) and account.has_closed(before, season, @designs)
    }
}

spec fn Ledger.has_linked(self, was: Ledger, link: Link) -> Bool {
  @has_changed_only(was, link.shop)
    and @accounts.get(link.shop) is some(account)
    and was.accounts.get(link.shop) is some(before)
    and account.has_linked(before, link, @designs)
}

spec fn Ledger.has_sent(self, was: Ledger, sent: [Statement]) -> Bool {
  every shop: ShopId {
    every season: SeasonId {
      sent_to(sent, shop, season) == if_changed(was.latest(shop, season), @latest(shop, season))
    }
  }
}

spec fn posted_cents(sent: [Statement], shop: ShopId, season: SeasonId) -> Int {
  sent_to(sent, shop, season).sum(issued => issued.change.units)
}

spec fn sent_to(sent: [Statement], shop: ShopId, season: SeasonId) -> [Statement] {
  sent.filter(issued => issued.shop == shop and issued.season == season)
}

spec fn Ledger.latest(self, shop: ShopId, season: SeasonId) -> read Statement? {
  if @accounts.get(shop) is some(account) { account.statements.latest.get(season) } else { none }
}

spec fn Ledger.credit_cents(self, shop: ShopId, season: SeasonId) -> Int {
  @latest(shop, season)?.totals.credit.units else 0
}

spec fn Ledger.invoiced_cents(self, shop: ShopId, season: SeasonId) -> Int {
  @accounts.get(shop)?.on_order.invoiced_for(season) else 0
}

spec fn Ledger.cents_added_by(self, entry: Entry, shop: ShopId, season: SeasonId) -> Int {
  :invoice(invoice) = entry else return 0
  id = invoice.order else return 0
  account = @accounts.get(shop) else return 0
  is_counted = invoice.shop == shop
    and account.on_order.placed.get(id)?.season == season
    and not @designs.closed.has(season)
  if is_counted { orders.matching_cents(invoice.lines, season, @designs) } else { 0 }
}

spec fn Ledger.cents_moved_by(self, entry: Entry, shop: ShopId, season: SeasonId) -> Int {
  :link(link) = entry else return 0
  account = @accounts.get(shop) else return 0
  if link.shop == shop { account.cents_moved_by(link, @designs, season) } else { 0 }
}
