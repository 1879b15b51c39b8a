// The library's front door. Make a Ledger, record entries in the order that they happened, and send
// out the statements that come back. It uses no files, clock or network.
import ./account { Account }
import ./catalog { Catalog }
import ./entries { Design, Entry, SeasonId, ShopId }
import ./lot { Count }
import ./money { Amount }
import ./rejection { Rejection }
import ./statement { Statement }

pub type Ledger { designs: Catalog, accounts: Map<ShopId, Account> }
  // Every return of a withdrawn design counts as a misprint, whichever came first. No other does.
  claim every _, books in @accounts { books.past.treats_as_misprints(@designs.withdrawn) }

// A shop's allowance is used only by designs that haven't been withdrawn.
pub proof fn misprints_use_no_allowance(ledger: Ledger, shop: ShopId) {
  claim if ledger.accounts.get(shop) is some(books) {
    books.past.allowance_used.units == books.past.returns.sum(item => {
      is_ordinary = item.kind == :slow_seller and not ledger.designs.withdrawn.has(item.design)
      if is_ordinary { item.value.units } else { 0 }
    })
  }
}

pub fn Ledger.new() -> Ledger { Ledger { designs: Catalog(), accounts: Map() } }

// Records an entry, and returns the statements that it gives rise to.
pub fn Ledger.record(edit self, entry: Entry) -> List<Statement> fails Rejection {
  // An entry that's rejected changes nothing.
  claim if fails { identical(self, old self) }

  // A design is withdrawn from the moment that its notice is recorded, and for good.
  claim every design: Design {
    @designs.withdrawn.has(design)
      == ((old @designs).withdrawn.has(design)
        or (entry is :withdrawal(notice) and notice.design == design))
  }

  match entry {
    :shop(shop) => {
      edit books = @accounts.get_or_insert(shop.id, Account(shop.id, shop.allowance_percent))
      books.set_allowance(shop.allowance_percent)
    }
    :season(season) => @designs.announce(season)
    :invoice(invoice) => {
      edit books = @accounts.get(invoice.shop) else fail :unknown_shop(invoice.shop)
      books.add_invoice(invoice)
    }
    :report(report) => {
      if not @designs.has_season(report.season) { fail :unknown_season(report.season) }
      edit books = @accounts.get(report.shop) else fail :unknown_shop(report.shop)
      return [books.settle(report, @designs)]
    }
    :order(order) => {
      if not @designs.has_season(order.season) { fail :unknown_season(order.season) }
      edit books = @accounts.get(order.shop) else fail :unknown_shop(order.shop)
      if books.put_order(order, @designs) is some(corrected) { return [corrected] }
    }
    :withdrawal(withdrawal) => return @withdraw(withdrawal.design)
  }

  []
}

fn Ledger.withdraw(edit self, design: Design) -> List<Statement> {
  claim every other: Design {
    @designs.withdrawn.has(other) == (other == design or (old @designs).withdrawn.has(other))
  }

  @designs.withdraw(design)
  var corrected = List<Statement>()
  for _, edit books in @accounts {
    invariant every shop, kept in @accounts {
      if _rest.has(shop) {
        kept.past.treats_as_misprints(old @designs.withdrawn)
      } else {
        kept.past.treats_as_misprints(@designs.withdrawn)
      }
    }

    corrected.append(books.withdraw(design))
    prove books.past.treats_as_misprints(@designs.withdrawn)
  }

  corrected
}

// A shop's latest statement for a season, if it has reported in that season.
pub fn Ledger.latest_statement(self, shop: ShopId, season: SeasonId) -> Statement? {
  (try @accounts.get(shop)).statements.get(season)
}

// What a shop can still get for slow sellers, or none if there's no such shop.
pub fn Ledger.allowance_left(self, shop: ShopId) -> Amount? {
  @accounts.get(shop)?.past.allowance_left()
}

// The copies of a design that a shop bought and hasn't returned, or none if there's no such shop.
pub fn Ledger.copies_left(self, shop: ShopId, design: Design) -> Count? {
  @accounts.get(shop)?.past.left(design)
}
