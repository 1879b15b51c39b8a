// The lemmas behind ledger.stet's claims.
part of ledger

proof fn postings_follow_the_credit(was: Ledger, entry: Entry, now: Ledger, sent: [Statement]) {
  require now.has_recorded(was, entry) and now.has_sent(was, sent)
  claim every shop: ShopId {
    every season: SeasonId {
      was.credit_cents(shop, season) + posted_cents(sent, shop, season)
        == now.credit_cents(shop, season)
    }
  } by {
    prove now.latest(shop, season) == was.latest(shop, season)
      or (now.latest(shop, season) is some(issued) and issued.follows(was.latest(shop, season)))
  }
}

proof fn only_invoices_against_orders_count(was: Ledger, entry: Entry, now: Ledger) {
  require now.has_recorded(was, entry)
  claim every shop: ShopId {
    every season: SeasonId {
      now.invoiced_cents(shop, season)
        == was.invoiced_cents(shop, season)
          + was.cents_added_by(entry, shop, season)
          + was.cents_moved_by(entry, shop, season)
    }
  }
}

proof fn closed_seasons_are_settled(was: Ledger, entry: Entry, now: Ledger) {
  require now.has_recorded(was, entry) and not was.rejects(entry)
  claim every season in was.designs.closed {
    every shop: ShopId {
      (entry is :withdrawal(_) or now.latest(shop, season) == was.latest(shop, season))
        and now.credit_cents(shop, season) >= was.credit_cents(shop, season)
    }
  } by {
    if entry is :withdrawal(notice)
        and was.accounts.get(shop) is some(before)
        and now.accounts.get(shop) is some(account) {
      a_withdrawal_lowers_no_credit(before, notice.design, account, season)
    }
  }
}

proof fn closed_seasons_keep_their_invoices(was: Ledger, entry: Entry, now: Ledger) {
  require now.has_recorded(was, entry) and not was.rejects(entry)
  claim every season in was.designs.closed {
    every shop: ShopId {
      was.latest(shop, season) is none
        or now.invoiced_cents(shop, season) == was.invoiced_cents(shop, season)
    }
  } by {
    closed_seasons_are_settled(was, entry, now)
    only_invoices_against_orders_count(was, entry, now)
    closed_orders_count_as_invoiced(was, shop, season)
    closed_orders_count_as_invoiced(now, shop, season)
    cases entry is :link(_)
  }
}

proof fn sent_to_one_shop(earlier: [Statement], added: [Statement], receiver: ShopId) {
  require every issued in added { issued.shop == receiver }
  claim every shop: ShopId {
    every season: SeasonId {
      sent_to(earlier + added, shop, season)
        == sent_to(earlier, shop, season)
          + if shop == receiver { added.filter(issued => issued.season == season) } else { [] }
    }
  }
}
