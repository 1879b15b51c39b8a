// Compares the ledger with a slow model that follows each envelope. The model is written from
// SPEC.md and NOTES.md, works in plain cents, and calls none of the library's code.
import ./entries { Design, Entry, InvoiceId, OrderId, ReportId, SeasonId, ShopId }
import ./ledger { Ledger }
import ./money { Money, Rate }
import ./statement { Statement }

// With so few of each, generated steps often meet.
table Store | id: ShopId {
  thimble   | "Thimble"
  bobbin    | "Bobbin"
}

table Term | id: SeasonId {
  spring   | "Spring"
  fall     | "Fall"
}

table Pattern | id: Design | terms: Str {
  coat        | "coat"     | "exchange"
  vest        | "vest"     | "outright"
  dress       | "dress"    | "slow_seller"
  skirt       | "skirt"    | "slow_seller"
}

type Few = Int where 1 <= it <= 7
type Cents = Int where 0 <= it <= 500
type Share = Int where 0 <= it <= 100
data Goods { pattern: Pattern, copies: Few, cents: Cents, off: Share }
type Basket = List<Goods> where it.size <= 3
type Pile = List<(Pattern, Few)> where it.size <= 3

type Step =
  | buy(Store, Basket)
  | report(Store, Term, Pile)
  | order(Store, Term, Bool, Basket)
  | set_percent(Store, Share)
  | withdraw(Pattern)

data Envelope { store: Store, pattern: Pattern, cents: Int, returned_in: Term? = none }

type Model {
  envelopes: List<Envelope> = [],
  withdrawn: List<Pattern> = [],
  percent: [Int; 2] = [15, 15],
  earned: [Int; 2] = [0, 0],
  orders: Map<(Store, Term, Bool), Int> = Map(),
  refused: List<(Store, Term)> = [],
}

fn net(goods: Goods) -> Int { (goods.copies * goods.cents * (100 - goods.off) + 50) / 100 }

fn Model.terms(self, pattern: Pattern) -> Text {
  if @withdrawn.has(pattern) { "misprint" } else { pattern.terms }
}

fn Model.cents_on(self, envelopes: [Envelope], terms: Str) -> Int {
  envelopes.filter(envelope => @terms(envelope.pattern) == terms).sum(envelope => envelope.cents)
}

fn Model.allowance_left(self, store: Store) -> Int {
  back = @envelopes.filter(envelope => envelope.store == store and envelope.returned_in is not none)
  @earned[Int(store)] - @cents_on(back, "slow_seller")
}

fn Model.return_one(edit self, store: Store, term: Term, pattern: Pattern) -> Bool {
  oldest = @envelopes.find_where(envelope => {
    envelope.store == store and envelope.pattern == pattern and envelope.returned_in is none
  })

  at = oldest else return false
  if @terms(pattern) == "slow_seller" and @envelopes[at].cents > @allowance_left(store) {
    return false
  }

  @envelopes[at].returned_in = term
  true
}

fn Model.apply(edit self, step: Step) {
  match step {
    :buy(store, basket) => {
      @earned[Int(store)] += basket.sum(net) * @percent[Int(store)] / 100
      for goods in basket {
        for nth in 0..goods.copies {
          cents = net(goods) * (nth + 1) / goods.copies - net(goods) * nth / goods.copies
          @envelopes.push(Envelope { store, pattern: goods.pattern, cents })
        }
      }
    }
    :report(store, term, pile) => for (pattern, copies) in pile {
      for _ in 0..copies {
        if not @return_one(store, term, pattern) { @refused.push((store, term)) }
      }
    }
    :order(store, term, is_second, basket) => {
      new: Pattern = if term == :spring { :dress } else { :skirt }
      @orders[(store, term, is_second)] = basket.filter(goods => goods.pattern == new).sum(net)
    }
    :set_percent(store, percent) => @percent[Int(store)] = percent
    :withdraw(pattern) => @withdrawn.push(pattern)
  }
}

fn lines_of(basket: Basket) -> List<entries.Line> {
  basket.map(goods => entries.Line {
    design: goods.pattern.id,
    copies: goods.copies,
    price: Money.units(goods.cents),
    discount_percent: Rate.units(goods.off * 10_000),
  })
}

fn entry_of(step: Step, number: Int) -> Entry {
  match step {
    :buy(store, basket) => :invoice(entries.Invoice {
      id: InvoiceId("I-{number}"),
      shop: store.id,
      lines: lines_of(basket),
    })
    :report(store, term, pile) => {
      lines = pile.map(((pattern, copies)) => entries.Leftover { design: pattern.id, copies })
      :report(entries.Report { id: ReportId("R-{number}"), shop: store.id, season: term.id, lines })
    }
    :order(store, term, is_second, basket) => {
      id = OrderId("P-{term.name}-{is_second}")
      :order(entries.Order { id, shop: store.id, season: term.id, lines: lines_of(basket) })
    }
    :set_percent(store, percent) =>
      :shop(entries.Shop { id: store.id, allowance_percent: Rate.units(percent * 10_000) })
    :withdraw(pattern) => :withdrawal(entries.Withdrawal { design: pattern.id })
  }
}

// Judges the ledger by the statements that it has sent, since those are all that a shop sees.
fn expect_statements_agree(model: Model, sent: [Statement], store: Store, term: Term) {
  back =
    model.envelopes.filter(envelope => envelope.store == store and envelope.returned_in == term)
  ordered = [false, true].sum(is_second => model.orders.get((store, term, is_second)) else 0)
  held = max(0, model.cents_on(back, "exchange") - ordered)
  credit = back.sum(envelope => envelope.cents) - held

  received = sent.filter(issued => issued.shop == store.id and issued.season == term.id)
  expect received.sum(issued => issued.change.units) == credit
  latest = received.last() else {
    expect back.is_empty()
    return
  }

  expect latest.number == received.size
  expect latest.totals.credit.units == credit and latest.totals.held.units == held
  expect latest.totals.ordered.units == ordered
  expect latest.refused.sum(refusal => refusal.copies)
    == model.refused.count(key => key == (store, term))
  for pattern in Pattern.all {
    listed = latest.accepted.filter(item => item.design == pattern.id)
    expect listed.sum(item => item.copies) == back.count(envelope => envelope.pattern == pattern)
    expect listed.all(item => item.kind.name == model.terms(pattern))
  }
}

test "the ledger agrees with a model of single envelopes" (steps: List<Step>) {
  var books = Ledger(), model = Model {}, sent = List<Statement>()
  spring = entries.Season { id: "Spring", new: ["dress"], outright: ["vest"], exchange: ["coat"] }
  _ = books.record(:season(spring))
  _ = books.record(:season(entries.Season { id: "Fall", new: ["skirt"] }))
  for store in Store.all { _ = books.record(entry_of(:set_percent(store, 15), 0)) }

  // One shop starts with stock, so that most runs have returns to settle.
  opening = Pattern.all.map(pattern => {
    Step.buy(:thimble, [Goods { pattern, copies: 7, cents: 199, off: 45 }])
  })

  for number, step in opening + steps {
    sent.append(books.record(entry_of(step, number)))
    model.apply(step)
    for store in Store.all {
      expect books.allowance_left(store.id)?.units == model.allowance_left(store)
      for term in Term.all { expect_statements_agree(model, sent, store, term) }
    }
  }
}
