// Compares the ledger with a slow model that follows each envelope. The model is written from
// SPEC.md, README.md and NOTES.md, works in plain cents, and calls none of the library's code.
import random
import ./catalog { Kind }
import ./entries { Design, Entry, InvoiceId, OrderId, ReportId, SeasonId, ShopId }
import ./ledger { Ledger }
import ./money { Money, Rate }
import ./rejection { Rejection }
import ./returned { Return }
import ./statement { Cause, Reason, Refusal, Statement, Totals, Unlinked }

// With so few of each, generated steps often meet.
table Store | id: ShopId {
  thimble   | "Thimble"
  bobbin    | "Bobbin"
}

table Term | id: SeasonId {
  spring   | "Spring"
  fall     | "Fall"
  winter   | "Winter"
}

table Pattern | id: Design {
  coat        | "coat"
  vest        | "vest"
  dress       | "dress"
  skirt       | "skirt"
}

type Listing = new | outright | exchange

// A shop has two order ids for each season, and one that it may try to use in any of them.
type Slot = first | second | any_season

type Few = Int where 1 <= it <= 7
type Cents = Int where 0 <= it <= 500
type Share = Int where 0 <= it <= 100
data Goods { pattern: Pattern, copies: Few, cents: Cents, off: Share }
type Basket = List<Goods> where it.size <= 3
type Pile = List<(Pattern, Few)> where it.size <= 3
type Notice = List<(Pattern, Listing)> where it.size <= 3

type Step =
  | announce(Term, Notice)
  | buy(Store, Basket)
  | report(Store, Term, Pile)
  | order(Store, Term, Slot, Basket)
  | buy_against(Store, Term, Slot, Basket)  // This is an invoice that names an order.
  | set_percent(Store, Share)
  | withdraw(Pattern)
  | close(Term)
  | link(Store, u8, Term, Slot)  // An invoice goes by the number of its step.

// Something is either done for the first time, or an earlier entry is sent again. A fresh link
// seldom finds its invoice and its order, so `relink` chooses among those that the shop has.
type Move = fresh(Step) | resend(u8) | relink(Store, u8, u8)

// A line of an invoice or a report, by the document's number and the line's position in it.
data Place { number: Int, line: Int }

data Envelope { store: Store, pattern: Pattern, cents: Int, bought_on: Place }

// An envelope that was accepted, with the terms that its design had then.
data Accepted { envelope: Envelope, term: Term, reported_on: Place, terms: Kind }

data Refused { store: Store, term: Term, pattern: Pattern, reported_on: Place, reason: Reason }

// An invoice, and the order that it's against. It's late if it named that order after the close.
data Billed { store: Store, basket: Basket, order: OrderId? = none, is_late: Bool = false }

// All that a statement says.
data Sheet {
  shop: ShopId,
  season: SeasonId,
  number: Int,
  cause: Cause,
  accepted: List<Return>,
  refused: List<Refusal>,
  totals: Totals,
  previous_credit: Money,
  change: Money,
  allowance_left: Money,
  unlinked: List<Unlinked>,
  closed: Bool,
}

type Model {
  in_stock: List<Envelope> = [],
  accepted: List<Accepted> = [],
  refused: List<Refused> = [],
  withdrawn: List<Pattern> = [],
  closed: List<Term> = [],
  notices: Map<Term, Notice> = Map(),
  percent: Map<Store, Int> = Map(),
  recorded_steps: List<Int> = [],
  earned: [Int; 2] = [0, 0],
  orders: Map<(Store, Term, Slot), Int> = Map(),
  invoices: Map<Int, Billed> = Map(),
  sent: List<Sheet> = [],
}

fn net(goods: Goods) -> Int { (goods.copies * goods.cents * (100 - goods.off) + 50) / 100 }
fn invoice_id(number: Int) -> InvoiceId { InvoiceId("I-{number}") }
fn report_id(number: Int) -> ReportId { ReportId("R-{number}") }

fn order_id(term: Term, slot: Slot) -> OrderId {
  if slot == :any_season { "P" } else { OrderId("P-{term.name}-{slot.name}") }
}

fn Model.retirement(self, pattern: Pattern) -> Kind? {
  for _, notice in @notices {
    if notice.has((pattern, :outright)) { return :outright }
    if notice.has((pattern, :exchange)) { return :exchange }
  }

  none
}

// Whether a season that was announced after this one retired the design for exchange.
fn Model.is_exchanged_after(self, term: Term, pattern: Pattern) -> Bool {
  for later in @notices.keys().reversed() {
    if later == term { break }
    if @notices[later].has((pattern, :exchange)) { return true }
  }

  false
}

// A withdrawal is the only thing that changes the terms of an envelope that's been accepted.
fn Model.terms_of(self, back: Accepted) -> Kind {
  if @withdrawn.has(back.envelope.pattern) { :misprint } else { back.terms }
}

fn Model.cents_on(self, returned: [Accepted], terms: Kind) -> Int {
  returned.filter(back => @terms_of(back) == terms).sum(back => back.envelope.cents)
}

fn Model.allowance_left(self, store: Store) -> Int {
  @earned[Int(store)]
    - @cents_on(@accepted.filter(back => back.envelope.store == store), :slow_seller)
}

fn Model.accepted_in(self, store: Store, term: Term) -> List<Accepted> {
  @accepted.filter(back => back.envelope.store == store and back.term == term)
}

// The season of the shop's order that has this id.
fn Model.term_of(self, store: Store, id: OrderId) -> Term? {
  for (owner, term, slot) in @orders.keys() {
    if owner == store and order_id(term, slot) == id { return term }
  }

  none
}

fn Model.invoiced(self, store: Store, term: Term, slot: Slot) -> Int {
  id = order_id(term, slot)
  var cents = 0
  for _, billed in @invoices {
    if billed.store != store or billed.order != id or billed.is_late { continue }
    cents += billed.basket.filter(goods => @notices[term].has((goods.pattern, :new))).sum(net)
  }

  cents
}

fn Model.ordered(self, store: Store, term: Term) -> Int {
  Slot.all.sum(slot => {
    latest = @orders.get((store, term, slot)) else return 0
    invoiced = @invoiced(store, term, slot)
    if @closed.has(term) { invoiced } else { max(latest, invoiced) }
  })
}

fn Model.latest(self, store: Store, term: Term) -> Sheet? {
  @sent.filter(sheet => sheet.shop == store.id and sheet.season == term.id).last()
}

fn Model.buy(edit self, store: Store, basket: Basket, number: Int) {
  @invoices[number] = Billed { store, basket }
  @earned[Int(store)] += basket.sum(net) * @percent[store] / 100
  for line, goods in basket {
    bought_on = Place { number, line }
    for nth in 0..goods.copies {
      cents = net(goods) * (nth + 1) / goods.copies - net(goods) * nth / goods.copies
      @in_stock.push(Envelope { store, pattern: goods.pattern, cents, bought_on })
    }
  }
}

fn Model.buy_against(edit self, store: Store, order: OrderId, basket: Basket, number: Int) {
  term = @term_of(store, order) else panic("an invoice with a fault isn't applied")
  before = @ordered(store, term)
  @buy(store, basket, number)
  @invoices[number] = Billed { store, basket, order, is_late: @closed.has(term) }
  if @ordered(store, term) != before and @latest(store, term) is not none {
    @send_statement(store, term, :invoice(invoice_id(number)))
  }
}

// Moves the invoice, and corrects each season whose total changes, starting with its former one. It
// does so even in a closed season, and `faults` decides whether that's allowed.
fn Model.link(edit self, store: Store, number: Int, order: OrderId) {
  billed = @invoices[number]
  if billed.order == order { return }
  former = if billed.order is some(earlier) { @term_of(store, earlier) } else { none }
  before = Term.all.map(term => @ordered(store, term))
  @invoices[number] = Billed { store, basket: billed.basket, order }
  for term in Term.all.sorted_by(term => term != former) {
    if @ordered(store, term) != before[Int(term)] and @latest(store, term) is not none {
      @send_statement(store, term, :invoice(invoice_id(number)))
    }
  }
}

// Accepts or refuses the envelopes of one line of a report.
fn Model.send_back(
  edit self,
  store: Store,
  term: Term,
  pattern: Pattern,
  copies: Int,
  reported_on: Place,
) {
  owned = (@in_stock + @accepted.map(back => back.envelope)).any(
    envelope => envelope.store == store and envelope.pattern == pattern
  )
  stock = @in_stock.filter(envelope => envelope.store == store and envelope.pattern == pattern)
  terms: Kind = @retirement(pattern) else :slow_seller
  uses_allowance = terms == :slow_seller and not @withdrawn.has(pattern)
  is_early = @is_exchanged_after(term, pattern) and not @withdrawn.has(pattern)
  var is_stopped = false
  for nth in 0..copies {
    envelope = stock.get(nth) else {
      reason: Reason = if owned { :none_left } else { :never_bought }
      @refused.push(Refused { store, term, pattern, reported_on, reason })
      continue
    }

    if uses_allowance and envelope.cents > @allowance_left(store) { is_stopped = true }
    if is_early {
      @refused.push(Refused { store, term, pattern, reported_on, reason: :retired_later })
    } else if is_stopped {
      @refused.push(Refused { store, term, pattern, reported_on, reason: :over_allowance })
    } else {
      @in_stock.remove(@in_stock.find(envelope) else panic("it came from the stock"))
      @accepted.push(Accepted { envelope, term, reported_on, terms })
    }
  }
}

// A statement has a row for the envelopes that share a report's line and an invoice's line.
fn Model.accepted_rows(self, returned: [Accepted]) -> List<Return> {
  returned.chunks_by(back => (back.reported_on, back.envelope.bought_on)).map(run => Return {
    season: run[0].term.id,
    report: report_id(run[0].reported_on.number),
    design: run[0].envelope.pattern.id,
    kind: @terms_of(run[0]),
    invoice: invoice_id(run[0].envelope.bought_on.number),
    copies: run.size,
    value: Money.units(run.sum(back => back.envelope.cents)),
  })
}

fn Model.refused_rows(self, store: Store, term: Term) -> List<Refusal> {
  refused = @refused.filter(envelope => envelope.store == store and envelope.term == term)
  refused.chunks_by(envelope => (envelope.reported_on, envelope.reason)).map(run => Refusal {
    report: report_id(run[0].reported_on.number),
    design: run[0].pattern.id,
    copies: run.size,
    reason: run[0].reason,
  })
}

// The shop's invoices with no order whose lines for the season's new designs are worth something.
fn Model.unlinked_rows(self, store: Store, term: Term) -> List<Unlinked> {
  @invoices.keys().sorted_by(number => @recorded_steps.find(number) else 0).filter_map(number => {
    billed = @invoices[number]
    cents = billed.basket.filter(goods => @notices[term].has((goods.pattern, :new))).sum(net)
    if billed.store != store or billed.order is not none or cents == 0 { return none }
    Unlinked { invoice: invoice_id(number), value: Money.units(cents) }
  })
}

// Works a statement out from scratch. Its change is whatever brings the shop's postings so far up
// or down to its credit.
fn Model.send_statement(edit self, store: Store, term: Term, cause: Cause) {
  returned = @accepted_in(store, term)
  value = returned.sum(back => back.envelope.cents)
  needs_order = @cents_on(returned, :exchange)
  held = max(0, needs_order - @ordered(store, term))
  earlier = @sent.filter(sheet => sheet.shop == store.id and sheet.season == term.id)
  posted = earlier.sum(sheet => sheet.change.units)
  @sent.push(Sheet {
    shop: store.id,
    season: term.id,
    number: earlier.size + 1,
    cause,
    accepted: @accepted_rows(returned),
    refused: @refused_rows(store, term),
    totals: Totals {
      accepted: Money.units(value),
      needs_order: Money.units(needs_order),
      ordered: Money.units(@ordered(store, term)),
      held: Money.units(held),
      credit: Money.units(value - held),
    },
    previous_credit: Money.units(posted),
    change: Money.units(value - held - posted),
    allowance_left: Money.units(@allowance_left(store)),
    unlinked: if cause is :close(_) and held > 0 { @unlinked_rows(store, term) } else { [] },
    closed: @closed.has(term),
  })
}

// Shops are corrected in the order that they opened, and seasons in the order of their first
// reports.
fn Model.withdraw(edit self, pattern: Pattern) {
  if @withdrawn.has(pattern) { return }
  @withdrawn.push(pattern)
  for store in @percent.keys() {
    terms = Term.all.sorted_by(term => {
      @sent.find_where(sheet => sheet.shop == store.id and sheet.season == term.id) else 0
    })

    for term in terms {
      if @accepted_in(store, term).any(back => back.envelope.pattern == pattern) {
        @send_statement(store, term, :withdrawal(pattern.id))
      }
    }
  }
}

fn Model.close(edit self, term: Term) {
  @closed.push(term)
  for store in @percent.keys() {
    if @latest(store, term) is not none { @send_statement(store, term, :close(term.id)) }
  }
}

// Everything that's wrong with a step. The ledger may give any one of these as its reason.
fn Model.faults(self, step: Step, number: Int) -> List<Rejection> {
  var faults = List<Rejection>()
  is_repeat = @recorded_steps.has(number)
  if step is :buy(store, _)
      | :report(store, _, _)
      | :order(store, _, _, _)
      | :buy_against(store, _, _, _)
      | :link(store, _, _, _) {
    if not @percent.has(store) { faults.push(:unknown_shop(store.id)) }
  }

  if step is :report(_, term, _) | :order(_, term, _, _) | :close(term) {
    if @closed.has(term) { faults.push(:closed_season(term.id)) }
    if not @notices.has(term) { faults.push(:unknown_season(term.id)) }
  }

  match step {
    :announce(term, notice) => {
      if @notices.has(term) { faults.push(:repeated_season(term.id)) }
      for (pattern, listing) in notice {
        if @retirement(pattern) is not none { faults.push(:already_retired(pattern.id)) }
        if Listing.all.any(other => other != listing and notice.has((pattern, other))) {
          faults.push(:conflicting_terms(pattern.id))
        }
      }

      // This is only the reason if there's no other, and it names the first one in the list.
      misprint = notice.first_where(item => item.1 == :new and @withdrawn.has(item.0))
      if faults.is_empty() and misprint is some(item) { faults.push(:already_withdrawn(item.0.id)) }
    }
    :buy(_, _) => if is_repeat { faults.push(:repeated_invoice(invoice_id(number))) }
    :buy_against(store, term, slot, _) => {
      id = order_id(term, slot)
      if is_repeat { faults.push(:repeated_invoice(invoice_id(number))) }
      if @term_of(store, id) is none { faults.push(:unknown_order(id)) }
    }
    :link(store, invoice, term, slot) => {
      id = order_id(term, slot)
      if @invoices.get(invoice)?.store != store {
        faults.push(:unknown_invoice(invoice_id(invoice)))
      }

      if @term_of(store, id) is none { faults.push(:unknown_order(id)) }
      if not faults.is_empty() { return faults }

      // Only a withdrawal may change a closed season's statement.
      var trial = copy self
      trial.link(store, invoice, id)
      for sheet in trial.sent[@sent.size..] {
        if sheet.closed { faults.push(:closed_season(sheet.season)) }
      }
    }
    :report(_, _, _) => if is_repeat { faults.push(:repeated_report(report_id(number))) }
    :order(store, term, slot, _) => {
      is_elsewhere = Term.all.any(other => other != term and @orders.has((store, other, slot)))
      if slot == :any_season and is_elsewhere {
        faults.push(:order_in_other_season(order_id(term, slot)))
      }
    }
    :set_percent(_, _) | :withdraw(_) | :close(_) => {}
  }

  faults
}

fn Model.apply(edit self, step: Step, number: Int) {
  @recorded_steps.push(number)
  match step {
    :announce(term, notice) => @notices[term] = notice
    :buy(store, basket) => @buy(store, basket, number)
    :buy_against(store, term, slot, basket) =>
      @buy_against(store, order_id(term, slot), basket, number)
    :report(store, term, pile) => {
      for line, (pattern, copies) in pile {
        @send_back(store, term, pattern, copies, Place { number, line })
      }

      @send_statement(store, term, :report(report_id(number)))
    }
    :order(store, term, slot, basket) => {
      before = @ordered(store, term)
      new = basket.filter(goods => @notices[term].has((goods.pattern, :new)))
      @orders[(store, term, slot)] = new.sum(net)
      if @ordered(store, term) != before and @latest(store, term) is not none {
        @send_statement(store, term, :order(order_id(term, slot)))
      }
    }
    :set_percent(store, percent) => @percent[store] = percent
    :withdraw(pattern) => @withdraw(pattern)
    :close(term) => @close(term)
    :link(store, invoice, term, slot) => @link(store, invoice, order_id(term, slot))
  }
}

fn lines_of(basket: Basket) -> List<entries.Line> {
  basket.map(goods => entries.Line {
    design: goods.pattern.id,
    copies: goods.copies,
    price: Money.units(goods.cents),
    discount_percent: Rate.units(goods.off * 10_000),
  })
}

fn listed(notice: Notice, listing: Listing) -> List<Design> {
  notice.filter(item => item.1 == listing).map(item => item.0.id)
}

fn entry_of(step: Step, number: Int) -> Entry {
  match step {
    :announce(term, notice) => :season(entries.Season {
      id: term.id,
      new: listed(notice, :new),
      outright: listed(notice, :outright),
      exchange: listed(notice, :exchange),
    })
    :buy(store, basket) =>
      :invoice(entries.Invoice { id: invoice_id(number), shop: store.id, lines: lines_of(basket) })
    :buy_against(store, term, slot, basket) => :invoice(entries.Invoice {
      id: invoice_id(number),
      shop: store.id,
      order: order_id(term, slot),
      lines: lines_of(basket),
    })
    :report(store, term, pile) => {
      lines = pile.map(((pattern, copies)) => entries.Leftover { design: pattern.id, copies })
      :report(entries.Report { id: report_id(number), shop: store.id, season: term.id, lines })
    }
    :order(store, term, slot, basket) => {
      id = order_id(term, slot)
      :order(entries.Order { id, shop: store.id, season: term.id, lines: lines_of(basket) })
    }
    :set_percent(store, percent) =>
      :shop(entries.Shop { id: store.id, allowance_percent: Rate.units(percent * 10_000) })
    :withdraw(pattern) => :withdrawal(entries.Withdrawal { design: pattern.id })
    :close(term) => :close(entries.Close { season: term.id })
    :link(store, invoice, term, slot) => :link(entries.Link {
      shop: store.id,
      invoice: invoice_id(invoice),
      order: order_id(term, slot),
    })
  }
}

fn sheet_of(issued: Statement) -> Sheet {
  Sheet {
    shop: issued.shop,
    season: issued.season,
    number: issued.number,
    cause: issued.cause,
    accepted: issued.accepted,
    refused: issued.refused,
    totals: issued.totals,
    previous_credit: issued.previous_credit,
    change: issued.change,
    allowance_left: issued.allowance_left,
    unlinked: issued.unlinked,
    closed: issued.closed,
  }
}

fn expect_queries_agree(ledger: Ledger, model: Model, store: Store) {
  is_open = model.percent.has(store)
  expect ledger.allowance_left(store.id)?.units
    == if is_open { model.allowance_left(store) } else { none }
  for pattern in Pattern.all {
    left = model.in_stock.count(envelope => envelope.store == store and envelope.pattern == pattern)
    expect ledger.copies_left(store.id, pattern.id) == if is_open { left } else { none }
  }

  for term in Term.all {
    expect ledger.latest_statement(store.id, term.id).map(sheet_of) == model.latest(store, term)
  }
}

// Whichever statements were sent, what a shop has posted from them is what it's owed now.
fn expect_postings_are_current(sent: [Sheet], model: Model, store: Store, term: Term) {
  returned = model.accepted_in(store, term)
  held = max(0, model.cents_on(returned, :exchange) - model.ordered(store, term))
  received = sent.filter(sheet => sheet.shop == store.id and sheet.season == term.id)
  expect received.sum(sheet => sheet.change.units)
    == returned.sum(back => back.envelope.cents) - held
}

// A replacement is a design that's new in the season that retires the old one, or in a later
// season.
fn expect_exchanges_follow_retirement(issued: Statement, model: Model) {
  var retired = List<Design>()
  for term, notice in model.notices {
    retired.append(listed(notice, :exchange))
    if term.id == issued.season { break }
  }

  expect issued.accepted.all(item => item.kind != :exchange or retired.has(item.design))
}

fn Model.choose_link(self, store: Store, which_invoice: Int, which_order: Int) -> Step? {
  invoices = @invoices.keys().filter(number => @invoices[number].store == store)
  orders = @orders.keys().filter(key => key.0 == store)
  if invoices.is_empty() or orders.is_empty() { return none }
  (_, term, slot) = orders[which_order % orders.size]
  :link(store, try u8.of(invoices[which_invoice % invoices.size]), term, slot)
}

// Makes each move in a new ledger and in a new model, and compares the two after every one.
fn expect_agreement(moves: [Move]) {
  var ledger = Ledger(), model = Model {}, sent = List<Sheet>(), steps = List<Step>()
  for move in moves {
    if move is :fresh(step) { steps.push(step) }
    if move is :relink(store, invoice, order) {
      steps.push(model.choose_link(store, invoice, order) else continue)
    }

    if steps.is_empty() { continue }
    number = if move is :resend(which) { Int(which) % steps.size } else { steps.size - 1 }
    before = sent.size
    faults = model.faults(steps[number], number)
    var rejection: Rejection? = none
    issued = ledger.record(entry_of(steps[number], number)) catch e {
      rejection = e
      []
    }

    expect if rejection is some(reason) { faults.has(reason) } else { faults.is_empty() }
    if faults.is_empty() { model.apply(steps[number], number) }
    for sheet in issued { expect_exchanges_follow_retirement(sheet, model) }
    sent.append(issued.map(sheet_of))
    expect sent[before..] == model.sent[before..]
    for store in Store.all {
      expect_queries_agree(ledger, model, store)
      for term in Term.all { expect_postings_are_current(sent, model, store, term) }
    }
  }
}

test "the ledger agrees with a model of single envelopes" (moves: List<Move>) {
  var opening: List<Step> = [
    :announce(:spring, [(:dress, :new), (:vest, :outright), (:coat, :exchange)]),
    :announce(:fall, [(:skirt, :new)]),
    :set_percent(:thimble, 15),
    :set_percent(:bobbin, 15),
  ]

  // One shop starts with stock, so that most runs have returns to settle.
  for pattern in Pattern.all {
    opening.push(:buy(:thimble, [Goods { pattern, copies: 7, cents: 199, off: 45 }]))
  }

  expect_agreement(opening.map(step => Move.fresh(step)) + moves)
}

fn pick<T: Copy>(edit rng: random.Rng, choices: [T]) -> T { choices[rng.below(choices.size)] }

fn random_basket(edit rng: random.Rng) -> Basket {
  List.filled_by(rng.between(0, 3), _ => Goods {
    pattern: pick(edit rng, Pattern.all),
    copies: rng.between(1, 7),
    cents: if rng.chance(0.15) { 0 } else { rng.between(1, 500) },
    off: pick(edit rng, [0, 0, 33, 45, 50, 100]),
  })
}

fn random_move(edit rng: random.Rng) -> Move {
  store = pick(edit rng, Store.all)
  term = pick(edit rng, Term.all)
  basket = random_basket(edit rng)
  :fresh(match rng.below(50) {
    0..=5 => :announce(term, basket.map(goods => (goods.pattern, pick(edit rng, Listing.all))))
    6..=9 => :set_percent(store, pick(edit rng, [0, 5, 15, 40, 100]))
    10..=16 => :buy(store, basket)
    17..=25 => :report(store, term, basket.map(goods => (goods.pattern, goods.copies)))
    26..=35 => :order(store, term, pick(edit rng, Slot.all), basket)
    36 => :withdraw(pick(edit rng, Pattern.all))
    37..=46 => :buy_against(store, term, pick(edit rng, Slot.all), basket)
    else => return :resend(u8(rng.below(256)))
  })
}

// Generated lists are short, and seldom retire a design after it was ordered or returned. These
// runs are long, and start with no shops or seasons, so that those can come at any point.
test "the ledger agrees with the model over a long journal" (seed: u64) {
  var rng = random.new(seed)
  expect_agreement(List.filled_by(100, _ => random_move(edit rng)))
}

// The closes come in any order, and late enough for most seasons to have something to settle.
test "the ledger agrees with the model over a long journal with closes" (seed: u64) {
  var rng = random.new(seed)
  var moves = List.filled_by(120, _ => random_move(edit rng))
  for term in Term.all { moves.insert(rng.between(50, 110), :fresh(:close(term))) }
  expect_agreement(moves)
}

// Two designs are new in more than one season, so that links often move value between seasons.
test "the ledger agrees with the model over a long journal with links and closes" (seed: u64) {
  var rng = random.new(seed)
  var moves: List<Move> = [
    :fresh(:announce(:spring, [(:dress, :new), (:vest, :new), (:coat, :exchange)])),
    :fresh(:announce(:fall, [(:dress, :new), (:skirt, :new)])),
    :fresh(:announce(:winter, [(:skirt, :new)])),
  ]

  for _ in 0..120 {
    store = pick(edit rng, Store.all)
    moves.push(match rng.below(10) {
      0..=2 => :relink(store, u8(rng.below(256)), u8(rng.below(256)))
      3 => :fresh(
        :link(store, u8(rng.below(60)), pick(edit rng, Term.all), pick(edit rng, Slot.all))
      )
      else => random_move(edit rng)
    })
  }

  for term in Term.all { moves.insert(rng.between(50, 120), :fresh(:close(term))) }
  expect_agreement(moves)
}
