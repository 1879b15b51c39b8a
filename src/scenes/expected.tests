// Spells out the JSON of a statement that a test expects. The test gives every amount, and nothing
// here works one out or calls the program's code.
import ../money { Money }
import ./json_text { field, list_field, object, text_field }

// What stays the same when a statement is corrected for an order, an invoice, a link or a close.
pub data Rows {
  shop: Text = "Thimble",
  season: Text = "Fall",
  accepted: List<Accepted>,
  refused: List<Text> = [],
  value: Money,
  needs_order: Money,
}

pub data Accepted {
  report: Text,
  copies: Int,
  design: Text,
  kind: Text,
  invoice: Text,
  value: Money,
}

pub fn accepted(
  report: Str,
  copies: Int,
  design: Str,
  kind: Str,
  invoice: Str,
  value: Money,
) -> Accepted {
  Accepted { report, copies, design, kind, invoice, value }
}

pub fn refused(report: Str, copies: Int, design: Str, reason: Str) -> Text {
  object([
    text_field("report", report),
    text_field("design", design),
    field("copies", "{copies}"),
    text_field("reason", reason),
  ])
}

// The commonest rows: some coats from invoice I-1 were accepted for exchange, and that's all.
pub fn exchanged_coats(
  copies: Int,
  value: Money,
  report: Str = "R-1",
  season: Str = "Fall",
) -> Rows {
  coats = accepted(report, copies, "coat", "exchange", "I-1", value)
  Rows { season, accepted: [coats], value, needs_order: value }
}

// A statement's fields so far. Add the rest in the order that they're printed, as in
// `rows.statement(…).totals(…).posts(…).unlinked(…).closed()`.
pub type Expected { rows: Rows, fields: List<Text> }

pub fn Rows.statement(self, number: Int, cause: Str, id: Str) -> Expected {
  fields: List<Text> = [
    text_field("shop", @shop),
    text_field("season", @season),
    field("number", "{number}"),
    field("cause", object([text_field(cause, id)])),
    list_field("accepted", @accepted.map(row => row.json(@season))),
    list_field("refused", @refused),
  ]

  Expected { rows: self, fields }
}

pub fn Expected.totals(self, ordered: Money, held: Money, credit: Money) -> Expected {
  totals = object([
    money_field("accepted", @rows.value),
    money_field("needs_order", @rows.needs_order),
    money_field("ordered", ordered),
    money_field("held", held),
    money_field("credit", credit),
  ])

  @followed_by([field("totals", totals)])
}

pub fn Expected.posts(
  self,
  previous_credit: Money,
  change: Money,
  allowance_left: Money,
) -> Expected {
  @followed_by([
    money_field("previous_credit", previous_credit),
    money_field("change", change),
    money_field("allowance_left", allowance_left),
  ])
}

pub fn Expected.unlinked(self, invoices: [(Str, Money)]) -> Expected {
  items =
    invoices.map(((id, value)) => object([text_field("invoice", id), money_field("value", value)]))
  @followed_by([list_field("unlinked", items)])
}

pub fn Expected.closed(self) -> Expected { @followed_by([field("closed", "true")]) }
pub fn Expected.json(self) -> Text { object(@fields) }

fn Expected.followed_by(self, fields: [Text]) -> Expected {
  Expected { ..self, fields: @fields + fields }
}

fn Accepted.json(self, season: Str) -> Text {
  object([
    text_field("season", season),
    text_field("report", @report),
    text_field("design", @design),
    text_field("kind", @kind),
    text_field("invoice", @invoice),
    field("copies", "{@copies}"),
    money_field("value", @value),
  ])
}

fn money_field(name: Str, amount: Money) -> Text { field(name, "{amount}") }
