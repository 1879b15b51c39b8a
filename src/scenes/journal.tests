// Writes a journal's lines as JSON. The shop is Thimble and the season is Fall, unless a test says
// otherwise.
import ../money { Money, Rate }
import ./json_text { field, list_field, object, quoted, text_field }

pub fn shop(id: Str = "Thimble", allowance_percent: Int = 10) -> Text {
  entry("shop", [text_field("id", id), field("allowance_percent", "{allowance_percent}")])
}

pub fn season(id: Str, new: [Str] = [], outright: [Str] = [], exchange: [Str] = []) -> Text {
  var fields: List<Text> = [text_field("id", id)]
  for (name, designs) in [("new", new), ("outright", outright), ("exchange", exchange)] {
    if not designs.is_empty() { fields.push(list_field(name, designs.map(quoted))) }
  }

  entry("season", fields)
}

pub fn invoice(id: Str, lines: [Text], against: Str? = none, shop_id: Str = "Thimble") -> Text {
  var fields: List<Text> = [text_field("id", id), text_field("shop", shop_id)]
  if against is some(order_id) { fields.push(text_field("order", order_id)) }
  entry("invoice", fields + [list_field("lines", lines)])
}

pub fn order(id: Str, lines: [Text], under: Str = "Fall", shop_id: Str = "Thimble") -> Text {
  document("order", id, shop_id, under, lines)
}

pub fn report(id: Str, lines: [Text], under: Str = "Fall", shop_id: Str = "Thimble") -> Text {
  document("report", id, shop_id, under, lines)
}

pub fn link(invoice_id: Str, order_id: Str) -> Text {
  ids: List<Text> = [text_field("invoice", invoice_id), text_field("order", order_id)]
  entry("link", [text_field("shop", "Thimble")] + ids)
}

pub fn withdrawal(design: Str) -> Text { entry("withdrawal", [text_field("design", design)]) }
pub fn close(id: Str) -> Text { entry("close", [text_field("season", id)]) }

// A line of an invoice or an order.
pub fn line(copies: Int, design: Str, price: Money, percent_off: Rate = 0) -> Text {
  var fields: List<Text> = [
    text_field("design", design),
    field("copies", "{copies}"),
    field("price", price.text().without_trailing_zeros()),
  ]

  if percent_off > 0 {
    fields.push(field("discount_percent", percent_off.text().without_trailing_zeros()))
  }

  object(fields)
}

// A line of a report.
pub fn unsold(copies: Int, design: Str) -> Text {
  object([text_field("design", design), field("copies", "{copies}")])
}

// Thimble has bought ten coats, and the fall has retired them for exchange.
pub const coats_retired: List<Text> = [
  shop(),
  invoice("I-1", [line(10, "coat", 6.00)]),
  season("Fall", new: ["dress", "cape"], exchange: ["coat"]),
]

// Thimble has returned 100 coats for 600.00, and has ordered as much in dresses on P-1. In the
// sixth and last line, 480.00 of them come on I-2, which names no order.
const fall_file: Str = embed "../../demo/fall.jsonl"
pub const fall_demo: List<Text> = fall_file.lines().map(text => Text(text))

// Eight lines in which Thimble returns coats, aprons and skirts, and then halves its order.
pub const spring_file: Str = embed "../../demo/spring.jsonl"
pub const spring_demo: List<Text> = spring_file.lines().map(text => Text(text))

pub fn spring_demo_with(right: Str, wrong: Str) -> List<Text> {
  spring_demo.map(text => text.replace(right, wrong))
}

fn document(kind: Str, id: Str, shop_id: Str, season_id: Str, lines: [Text]) -> Text {
  entry(kind, [
    text_field("id", id),
    text_field("shop", shop_id),
    text_field("season", season_id),
    list_field("lines", lines),
  ])
}

fn entry(kind: Str, fields: [Text]) -> Text { object([text_field("type", kind)] + fields) }
