// Lays a statement out for people to read.
import printf
import unicode
import ./money { Money }
import ./statement { Cause, Statement }

pub fn text(issued: Statement) -> Text {
  var sections: List<Text> = [heading(issued)]
  if not issued.accepted.is_empty() { sections.push(accepted_table(issued)) }
  if not issued.refused.is_empty() { sections.push(refused_table(issued)) }
  if not issued.unlinked.is_empty() { sections.push(unlinked_table(issued)) }
  sections.push(totals_table(issued))
  sections.join("\n")
}

fn heading(issued: Statement) -> Text {
  var title = "{issued.shop}, {issued.season}: statement {issued.number}"
  if issued.number > 1 { title.add(", which corrects statement {issued.number - 1}") }

  // A name mustn't be able to forge a line of the statement. The tables escape their own cells.
  var lines: List<Text> = [title, "Issued for {cause_text(issued.cause)}"]
  if issued.closed { lines.push("This season is closed.") }
  lines.map(line => printf.replace_control_chars(line) + "\n").join("")
}

fn cause_text(cause: Cause) -> Text {
  match cause {
    :report(report) => "report {report}"
    :order(order) => "order {order}"
    :invoice(invoice) => "invoice {invoice}"
    :withdrawal(design) => "the withdrawal of design {design}"
    :close(_) => "the close of the season"
  }
}

fn accepted_table(issued: Statement) -> Text {
  var rows: List<List<Text>> = [["Accepted", "Copies", "Report", "Invoice", "Terms", "Value"]]
  for item in issued.accepted {
    rows.push([
      "{item.design}",
      item.copies.with_commas(),
      "{item.report}",
      "{item.invoice}",
      item.kind.label,
      amount(item.value),
    ])
  }

  unicode.format_table(rows, [:left, :right, :left, :left, :left, :right])
}

fn refused_table(issued: Statement) -> Text {
  var rows: List<List<Text>> = [["Refused", "Copies", "Report", "Reason"]]
  for item in issued.refused {
    rows.push(["{item.design}", item.copies.with_commas(), "{item.report}", item.reason.label])
  }

  unicode.format_table(rows, [:left, :right])
}

fn unlinked_table(issued: Statement) -> Text {
  var rows: List<List<Text>> = [["Invoice with no order", "New designs"]]
  for item in issued.unlinked { rows.push(["{item.invoice}", amount(item.value)]) }
  unicode.format_table(rows, [:left, :right])
}

fn totals_table(issued: Statement) -> Text {
  totals = issued.totals
  var rows: List<List<Text>> = [["Value of accepted copies", amount(totals.accepted)]]
  if totals.needs_order > 0 {
    rows.push(["  Needs a matching order", amount(totals.needs_order)])
    matched = if issued.closed { "  New designs invoiced" } else { "  New designs on order" }
    rows.push([matched, amount(totals.ordered)])
    rows.push([if issued.closed { "Lapsed" } else { "Held back" }, amount(totals.held)])
  }

  rows.push(["Credit for the season", amount(totals.credit)])
  if issued.number > 1 {
    direction = if issued.change < 0 { "Charged back now" } else { "Credited now" }
    rows.push(["Credited before", amount(issued.previous_credit)])
    rows.push([direction, amount(issued.change.abs())])
  }

  rows.push(["Allowance left", amount(issued.allowance_left)])
  unicode.format_table(rows, [:left, :right])
}

fn amount(value: Money) -> Text { value.text().with_commas() }
