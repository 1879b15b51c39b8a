import ./entries { Line, ShopId }
import ./history { History, Request }
import ./statement { Refusal }

// A statement whose order has shrunk from 1,500.00 to 200.00.
fn corrected(shop: ShopId) -> Statement {
  var past = History()
  past.add_invoice("I-1", [Line { design: "coat", copies: 300, price: 4.00 }], 10)
  _ = past.accept(Request {
    season: "Spring",
    report: "R-1",
    design: "coat",
    kind: :exchange,
    copies: 300,
  })

  refusal = Refusal { report: "R-1", design: "cape", copies: 2, reason: :never_bought }
  first = Statement.issue(shop, "Spring", :report("R-1"), none, past, 1500.00, [refusal])
  Statement.issue(shop, "Spring", :order("P-1"), first, past, 200.00, [])
}

test "a corrected statement shows what's charged back, and why" {
  expect text(corrected("Thimble")) == """
    Thimble, Spring: statement 2, which corrects statement 1
    Issued for order P-1

    Accepted  Copies  Report  Invoice  Terms        Value
    coat         300  R-1     I-1      exchange  1,200.00

    Refused  Copies  Report  Reason
    cape          2  R-1     never bought

    Value of accepted copies  1,200.00
      Needs a matching order  1,200.00
      New designs on order      200.00
    Held back                 1,000.00
    Credit for the season       200.00
    Credited before           1,200.00
    Charged back now          1,000.00
    Allowance left              120.00

    """
}

test "a name can't add a line" {
  expect text(corrected("Thimble\nCredited now 9.00")).lines().size
    == text(corrected("Thimble")).lines().size
}

// A slow seller's statement, and its correction when the design is withdrawn. One name is used for
// the season, the design and each document.
fn withdrawn(name: Str) -> List<Statement> {
  var past = History()
  season = entries.SeasonId(name)
  report = entries.ReportId(name)
  design = entries.Design(name)
  past.add_invoice(entries.InvoiceId(name), [Line { design, copies: 10, price: 4.00 }], 10)
  _ = past.accept(Request { season, report, design, kind: :slow_seller, copies: 1 })
  refusal = Refusal { report, design, copies: 1200, reason: :none_left }
  first = Statement.issue("Thimble", season, :report(report), none, past, 0, [refusal])
  past.mark_misprinted(design)
  [first, Statement.issue("Thimble", season, :withdrawal(design), first, past, 0, [])]
}

test "a first statement corrects nothing, and only mentions orders if its credit needs one" {
  expect text(withdrawn("A")[0]) == """
    Thimble, A: statement 1
    Issued for report A

    Accepted  Copies  Report  Invoice  Terms        Value
    A              1  A       A        slow seller   4.00

    Refused  Copies  Report  Reason
    A         1,200  A       more than were bought and not yet returned

    Value of accepted copies  4.00
    Credit for the season     4.00
    Allowance left            0.00

    """
}

test "a withdrawal's correction names the design, and isn't shown as a charge" {
  printed = text(withdrawn("A")[1])
  expect printed.lines()[1] == "Issued for the withdrawal of design A"
  expect printed.ends_with("""
    Credited before           4.00
    Credited now              0.00
    Allowance left            4.00

    """)
}

test "no name in a heading or a table can add a line" {
  at = each(0, 1)
  expect text(withdrawn("A\nCredited now 9.00")[at]).lines().size
    == text(withdrawn("A")[at]).lines().size
}
