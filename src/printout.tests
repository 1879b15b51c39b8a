import ./entries { Line, ShopId }
import ./history { History, Request }
import ./statement { Refusal }

// A statement whose order has shrunk from 1,500.00 to 200.00.
fn corrected(shop: ShopId) -> Statement {
  var past = History()
  past.add_invoice("I-1", [Line { design: "coat", copies: 300, price: 4.00 }], 10)
  _ = past.accept(Request {
    season: "Spring",
    report: "R-1",
    design: "coat",
    kind: :exchange,
    copies: 300,
  })

  refusal = Refusal { report: "R-1", design: "cape", copies: 2, reason: :never_bought }
  first = Statement.issue(shop, "Spring", :report("R-1"), none, past, 1500.00, [refusal])
  Statement.issue(shop, "Spring", :order("P-1"), first, past, 200.00, [])
}

test "a corrected statement shows what's charged back, and why" {
  expect text(corrected("Thimble")) == """
    Thimble, Spring: statement 2, which corrects statement 1
    Issued for order P-1

    Accepted  Copies  Report  Invoice  Terms        Value
    coat         300  R-1     I-1      exchange  1,200.00

    Refused  Copies  Report  Reason
    cape          2  R-1     never bought

    Value of accepted copies  1,200.00
      Needs a matching order  1,200.00
      New designs on order      200.00
    Held back                 1,000.00
    Credit for the season       200.00
    Credited before           1,200.00
    Charged back now          1,000.00
    Allowance left              120.00

    """
}

test "a name can't add a line" {
  expect text(corrected("Thimble\nCredited now 9.00")).lines().size
    == text(corrected("Thimble")).lines().size
}
