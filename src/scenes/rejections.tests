// How the command explains an entry that's malformed, or that the ledger rejects.
import server/scenarios
import ./command { expect_rejected }
import ./journal { season, spring_demo, spring_demo_with }

with scenarios

// Each of these is one change to the demo.
table Mistake | right: Str         | wrong: Str      | message: Str {
  no_copies   | `"copies":13`      | `"copies":0`    | `line 7: "lines[0].copies": must be at least 1`
  negative    | "12.00"            | "-12.00"        | `line 2: "lines[0].price": can't be negative`
  over_100    | ":50"              | ":101"          | `line 2: "lines[0].discount_percent": must be from 0 to 100`
  repeated    | "I-2"              | "I-1"           | "line 3: the shop already has an invoice I-1"
  misspelled  | "discount_percent" | "discount"      | `line 2: "lines[0]": the name at column 99 isn't allowed here. Did you mean discount_percent?`
  no_shop     | `"id":"Thimble"`   | `"id":"Bobbin"` | "line 2: shop Thimble has no account"
}

test "a bad entry is reported with its line" {
  mistake = each(Mistake.all)
  expect_rejected(spring_demo_with(mistake.right, mistake.wrong), mistake.message)
}

test "an amount that's too large is explained" {
  entries = spring_demo_with("12.00", "92233720368547758.07")
  expect_rejected(entries, "line 2: the amounts or the numbers of copies are too large to add up")
}

test "a fraction of a cent isn't passed over" {
  entries = spring_demo_with("12.00", "12.005")
  expect_rejected(entries, `line 2: "lines[0].price": must have at most 2 digits after the point`)
}

// Each of these is added to the end of the demo, after a second season.
table Addition | entry: Str                                   | message: Str {
  season       | `{"type":"season","id":"Fall"}`              | "season Fall has already been announced"
  retired      | `{"type":"season","id":"W","new":["coat"]}`  | "design coat was retired in an earlier season"
  misprint     | `{"type":"season","id":"W","new":["apron"]}` | "design apron was withdrawn for a printing error"
  both         | `{"type":"season","id":"W","new":["apron","coat"]}` | "design coat was retired in an earlier season"
  two_lists    | `{"type":"season","id":"W","new":["A"],"outright":["A"]}` | "design A is in more than one of the season's lists"
  no_season    | `{"type":"report","id":"R-2","shop":"Thimble","season":"W","lines":[]}` | "season W hasn't been announced"
  report       | `{"type":"report","id":"R-1","shop":"Thimble","season":"Fall","lines":[]}` | "the shop has already sent report R-1"
  moved        | `{"type":"order","id":"P-1","shop":"Thimble","season":"Fall","lines":[]}` | "order P-1 belongs to another season"
}

test "a rejected entry is explained, and blank lines count toward its line number" {
  added = each(Addition.all)
  expect_rejected(spring_demo + [season("Fall"), "", added.entry], "line 11: {added.message}")
}
