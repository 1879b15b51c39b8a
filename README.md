# Discontinued Pattern Credits

A library, with a small command, that settles a publisher's buyback of sewing patterns. It checks a
shop's leftover envelopes against its invoices, earlier returns and allowance, values the accepted
copies, and holds back credit that needs a matching order. If that order shrinks, it issues a
corrected statement, and closing the season settles it on what was really invoiced.
[NOTES.md](NOTES.md) has the choices that were made where the spec is silent.

| A returned design is | Its terms | Uses the allowance | Needs a matching order |
|-|-|-|-|
| withdrawn for a printing error | `misprint` | no | no |
| retired outright | `outright` | no | no |
| retired for exchange | `exchange` | no | yes |
| anything else | `slow_seller` | yes | no |

A design that's retired for exchange has to be reported under the season that retired it, or a later
one. Under an earlier season its copies are refused, and the shop can report them again.

## The command

    stet build
    tmp/main demo/spring.jsonl
    tmp/main --json < demo/spring.jsonl

It reads a *journal*, which has one JSON entry on each line in the order that things happened, and
prints every statement that they give rise to. It saves nothing, so add to the journal and run it
again. This is the demo:

```json
{"type":"shop","id":"Thimble","allowance_percent":10}
{"type":"invoice","id":"I-1","shop":"Thimble","lines":[{"design":"coat","copies":10,"price":12.00,"discount_percent":50},{"design":"coat","copies":2,"price":0}]}
{"type":"invoice","id":"I-2","shop":"Thimble","lines":[{"design":"skirt","copies":10,"price":4.00},{"design":"apron","copies":5,"price":3.00}]}
{"type":"season","id":"Spring 2027","new":["dress"],"exchange":["coat"]}
{"type":"withdrawal","design":"apron"}
{"type":"order","id":"P-1","shop":"Thimble","season":"Spring 2027","lines":[{"design":"dress","copies":10,"price":7.00}]}
{"type":"report","id":"R-1","shop":"Thimble","season":"Spring 2027","lines":[{"design":"coat","copies":13},{"design":"apron","copies":5},{"design":"skirt","copies":4}]}
{"type":"order","id":"P-1","shop":"Thimble","season":"Spring 2027","lines":[{"design":"dress","copies":5,"price":7.00}]}
```

Its last entry halves the order, and so the second of its two statements is a correction:

```text
Thimble, Spring 2027: statement 2, which corrects statement 1
Issued for order P-1

Accepted  Copies  Report  Invoice  Terms        Value
coat          10  R-1     I-1      exchange     60.00
coat           2  R-1     I-1      exchange      0.00
apron          5  R-1     I-2      misprint     15.00
skirt          2  R-1     I-2      slow seller   8.00

Refused  Copies  Report  Reason
coat          1  R-1     more than were bought and not yet returned
skirt         2  R-1     over the allowance for slow sellers

Value of accepted copies  83.00
  Needs a matching order  60.00
  New designs on order    35.00
Held back                 25.00
Credit for the season     58.00
Credited before           83.00
Charged back now          25.00
Allowance left             3.50
```

| `type` | Fields | What it does |
|-|-|-|
| `shop` | `id`, `allowance_percent` | Opens an account, or changes the percentage for later invoices. |
| `season` | `id`, and any of the lists `new`, `outright` and `exchange` | Names new designs and retires old ones. A design can be in only one list, and in none once it's retired. A withdrawn one can be retired, and stays a misprint, but can't be `new`. |
| `invoice` | `id`, `shop`, `lines`, and perhaps `order` | Adds copies, and earns allowance. It can name one of the shop's orders, even a canceled one. |
| `report` | `id`, `shop`, `season`, `lines` | Returns leftovers, and issues a statement. |
| `order` | `id`, `shop`, `season`, `lines` | Places an order, or replaces the one with that id in the same season. Empty `lines` cancel it. |
| `link` | `shop`, `invoice`, `order` | Puts an earlier invoice against one of the shop's orders, in place of any that it had. |
| `withdrawal` | `design` | Declares a printing error. |
| `close` | `season` | Closes an announced season for all shops, for good. |

Each line has a `design` and `copies`. On an invoice or an order it also has the `price` of one
copy, and may have a `discount_percent`. Prices have up to two decimal places, and percentages four.
A season, an invoice or a report whose id has been used is rejected.

A name or an id can't be empty, or begin or end with a space of any kind. Nor can it hold an
invisible formatting character (Unicode's category Cf) anywhere, such as a direction mark, a soft
hyphen or a zero-width space or joiner. All else is compared exactly. So `i-1` and `I-1` are two
ids, as are any others that only look alike, and an invoice that's entered under both counts twice.

A statement covers all of one shop's returns in one season, and replaces the one before it. So post
only its `change`, and only once for each shop, season and `number`. **That rule holds only while
lines are added at the end of the journal.** After any other edit, see
[Editing the journal](#editing-the-journal).

After a season's first report, there's a new statement for each further report, each order, invoice or
link that changes `ordered`, the close, and the first withdrawal of each design that was accepted.

**Each report adds to the earlier ones, and no entry undoes a report or moves it to another season.**
So a recount of the same envelopes under a new id is credited again, up to the copies that the shop
bought. Copies that are accepted under the wrong season stay there, and their exchange credit can lapse
there. The journal can't show either slip. The cure is to correct or remove the report's line, and
then post as [Editing the journal](#editing-the-journal) says.

The exit code is 1 for a bad entry, 2 for bad arguments or unreadable input, and 3 for lost output.
A bad entry is named by its line, and then no statements are printed. For that, the command reads the
journal once and settles it twice: first to check it, and then to print. It holds the entries and the
books in memory, but not the output, and writes no file. Ten seasons of 200 designs for 500 shops,
with 26 corrections each, print 3.3 GB of JSON in about 7 seconds and 900 MB.

## Invoices against orders, and the close

```json
{"type":"invoice","id":"I-3","shop":"Thimble","order":"P-1","lines":[{"design":"dress","copies":2,"price":7.00}]}
{"type":"close","season":"Spring 2027"}
```

What's *invoiced against* an order is the net value of the lines for its season's new designs, on all
the invoices that are against it, whether or not the order listed them, and even if they're later
returned. While the season is open, each order counts for the greater of that and its latest version.
`ordered` is the sum over the season's orders.

**An invoice with no order doesn't count until it's linked to one,** even if it's for the very designs
that were ordered. Nor does one that's recorded after the close. So before you close a season, check
that each of its replacement invoices is in the journal and has the right order, and
[try the close](#trying-a-close). A close can't be undone, and a link can't correct it.

At the close, each order counts only for what was invoiced against it. Exchange credit beyond that
lapses, and its copies stay returned. Added to the demo, the two entries above leave 14.00 of the
coats' 60.00, and 46.00 lapses. Seasons can be closed in any order.

Each shop that has a statement in the season gets another, even if its credit is the same, in the
order that the shops opened. From then on the season's statements say "This season is closed.", and
show "New designs invoiced" and "Lapsed". In JSON they end with `"closed":true`, and `held` is what
lapsed. After the close:

- A report, an order or another close for the season is rejected.
- A link is rejected if it would change `ordered` on the shop's statement for the season, whether the
  invoice is joining or leaving. One that counted for nothing there can still be linked elsewhere.
- A late invoice that names one of its orders adds copies and allowance, and issues no statement.
- A withdrawal still reaches its returns, and credits even the lapsed ones as misprints.
- The designs that it retired can be reported under a later season that's open.

## Linking an invoice afterward

```json
{"type":"link","shop":"Thimble","invoice":"I-2","order":"P-1"}
```

From then on the invoice is against that order, and no longer against any that it had. It counts by
the new designs of that order's season, at its own net prices. The order may be canceled, or newer
than the invoice. An invoice can be linked again, and a link to the order that it has does nothing.

Each season whose `ordered` changes gets a statement, if the shop has reported in it, starting with
the season that the invoice leaves. A move within a season issues one at most. Their cause is the
invoice, as in "Issued for invoice I-2".

## Trying a close

When a close lapses some of a shop's credit, its statement lists each of that shop's invoices that has
no order, and whose lines for the season's new designs are worth more than zero. They're in the order
that they were recorded, even if that was before the season was announced, and each has the value that
a link would count. No other statement has the list, not even a later correction.

By then it's too late to link them, so try the close first without adding it to the journal. Here a
shop has returned 600.00 of coats, and its replacements came on I-2, which named no order:

```sh
cp demo/fall.jsonl tmp/books.jsonl
close='{"type":"close","season":"Fall"}'
echo "$close" | cat tmp/books.jsonl - | tmp/main
```

**Don't send or post anything from a trial.** Its last statement lapses all 600.00, and has this just
before the totals:

```text
Invoice with no order  New designs
I-2                         480.00
```

In JSON that's `"unlinked":[{"invoice":"I-2","value":480.00}]`, just before `"closed"`. An empty list
gives no table and no field.

Link each listed invoice that was a replacement to one of the season's orders. If the shop has none,
first add one with empty `lines`. An invoice that's against the wrong order isn't listed, so look for
those yourself. Try the close again until it's right, and only then add it and send the statements:

```sh
echo '{"type":"link","shop":"Thimble","invoice":"I-2","order":"P-1"}' >> tmp/books.jsonl
echo "$close" | cat tmp/books.jsonl - | tmp/main
echo "$close" >> tmp/books.jsonl
tmp/main tmp/books.jsonl
```

Now the shop keeps 480.00, and only 120.00 lapses.

## Editing the journal

The command can't know what you've posted. If you insert, change, move or remove a line, it numbers
the statements afresh, so a number that you've posted may now have another amount, or be gone.

After such an edit, don't post any statement's `change`. Instead, **for each shop and season, post the
latest statement's credit, or zero if there's none, less all that you've posted for it.** Do that for
every shop and season that has a statement or a posting, since one edit can reach several.

Say that you had closed Fall above without the link, and posted 600.00 and then -600.00. With the link
put before the close, statement 2 has a credit of 480.00. Your postings come to 0.00, so post 480.00.

From then on, count just the edited journal's statements as posted. Post the `change` of each one that
a later line adds, even if its number was used before the edit.

## The library

Add it to a project of your own, where `DIR` is this folder. It needs no grants.

    stet new billing tool empty
    cd billing
    stet add DIR acme/credits

Put this in src/main.stet:

```stet
import acme/credits { Entry, Invoice, Ledger, Leftover, Line, Report, Season, Shop }

fn main() {
  coats = Line { design: "coat", copies: 10, price: 12.00, discount_percent: 50 }
  unsold = Leftover { design: "coat", copies: 4 }
  journal: List<Entry> = [
    :shop(Shop { id: "Thimble", allowance_percent: 10 }),
    :invoice(Invoice { id: "I-1", shop: "Thimble", lines: [coats] }),
    :season(Season { id: "Fall", outright: ["coat"] }),
    :report(Report { id: "R-1", shop: "Thimble", season: "Fall", lines: [unsold] }),
  ]

  var books = Ledger()
  for entry in journal {
    for issued in books.record(entry) {
      Console.print(credits.text(issued))
      Console.print("Post {issued.change} to {issued.shop}.")
    }
  }

  _ = books.record(journal[1]) catch :repeated_invoice(id) {
    Console.print("Invoice {id} is already in the books.")
  }
}
```

Then `stet run` prints:

```text
Thimble, Fall: statement 1
Issued for report R-1

Accepted  Copies  Report  Invoice  Terms     Value
coat           4  R-1     I-1      outright  24.00

Value of accepted copies  24.00
Credit for the season     24.00
Allowance left             6.00

Post 24.00 to Thimble.
Invoice I-1 is already in the books.
```

[credits.stet](credits.stet) lists all that you can import.

- `Ledger()` makes empty books, and only `record(entry)` can change them. It returns the statements
  that the entry gives rise to, or fails with a `Rejection`, which has
  [a case for each reason](src/rejection.stet).
- An `Entry` has a case for each `type` in the table above, with the same fields.
- A `Statement` has [the fields](src/statement.stet) that `--json` prints, and
  `credits.text(statement)` lays it out. Its `closed` is false while the season is open, and its
  `unlinked` is a list of `Unlinked`, which is empty wherever `--json` leaves it out.
- To try a close, record it in a copy of the books, as in `var trial = copy books`.
- The books answer `latest_statement(shop, season)`, `allowance_left(shop)` and
  `copies_left(shop, design)`. Each is none if there's no such shop or statement.

Inside this project, write `import credits`. `stet run demo/library.stet` runs a program that does,
and follows a shop's credit as its order shrinks.

## What's proved

These hold for any entries given to `Ledger.record`, in any order. The claims start there, in
[src/ledger.stet](src/ledger.stet).

Entries:

- An entry is rejected if, and only if, it:
  - names an unknown shop, season, order or invoice
  - repeats the id of a season, an invoice or a report
  - is a report, an order or a close for a closed season
  - is a link that would change `ordered` on a closed season's statement
  - moves an order to another season
  - is a season that lists a design that's already retired, lists a withdrawn design as new, or has
    a design in two of its lists
  - has amounts or numbers of copies that are too large to add up
- A rejected entry changes nothing. An invoice, a report or an order that isn't rejected is recorded
  once, for the shop that it names and no other.
- No sum of money or copies overflows, and no index or amount is out of range, in the code in src/.

Returns:

- Over all seasons, a shop is never credited for more copies of a design than its invoices list, or
  with more money than it paid for them.
- Every reported copy is either refused, or accepted on its design's terms at that time.
- A misprint or a retired design is only refused if the shop has no more to return, or if it's an
  exchange that's reported under too early a season.
- Accepted copies earn their share of the net price of a line for their design, on the invoice that
  their row names, to less than a cent. So free ones earn nothing. That it's the oldest such line is
  only tested.
- Each invoice adds to the allowance at the shop's percentage at that time, and slow sellers never
  earn more than that allowance. That they're accepted when they fit in it is only tested.
- Every return of a withdrawn design counts as a misprint and uses no allowance, even if it came
  before the withdrawal. Nothing else changes an earlier return.

Orders, links and the close:

- Until the close, an order counts for the greater of its latest version and what's invoiced against
  it. Only its season's new designs count, even if they're later retired or withdrawn.
- A design that's been withdrawn is never announced as new afterward.
- A design's exchange credit is never released by ordering that same design, or by the orders of a
  season from before it was retired.
- An invoice counts against one order at a time, and never for more than it cost. So no line counts
  in two seasons at once.
- A link to a different order takes the whole invoice from any order that it had, and counts it by the
  new designs of the new order's season. It never changes a shop's copies, their prices or its
  allowance.
- In a closed season, a shop's exchange credit is exactly the lesser of its exchange returns' value
  and what was invoiced against the season's orders before the close. A later invoice adds nothing.
- When a close lapses some of a shop's credit, its statement lists exactly the shop's invoices that
  have no order and would have counted for something there. They're in the order that they were
  recorded, each at the value that a link would count. No other statement lists any.
- A closed season stays closed. Only a withdrawal changes its statements, and nothing lowers a shop's
  credit in it.

Statements:

- A shop's latest statement for a season lists exactly that season's returns and refused copies, and
  says whether the season is closed. Its credit is the returns' value, less the exchange credit that
  the season's orders don't cover.
- Each report issues a statement. Once a shop has reported in a season, so does each order, invoice
  or link that changes `ordered`, the close, and the first withdrawal of each design that was accepted.
  Nothing else does.
- Each statement has the next number, and names its cause and the allowance that's left at that time.
- `record` hands back each new statement once. So a shop that posts each `change` always has exactly
  the credit on its latest statement.
- `latest_statement`, `allowance_left` and `copies_left` give the current values.

The command:

- It prints no statement until it has finished reading the journal, and none at all if a line that it
  read was malformed or rejected. That it reads every line is only tested.

Apart from that, the proofs start from an `Entry` and end at a `Statement`, so they don't cover reading
or printing. They take each entry at its word, so an invoice that's entered under two ids is two
purchases. They also take Stet's own libraries as given, and don't cover running out of memory. The
library saves nothing, so they can't stop a caller from posting the statements of a second run again.

## What's only tested

A model that follows single envelopes predicts every field of every statement, and each rejection,
over generated journals. It's the widest check of the first three here.

- That slow sellers can use all of the allowance, line by line, and that a report takes the oldest
  copies first. That's proved for one design and a given budget, but not for a whole report.
- Which reason a rejected entry or a refused copy is given.
- The order of a statement's accepted and refused rows, and of the statements from a withdrawal, a
  close or a link.
- Which names and ids are allowed.
- Reading a journal, printing statements as text or JSON, the exit codes, and that damaged input
  doesn't crash the command.
- That the command's memory grows with the journal, and not with the output.
- That another project can add the library, do all that "The library" describes, and change the
  books in no other way.

## What's checked at run time

- Names, copies, prices and percentages are checked against their limits as a journal is read. A
  caller of the library that builds one outside its limits gets a panic, unless it uses `of`, as in
  `Design.of(text)`.
- A statement's number, and the command's count of lines, would panic beyond 2^63 - 1.
- The command would panic if it rejected an entry while printing that it had accepted while checking.
