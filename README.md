# Discontinued Pattern Credits

Each season, a publisher of sewing patterns retires designs that shops have already paid for, and buys
back their leftover envelopes. This library, with its small command, works out what each shop is owed.
You give it the invoices, the orders and the shops' reports of leftovers. It gives you a *statement* to
send to each shop, and a corrected one whenever that shop's credit changes.

## How the buyback works

A shop can only return copies that it bought and hasn't already returned. Each earns its *net* price,
which is what the shop paid after any discount, so free copies earn nothing. The rest depends on the
design:

- A design that's retired *outright* is credited at once.
- A design that's retired for *exchange* is credited only as far as the shop orders the season's new
  designs to replace it. The rest of its credit is *held back*. When the publisher closes the season,
  any of that credit which isn't matched by invoiced replacements *lapses*, and the shop loses it.
- A *misprint* is a design that the publisher has withdrawn for a printing error. It's credited at once.
- Any other design is a *slow seller*, and is credited only within the shop's *allowance*. That's a sum
  of money, to which each invoice adds the shop's agreed percentage of its net total. Only slow sellers
  use it up.

## One season, from its first invoice to its close

The command reads a *journal*, which is a file with one JSON entry on each line, in the order that things
happened. It prints every statement that those entries give rise to. It saves nothing, so you add to the
end of the journal and run it again.

To follow along, run `stet build` in this folder, which builds the command as `tmp/main`.

### Invoice the shop, and announce the season

A shop called Thimble opens an account, and buys 100 coat patterns at 6.00. The publisher then announces
its fall season, which retires the coat for exchange and brings in a dress.

```sh
cat > tmp/books.jsonl <<'END'
{"type":"shop","id":"Thimble","allowance_percent":10}
{"type":"invoice","id":"I-1","shop":"Thimble","lines":[{"design":"coat","copies":100,"price":6}]}
{"type":"season","id":"Fall","new":["dress"],"exchange":["coat"]}
END
```

### Take its order and its report

Thimble orders 100 dresses, and reports that all of its coats are left over.

```sh
cat >> tmp/books.jsonl <<'END'
{"type":"order","id":"P-1","shop":"Thimble","season":"Fall","lines":[{"design":"dress","copies":100,"price":6}]}
{"type":"report","id":"R-1","shop":"Thimble","season":"Fall","lines":[{"design":"coat","copies":100}]}
END
tmp/main tmp/books.jsonl
```

The order covers the coats, so nothing is held back:

```text
Thimble, Fall: statement 1
Issued for report R-1

Accepted  Copies  Report  Invoice  Terms      Value
coat         100  R-1     I-1      exchange  600.00

Value of accepted copies  600.00
  Needs a matching order  600.00
  New designs on order    600.00
Held back                   0.00
Credit for the season     600.00
Allowance left             60.00
```

Send that to the shop, and *post* the 600.00, which means entering it on the shop's account in your own
bookkeeping. Each statement covers all of one shop's returns in one season, and replaces the one before
it. So for a later one, post only its change, which is shown as "Credited now" or "Charged back now".
Every run prints the earlier statements again, so post each shop, season and number only once.

If Thimble now cut its order, you would enter P-1 again with the lines that remain. A corrected statement
would then charge back the credit that was no longer matched.

### Invoice the replacements

Only 80 dresses are sent. Their invoice should say `"order":"P-1"`, which would put it *against* that
order. This one leaves that out by mistake.

```sh
cat >> tmp/books.jsonl <<'END'
{"type":"invoice","id":"I-2","shop":"Thimble","lines":[{"design":"dress","copies":80,"price":6}]}
END
```

### Close the season

At the close, each order counts only for what was invoiced against it. An invoice with no order counts
for nothing, even if it's for the very designs that were ordered, and so does one that's recorded after
the close. A close can't be undone, so check that every replacement invoice is in the journal, and then
try the close without adding it. Don't send or post anything from a trial.

```sh
close='{"type":"close","season":"Fall"}'
echo "$close" | cat tmp/books.jsonl - | tmp/main
```

The trial's last statement lapses all 600.00. Just before its totals, it lists the *unlinked* invoices,
which are those with no order that would have counted:

```text
Invoice with no order  New designs
I-2                         480.00
```

If a listed invoice was a replacement, add a *link*, which puts it against one of the season's orders. If
the shop has none, first add an order with empty `lines`. An invoice that's against the wrong order isn't
listed, so look for those yourself. Try the close again until it's right, and only then add it:

```sh
echo '{"type":"link","shop":"Thimble","invoice":"I-2","order":"P-1"}' >> tmp/books.jsonl
echo "$close" | cat tmp/books.jsonl - | tmp/main
echo "$close" >> tmp/books.jsonl
tmp/main tmp/books.jsonl
```

Thimble keeps 480.00, and only 120.00 lapses. Send this statement, and post -120.00:

```text
Thimble, Fall: statement 2, which corrects statement 1
Issued for the close of the season
This season is closed.

Accepted  Copies  Report  Invoice  Terms      Value
coat         100  R-1     I-1      exchange  600.00

Value of accepted copies  600.00
  Needs a matching order  600.00
  New designs invoiced    480.00
Lapsed                    120.00
Credit for the season     480.00
Credited before           600.00
Charged back now          120.00
Allowance left            108.00
```

## Slips that a journal can't show

The command rejects an entry that's malformed, or that contradicts an earlier one. These slips look like
sound entries, so they're accepted without a warning.

| The slip | What happens | What to do |
|-|-|-|
| A `shop` entry has a misspelled id. | It opens a second account, and the real shop keeps its old percentage. | Correct the line. |
| A season has a misspelled new design. | Orders and invoices for the real design count for nothing, so exchange credit is held back, and then lapses. | Correct the line. |
| A retirement or a withdrawal has a misspelled design. | The real design keeps the terms that it had, which are usually a slow seller's. | Correct the line. |
| An invoice is entered under two ids, such as `I-1` and `i-1`. | It counts as two purchases. | Remove one line. |
| The same envelopes are counted again, on a report with a new id. | Each report adds to the earlier ones, and no entry undoes one. So they're credited again, up to the copies that the shop bought. | Correct or remove the line. |
| A report names the wrong season. | The copies that are accepted stay in that season, and their exchange credit can lapse there. | Correct the line. |
| A replacement invoice has no order, or the wrong one. | Credit can lapse at the close. Until then, an invoice against the wrong order can count on top of the right order. | Add a link before the close. If it's too late, insert the link above the close's line. |
| An order's old version, or an old link, is entered again. | It counts as the latest. So an order that was cut or canceled releases its credit again. | While the season is open, enter the right one again. |
| The journal has lost its last lines. | The rest is settled as if it were whole, so the latest corrections are missing. | Restore the lines. |

### What to post after an edit

The rule of posting each statement's change once holds only while lines are added at the end of the
journal. If you insert, change, move or remove a line, the command numbers the statements afresh. It
can't know what you've posted, so a number that you've posted may now have another amount, or be gone.

After such an edit, don't post any statement's change. Instead, for each shop and season, post the latest
statement's credit, or zero if there's none, less all that you've posted for it. Do that for every shop
and season that has a statement or a posting, since one edit can reach several.

Say that you had closed Fall above without the link, and posted 600.00 and then -600.00. With the link
put before the close, statement 2 has a credit of 480.00. Your postings come to 0.00, so post 480.00.

From then on, count just the edited journal's statements as posted. Post the change of each one that a
later line adds, even if its number was used before the edit.

## The command

    tmp/main demo/spring.jsonl
    tmp/main --json < demo/spring.jsonl

The command reads the file that you name, or else standard input. [This demo](demo/spring.jsonl) has
misprints, slow sellers, refused copies and an order that's cut, and it prints
[these statements](demo/spring.txt).

With `--json`, each statement is one line of JSON. Its `change` is the amount to post, `ordered` is what
the season's orders count for, and `held` is what's held back.

The exit code is 1 for a bad entry, 2 for bad arguments or unreadable input, and 3 for lost output.
A bad entry is named by its line, and then no statements are printed. For that, the command reads the
journal once and settles it twice: first to check it, and then to print. It holds the entries and the
shops' accounts in memory, but not the output, and writes no file. Ten seasons of 200 designs for 500
shops, with 26 corrections each, print 3.3 GB of JSON in about 7 seconds and 900 MB.

## The rules in detail

[NOTES.md](NOTES.md) has the finer points, such as how amounts are rounded.

### Entries

| `type` | Fields | What it does |
|-|-|-|
| `shop` | `id`, `allowance_percent` | Opens an account, or changes the percentage for later invoices. |
| `season` | `id`, and any of the lists `new`, `outright` and `exchange` | Names new designs and retires old ones. A design can be in only one list, and in none once it's retired. A withdrawn one can be retired, and stays a misprint, but can't be `new`. |
| `invoice` | `id`, `shop`, `lines`, and perhaps `order` | Adds copies, and earns allowance. It can name one of the shop's orders, even a canceled one. |
| `report` | `id`, `shop`, `season`, `lines` | Returns leftovers, and issues a statement. |
| `order` | `id`, `shop`, `season`, `lines` | Places an order, or replaces the one with that id in the same season. Empty `lines` cancel it. |
| `link` | `shop`, `invoice`, `order` | Puts an earlier invoice against one of the shop's orders, in place of any that it had. |
| `withdrawal` | `design` | Declares a printing error. |
| `close` | `season` | Closes an announced season for all shops, for good. |

Each line has a `design` and `copies`. On an invoice or an order it also has the `price` of one
copy, and may have a `discount_percent`. Prices have up to two decimal places, and percentages four.
A season, an invoice or a report whose id has been used is rejected.

A name or an id can't be empty, or begin or end with a space of any kind. Nor can it hold an
invisible formatting character (Unicode's category Cf) anywhere, such as a direction mark, a soft
hyphen or a zero-width space or joiner. All else is compared exactly, so names that only look alike
are different.

### Reports and statements

A shop's first report in a season brings its first statement. There's then a new one for each further
report, each order, invoice or link that changes `ordered`, the close, and the first withdrawal of each
design that was accepted. In JSON, the `kind` of an accepted copy is `outright`, `exchange`, `misprint`
or `slow_seller`.

A design that's retired for exchange has to be reported under the season that retired it, or a later
one. Under an earlier season its copies are refused, and the shop can report them again.

A withdrawal also reaches copies that were returned before it. They become misprints, which gives back
their allowance and releases their held credit.

A statement shows the allowance that was left when it was issued. A change in the allowance alone
doesn't lead to a new one.

### What an order counts for

An order adds no copies and no allowance until it's invoiced. Only its lines for the season's new designs
count, at their net prices, and they count even if those designs are later retired or withdrawn.

What's *invoiced against* an order is the net value of the season's new designs on all the invoices that
are against it, whether or not the order listed them, and even if they're later returned. While the
season is open, each order counts for the greater of that and its latest version.

`ordered` is the sum over the season's orders. Each cent of it releases a cent of the season's exchange
credit, so the numbers of copies needn't match.

### Links

After a link, the invoice is against the order that it names, and no longer against any that it had. It
counts by the new designs of that order's season, at its own net prices. The order may be canceled, or
newer than the invoice. An invoice can be linked again, and a link to the order that it already has does
nothing, even after the close.

Each season whose `ordered` changes gets a statement, if the shop has reported in it, starting with the
season that the invoice leaves. A move within a season goes by its net effect, and issues one at most.
These statements name the invoice as their cause, as in "Issued for invoice I-2".

### The close

Once a season is closed, each of its orders counts for just what was invoiced against it, even if that's
more than was ordered. Exchange credit beyond that lapses, and its copies stay returned, so they can't be
reported again. Seasons can be closed in any order.

Each shop that has a statement in the season gets another, even if its credit is the same, in the
order that the shops opened. From then on the season's statements say "This season is closed.", and
show "New designs invoiced" and "Lapsed". In JSON they end with `"closed":true`, and `held` is what
lapsed.

If any of a shop's credit lapses, the close's statement lists each of its invoices that has no order, and
whose lines for the season's new designs are worth more than zero. They're in the order that they were
recorded, even if that was before the season was announced, and each has the whole value that a link
would count. In JSON that's `"unlinked":[{"invoice":"I-2","value":480.00}]`, just before `"closed"`. An
empty list gives no table and no field. No other statement has the list, not even a later correction.

After the close:

- A report, an order or another close for the season is rejected.
- A late invoice that names one of its orders adds copies and allowance. It counts for nothing against
  that order, and issues no statement.
- A link is rejected, with "season Fall is closed", just when it would change `ordered` on the shop's
  statement for the season, whether the invoice is joining or leaving. So an invoice that counted at the
  close can move between the season's orders, and one that counted for nothing can leave. If the shop
  never reported in the season, its invoices can come and go freely.
- A withdrawal still reaches its returns, and credits even the lapsed ones as misprints.
- The designs that it retired can be reported under a later season that's open.

## The library

Add it to a project of your own, where `DIR` is this folder. It needs no grants.

    stet new billing tool empty
    cd billing
    stet add DIR acme/credits

Put this in src/main.stet:

```stet
import acme/credits { Entry, Invoice, Ledger, Leftover, Line, Report, Season, Shop }

fn main() {
  coats = Line { design: "coat", copies: 10, price: 12.00, discount_percent: 50 }
  unsold = Leftover { design: "coat", copies: 4 }
  journal: List<Entry> = [
    :shop(Shop { id: "Thimble", allowance_percent: 10 }),
    :invoice(Invoice { id: "I-1", shop: "Thimble", lines: [coats] }),
    :season(Season { id: "Fall", outright: ["coat"] }),
    :report(Report { id: "R-1", shop: "Thimble", season: "Fall", lines: [unsold] }),
  ]

  var ledger = Ledger()
  for entry in journal {
    for issued in ledger.record(entry) {
      Console.print(credits.text(issued))
      Console.print("Post {issued.change} to {issued.shop}.")
    }
  }

  _ = ledger.record(journal[1]) catch :repeated_invoice(id) {
    Console.print("Invoice {id} is already in the ledger.")
  }
}
```

Then `stet run` prints:

```text
Thimble, Fall: statement 1
Issued for report R-1

Accepted  Copies  Report  Invoice  Terms     Value
coat           4  R-1     I-1      outright  24.00

Value of accepted copies  24.00
Credit for the season     24.00
Allowance left             6.00

Post 24.00 to Thimble.
Invoice I-1 is already in the ledger.
```

[credits.stet](credits.stet) lists all that you can import.

- `Ledger()` makes an empty ledger, and only `record(entry)` can change it. It returns the statements
  that the entry gives rise to, or fails with a `Rejection`, which has
  [a case for each reason](src/rejection.stet).
- An `Entry` has a case for each `type` in the table above, with the same fields.
- A `Statement` has [the fields](src/statement.stet) that `--json` prints, and
  `credits.text(statement)` lays it out. Its `closed` is false while the season is open, and its
  `unlinked` is a list of `Unlinked`, which is empty wherever `--json` leaves it out.
- To try a close, record it in a copy of the ledger, as in `var trial = copy ledger`.
- The ledger answers `latest_statement(shop, season)`, `allowance_left(shop)` and
  `copies_left(shop, design)`. Each is none if there's no such shop or statement.

Inside this project, write `import credits`. `stet run demo/library.stet` runs a program that does,
and follows a shop's credit as its order shrinks.

## What's proved

These hold for any entries given to `Ledger.record`, in any order. The claims start there, in
[src/ledger.stet](src/ledger.stet).

Entries:

- An entry is rejected if, and only if, it:
  - names an unknown shop, season, order or invoice
  - repeats the id of a season, an invoice or a report
  - is a report, an order or a close for a closed season
  - is a link that would change `ordered` on a closed season's statement
  - moves an order to another season
  - is a season that lists a design that's already retired, lists a withdrawn design as new, or has
    a design in two of its lists
  - has amounts or numbers of copies that are too large to add up
- A rejected entry changes nothing. An invoice, a report or an order that isn't rejected is recorded
  once, for the shop that it names and no other.
- No sum of money or copies overflows, and no index or amount is out of range, in the code in src/.

Returns:

- Over all seasons, a shop is never credited for more copies of a design than its invoices list, or
  with more money than it paid for them.
- Every reported copy is either refused, or accepted on its design's terms at that time.
- A misprint or a retired design is only refused if the shop has no more to return, or if it's an
  exchange that's reported under too early a season.
- Accepted copies earn their share of the net price of a line for their design, on the invoice that
  their row names, to less than a cent. So free ones earn nothing. That it's the oldest such line is
  only tested.
- Each invoice adds to the allowance at the shop's percentage at that time, and slow sellers never
  earn more than that allowance. That they're accepted when they fit in it is only tested.
- Every return of a withdrawn design counts as a misprint and uses no allowance, even if it came
  before the withdrawal. Nothing else changes an earlier return.

Orders, links and the close:

- Until the close, an order counts for the greater of its latest version and what's invoiced against
  it. Only its season's new designs count, even if they're later retired or withdrawn.
- A design that's been withdrawn is never announced as new afterward.
- A design's exchange credit is never released by ordering that same design, or by the orders of a
  season from before it was retired.
- An invoice counts against one order at a time, and never for more than it cost. So no line counts
  in two seasons at once.
- A link to a different order takes the whole invoice from any order that it had, and counts it by the
  new designs of the new order's season. It never changes a shop's copies, their prices or its
  allowance.
- In a closed season, a shop's exchange credit is exactly the lesser of its exchange returns' value
  and what was invoiced against the season's orders before the close. A later invoice adds nothing.
- When a close lapses some of a shop's credit, its statement lists exactly the shop's invoices that
  have no order and would have counted for something there. They're in the order that they were
  recorded, each at the value that a link would count. No other statement lists any.
- A closed season stays closed. Only a withdrawal changes its statements, and nothing lowers a shop's
  credit in it.

Statements:

- A shop's latest statement for a season lists exactly that season's returns and refused copies, and
  says whether the season is closed. Its credit is the returns' value, less the exchange credit that
  the season's orders don't cover.
- Each report issues a statement. Once a shop has reported in a season, so does each order, invoice
  or link that changes `ordered`, the close, and the first withdrawal of each design that was accepted.
  Nothing else does.
- Each statement has the next number, and names its cause and the allowance that's left at that time.
- `record` hands back each new statement once. So a shop that posts each `change` always has exactly
  the credit on its latest statement.
- `latest_statement`, `allowance_left` and `copies_left` give the current values.

The command:

- It prints no statement until it has finished reading the journal, and none at all if a line that it
  read was malformed or rejected. That it reads every line is only tested.

Apart from that, the proofs start from an `Entry` and end at a `Statement`, so they don't cover reading
or printing. They take each entry at its word, so an invoice that's entered under two ids is two
purchases. They also take Stet's own libraries as given, and don't cover running out of memory. The
library saves nothing, so they can't stop a caller from posting the statements of a second run again.

## What's only tested

A model that follows single envelopes predicts every field of every statement, and each rejection,
over generated journals. It's the widest check of the first three jobs below. These are tested, and not
proved:

- That slow sellers can use all of the allowance, line by line, and that a report takes the oldest
  copies first. That's proved for one design and a given budget, but not for a whole report.
- Which reason a rejected entry or a refused copy is given.
- The order of a statement's accepted and refused rows, and of the statements from a withdrawal, a
  close or a link.
- Which names and ids are allowed.
- Reading a journal, printing statements as text or JSON, the exit codes, and that damaged input
  doesn't crash the command.
- That the command's memory grows with the journal, and not with the output.
- That another project can add the library, do all that "The library" describes, and change the
  ledger in no other way.

## What's checked at run time

- Names, copies, prices and percentages are checked against their limits as a journal is read. A
  caller of the library that builds one outside its limits gets a panic, unless it uses `of`, as in
  `Design.of(text)`.
- A statement's number, and the command's count of lines, would panic beyond 2^63 - 1.
- The command would panic if it rejected an entry while printing that it had accepted while checking.
