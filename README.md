# Discontinued Pattern Credits

A library, with a small command, that settles a publisher's buyback of sewing patterns. It checks a
shop's leftover envelopes against its invoices, earlier returns and allowance, values the accepted
copies, and holds back credit that needs a matching order. If that order shrinks, it issues a
corrected statement. [NOTES.md](NOTES.md) has the choices that were made where the spec is silent.

| A returned design is | Its terms | Uses the allowance | Needs a matching order |
|-|-|-|-|
| withdrawn for a printing error | `misprint` | no | no |
| retired outright | `outright` | no | no |
| retired for exchange | `exchange` | no | yes |
| anything else | `slow_seller` | yes | no |

## The command

    stet build
    tmp/main demo/spring.jsonl
    tmp/main --json < demo/spring.jsonl

It reads a *journal*, which has one JSON entry on each line in the order that things happened, and
prints every statement that they give rise to. It saves nothing, so add to the journal and run it
again. This is the demo:

```json
{"type":"shop","id":"Thimble","allowance_percent":10}
{"type":"invoice","id":"I-1","shop":"Thimble","lines":[{"design":"coat","copies":10,"price":12.00,"discount_percent":50},{"design":"coat","copies":2,"price":0}]}
{"type":"invoice","id":"I-2","shop":"Thimble","lines":[{"design":"skirt","copies":10,"price":4.00},{"design":"apron","copies":5,"price":3.00}]}
{"type":"season","id":"Spring 2027","new":["dress"],"exchange":["coat"]}
{"type":"withdrawal","design":"apron"}
{"type":"order","id":"P-1","shop":"Thimble","season":"Spring 2027","lines":[{"design":"dress","copies":10,"price":7.00}]}
{"type":"report","id":"R-1","shop":"Thimble","season":"Spring 2027","lines":[{"design":"coat","copies":13},{"design":"apron","copies":5},{"design":"skirt","copies":4}]}
{"type":"order","id":"P-1","shop":"Thimble","season":"Spring 2027","lines":[{"design":"dress","copies":5,"price":7.00}]}
```

Its last entry halves the order, and so the second of its two statements is a correction:

```text
Thimble, Spring 2027: statement 2, which corrects statement 1
Issued for order P-1

Accepted  Copies  Report  Invoice  Terms        Value
coat          10  R-1     I-1      exchange     60.00
coat           2  R-1     I-1      exchange      0.00
apron          5  R-1     I-2      misprint     15.00
skirt          2  R-1     I-2      slow seller   8.00

Refused  Copies  Report  Reason
coat          1  R-1     more than were bought and not yet returned
skirt         2  R-1     over the allowance for slow sellers

Value of accepted copies  83.00
  Needs a matching order  60.00
  New designs on order    35.00
Held back                 25.00
Credit for the season     58.00
Credited before           83.00
Charged back now          25.00
Allowance left             3.50
```

| `type` | Fields | What it does |
|-|-|-|
| `shop` | `id`, `allowance_percent` | Opens an account, or changes the percentage for later invoices. |
| `season` | `id`, and any of the lists `new`, `outright` and `exchange` | Names new designs and retires old ones. A design can be in only one list, and in none once it's retired. |
| `invoice` | `id`, `shop`, `lines` | Adds copies, and earns allowance. |
| `report` | `id`, `shop`, `season`, `lines` | Returns leftovers, and issues a statement. |
| `order` | `id`, `shop`, `season`, `lines` | Places an order, or replaces the one with that id in the same season. Empty `lines` cancel it. |
| `withdrawal` | `design` | Declares a printing error. |

Each line has a `design` and `copies`. On an invoice or an order it also has the `price` of one
copy, and may have a `discount_percent`. Prices have up to two decimal places, and percentages four.
A season, an invoice or a report whose id has been used is rejected.

A statement covers all of one shop's returns in one season, and replaces the one before it. So post
only its `change`, and only once for each shop, season and `number`. After a season's first report,
there's a new one for each further report, each change in the value of new designs on order, and
each withdrawal of a design that was accepted.

The exit code is 1 for a bad entry, 2 for bad arguments or unreadable input, and 3 for lost output.
A bad entry is named by its line, and then no statements are printed. For that, the output is held
in memory: ten seasons of 100 designs for 500 shops take about 1.5 seconds and 700 MB.

## The library

Import `src/ledger` and `src/entries`, and make a `Ledger()`. Its `record(entry)` returns the
statements that the entry gives rise to, or fails with a `Rejection`. It also has
`latest_statement(shop, season)`, `allowance_left(shop)` and `copies_left(shop, design)`.
`printout.text(statement)` lays a statement out. [demo/library.stet](demo/library.stet) is a whole
program to start from:

    stet build demo/library.stet -o tmp/library
    tmp/library

## What's proved

- Over all seasons, a shop is never credited for more copies of a design than it bought, or with
  more money than it paid for them. Every reported copy is either accepted or refused.
- Accepted copies earn their share of their own invoice line's net price, so free ones earn nothing.
- Every return of a withdrawn design counts as a misprint and uses no allowance, even if it came
  before the withdrawal.
- Slow sellers never earn more than the allowance that the shop's invoices have earned.
- A shop's latest statement for a season lists exactly that season's returns. Its credit is their
  value, less the exchange credit that the shop's current orders don't cover.
- A corrected statement's change is the difference from the previous statement's credit.
- An entry that's rejected changes nothing.

## What's only tested

- That each entry reaches the right shop, with that shop's percentage and that season's list of new
  designs; that slow sellers can use all of the allowance; and that `record` hands back every
  statement, with its refused copies. These are compared with a model that follows single envelopes.
- Which entries are rejected, and which reason a refused copy is given.
- Reading a journal, printing statements as text or JSON, and the exit codes.
- That nothing crashes. Totals that would overflow are rejected as they come in, and the sums after
  that are checked at run time.
