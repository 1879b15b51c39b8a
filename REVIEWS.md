# Reviews

## 2027-01-08, after links were added (6c69fb6)

**No bug found.**

### What I tried
- The 22 given cases, which all pass on the built command.
- 2,000 random journals against a separate model, written for this review. They mixed links, closes,
  late invoices, withdrawals, free copies and amounts near the 64-bit limit. Every field of every
  statement agreed, and so did the line of each of about 7,000 rejections.
- Odd input: exponents, extra decimal places, repeated and misspelled fields, nulls, a byte-order
  mark, CR LF, bad UTF-8, control characters in names, a 20 MB name, a file cut short, a folder, and
  a full disk. Each was read rightly, or refused with the right exit code.
- The library from another project: going on after a rejection, repeating a link, links after a
  close, and sending entries and statements through JSON and back.
- Size: 200,000 lines in one report, 200,000 invoices for one design, 20,000 links over as many
  orders, and 1,000 withdrawals over 500 shops. Each took about 6 seconds or less.

### For the owner to decide
These follow the rules as they're written, but could cost someone money or time. In 1 to 6, a shop
bought 100 coats at 6.00, Fall retires coats for exchange and has dresses as new, and the shop orders
100 dresses at 6.00 on P-1 and reports all of its coats.

1. **A close can't be corrected** (the open question in NOTES.md). Invoice 80 dresses with no order,
   and close Fall. All 600.00 lapses, with no warning of the unlinked 480.00. A link is then rejected
   with "season Fall is closed", so only editing the journal helps, which the ticket wanted to avoid.
2. **A closed season can trap an invoice that earned nothing there.** Spring also had dresses as new,
   and that invoice named a Spring order by mistake. The shop returned one slow seller in Spring, and
   no exchanges. Once Spring is closed, a link to P-1 is rejected, though Fall is open and Spring's
   credit wouldn't change. Without that one report, the link works and the shop keeps 480.00.
3. **A link to the wrong order counts one purchase twice until the close.** Make P-1 50 dresses, and
   link their invoice to a canceled Fall order. Credit goes from 300.00 to 600.00, and the close takes
   300.00 back.
4. **A purchase from before the season can count as a replacement.** Invoice 100 dresses before Fall is
   announced, cancel P-1, and link that invoice to it. The shop keeps all 600.00, having bought nothing
   since.
5. **An old link that's entered again wins.** Link an invoice to the wrong season's order, correct it to
   P-1, and repeat the first line. It's accepted, and the credit lapses at the close. An order's old
   version does the like, as NOTES.md says.
6. **Returned replacements still count,** as the ticket decided. If the dresses are invoiced, withdrawn
   and all returned, the shop is credited 1,200.00 and has kept no replacement.
7. **Names that only look alike differ.** An invoice under `I-1`, and again with an invisible U+FE0F
   after it, lets 100 coats earn 1,200.00. Retiring `Coat` misses `coat` with no warning, so at an
   allowance of 10% the shop gets 60.00 of 600.00.
8. **A withdrawal doesn't reopen refused copies,** as the owner decided. With 90 coats refused as over
   the allowance, withdrawing coats issues a correction that still refuses them for that reason. It
   doesn't tell the shop to report them again.
9. **The command's memory grows with its output.** Each invoice or link that changes `ordered` repeats
   the whole statement. Ten seasons of 200 designs for 500 shops, with 26 such invoices for each shop
   and season, took 11 seconds and 3.4 GB with `--json`.

## 2027-01-08, a second look at the same code (4929cc6)

**No bug found.**

### What I tried
I kept to what the review above doesn't list.

- The text statements, against the JSON ones, for 1,000 random journals (16,223 statements). Every
  row, label and amount agreed.
- The same journals with the other shop removed, with the end cut off, with the fields shuffled, and
  with each shop, order, link and withdrawal entered twice in a row. No remaining statement changed.
- The tickets' promise that older journals give the same statements: 500 against the build before
  links, and 500 against the build before closes. Text and JSON were the same, byte for byte.
- Files and pipes: symbolic links, a FIFO, a name that isn't UTF-8, a writer or a reader that stalls
  for 75 seconds, the command piped into itself, the journal twice over, UTF-16, and CR alone. A
  journal that's replaced during a run is read as it was, and one that's emptied gives exit code 2.
- Numbers in quotes or of 400 digits, escaped field names, a second `type`, and wide, combining and
  right-to-left names in the tables. Each was handled rightly, or refused with its line.
- The library from another project: recording in a copy of the books leaves the original alone, and
  none of 133 saved statements with one number changed caused a panic when it was read back.
- Size: one shop with 40,000 orders and their invoices over 40 seasons, 100,000 shops, and a report of
  40,000 lines for a design on 40,000 invoices. Each took under 6 seconds, though time grows with the
  square of one shop's orders, and with a design's invoices times its report lines.

### For the owner to decide
These follow the written rules too, and are numbered on from the list above. The coats, the dresses,
Fall and P-1 are as they are there, and the allowance is 10%.

10. **Editing the journal reuses statement numbers.** In case 1, put the link before the close and run
    it again. Statement 2 now charges back 120.00, where the one that was sent charged back 600.00.
    README.md says to post each number only once, so whoever does that never pays the 480.00. Nothing
    warns that an edit needs the postings redone.
11. **A report under too late a season can't be moved.** With P-1 fully invoiced, report the coats
    under Winter by mistake. They're accepted there, and reporting them under Fall is refused as
    already returned. All 600.00 lapses at Winter's close, unless the dresses are new in Winter too
    and their invoice is linked there, or the shop buys Winter's designs. Too early a season is
    refused, and so can be put right.
12. **A season's new designs can't be corrected.** Announce `dres` for `dress`. P-1 and its invoice
    are accepted and count for 0.00, the announcement can't be repeated, and all 600.00 lapses. The
    owner accepted misspelled retirements and withdrawals, but NOTES.md doesn't mention this one.
13. **A recount adds to the first count.** With coats retired outright, a shop reports its 40
    leftovers on R-1, and the same 40 on R-2. It gets 480.00 for 240.00 of envelopes, and no entry
    takes a report back. README.md only warns of this for invoices.
14. **Early free samples use up the first returns,** as the owner decided. With coats retired
    outright, a shop that got 10 free before its 100 earns 0.00 for 10 leftovers. If the samples came
    afterward, it earns 60.00.
15. **A refunded purchase keeps its allowance,** as the owner decided. A shop buys 10 skirts and 100
    aprons at 6.00, and returns the aprons as misprints for 600.00. It can then return all of the
    skirts as slow sellers, for 60.00, where the skirts alone would allow 6.00.
16. **A misspelled shop opens a second account.** An entry that cuts `thimble` to 0% is accepted, and
    `Thimble` goes on earning 10%.
17. **A journal that's cut at the end of a line looks whole.** Without its last line, the demo exits
    with 0 and leaves the credit at 83.00, where it should be 58.00.

## The owner's decisions on cases 1 to 17

- Case 1: a close stays final. Its statement now lists the invoices with no order, and README.md shows
  how to try it first.
- Case 9: the command no longer holds its output in memory.
- Cases 10, 11 and 13: the answers stand. README.md warns of them, and says what to post after an edit.
- The other cases stand.
