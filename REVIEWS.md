# Reviews

## 2027-01-08, after links were added (6c69fb6)

**No bug found.**

### What I tried
- The 22 given cases, which all pass on the built command.
- 2,000 random journals against a separate model, written for this review. They mixed links, closes,
  late invoices, withdrawals, free copies and amounts near the 64-bit limit. Every field of every
  statement agreed, and so did the line of each of about 7,000 rejections.
- Odd input: exponents, extra decimal places, repeated and misspelled fields, nulls, a byte-order
  mark, CR LF, bad UTF-8, control characters in names, a 20 MB name, a file cut short, a folder, and
  a full disk. Each was read rightly, or refused with the right exit code.
- The library from another project: going on after a rejection, repeating a link, links after a
  close, and sending entries and statements through JSON and back.
- Size: 200,000 lines in one report, 200,000 invoices for one design, 20,000 links over as many
  orders, and 1,000 withdrawals over 500 shops. Each took about 6 seconds or less.

### For the owner to decide
These follow the rules as they're written, but could cost someone money or time. In 1 to 6, a shop
bought 100 coats at 6.00, Fall retires coats for exchange and has dresses as new, and the shop orders
100 dresses at 6.00 on P-1 and reports all of its coats.

1. **A close can't be corrected** (the open question in NOTES.md). Invoice 80 dresses with no order,
   and close Fall. All 600.00 lapses, with no warning of the unlinked 480.00. A link is then rejected
   with "season Fall is closed", so only editing the journal helps, which the ticket wanted to avoid.
2. **A closed season can trap an invoice that earned nothing there.** Spring also had dresses as new,
   and that invoice named a Spring order by mistake. The shop returned one slow seller in Spring, and
   no exchanges. Once Spring is closed, a link to P-1 is rejected, though Fall is open and Spring's
   credit wouldn't change. Without that one report, the link works and the shop keeps 480.00.
3. **A link to the wrong order counts one purchase twice until the close.** Make P-1 50 dresses, and
   link their invoice to a canceled Fall order. Credit goes from 300.00 to 600.00, and the close takes
   300.00 back.
4. **A purchase from before the season can count as a replacement.** Invoice 100 dresses before Fall is
   announced, cancel P-1, and link that invoice to it. The shop keeps all 600.00, having bought nothing
   since.
5. **An old link that's entered again wins.** Link an invoice to the wrong season's order, correct it to
   P-1, and repeat the first line. It's accepted, and the credit lapses at the close. An order's old
   version does the like, as NOTES.md says.
6. **Returned replacements still count,** as the ticket decided. If the dresses are invoiced, withdrawn
   and all returned, the shop is credited 1,200.00 and has kept no replacement.
7. **Names that only look alike differ.** An invoice under `I-1`, and again with an invisible U+FE0F
   after it, lets 100 coats earn 1,200.00. Retiring `Coat` misses `coat` with no warning, so at an
   allowance of 10% the shop gets 60.00 of 600.00.
8. **A withdrawal doesn't reopen refused copies,** as the owner decided. With 90 coats refused as over
   the allowance, withdrawing coats issues a correction that still refuses them for that reason. It
   doesn't tell the shop to report them again.
9. **The command's memory grows with its output.** Each invoice or link that changes `ordered` repeats
   the whole statement. Ten seasons of 200 designs for 500 shops, with 26 such invoices for each shop
   and season, took 11 seconds and 3.4 GB with `--json`.
