# Notes

## Open questions
None.

## Rules that always hold
1. A shop is never credited for more copies than it bought and hasn't already returned.
2. Copies are valued at their net invoiced price, so free ones earn nothing, and a shop never gets
   back more than it paid.
3. Designs withdrawn for printing errors never use up a shop's allowance.
4. A shop's slow sellers never earn more than the allowance from its past invoices.
5. Credit that needs a matching order is held until new designs of that value are on order, or
   invoiced against an order, in the season that retired the design or a later one.
6. The credit on a shop's latest statement is never out of date: when an order shrinks or a season
   closes, a corrected statement takes back exactly the credit that's no longer matched.
7. An entry that's rejected changes nothing. Any other is recorded once, and each statement that it
   gives rise to is handed back once.
8. A season never announces a design as new after that design was withdrawn.
9. No recorded name or id holds a formatting character (Unicode's category Cf).
10. In a closed season, a shop's exchange credit is exactly the lesser of its exchange returns' value
    and what was invoiced against that season's orders before the close.
11. No invoice line counts in two seasons.
12. Once a season is closed, only a withdrawal changes its statements, and nothing lowers a shop's
    credit in it.
13. A link never changes a shop's copies, their prices or its allowance.
14. A journal with a bad entry prints no statements.
15. The command's memory may grow with the journal, but not with the output, and it writes no file.
16. When a close lapses credit, its statement lists exactly the shop's invoices with no order that
    would have counted there.

## Other rules
- The publisher chooses which credit needs a matching order, for each design that it retires:
  `outright` needs none, and `exchange` does. Misprints and slow sellers never need one.
- Each cent that an order counts for, at net prices, releases a cent of that season's exchange
  credit. A small order releases part of it. Copies aren't matched.
- While its season is open, an order counts for the greater of its latest version and what's
  invoiced against it. That's decided order by order, and then summed. After the close it counts
  only for what was invoiced, even if that's more than was ordered.
- An invoice can only name an order that was recorded before it. `"order":null` names none.
- A link puts an invoice against any order that the shop has by then, in place of the one that it
  had. It counts by that order's season's new designs, at its own net prices. A link to the order
  that it already has does nothing, even after the close. No entry leaves it with no order again.
- A link issues a statement for each reported season whose `ordered` it changes, first for the one
  that the invoice leaves. A move within a season goes by its net effect.
- A close is final. A link is rejected, with "season Fall is closed", just when it would change
  `ordered` on the shop's statement for a closed season, whether the invoice is joining that season
  or leaving it. So an invoice that's only found after the close earns nothing in that season.
- A close lapses credit whenever its statement's `held` is above zero, even if that credit was already
  held back and nothing is charged. Its list has each invoice's whole value, even if less than that
  lapsed, and stays as it was if one of them is later linked elsewhere.
- A link can involve a closed season if it leaves the shop's statement there as it is. So an invoice
  can move between that season's orders if it counted at the close, and can leave if it counted for
  nothing, as a late one does. It can come or go freely if the shop never reported in that season.
- Replacements that are later returned still count as invoiced.
- The allowance is money: each invoice adds the shop's own percentage of its net total. It never
  expires, and copies that are returned later keep the allowance they earned.
- If a design was bought at several prices, the oldest copies come back first, even if they were
  free. An envelope doesn't say which invoice it came on.
- A withdrawal reaches copies that were returned before it. They become misprints, which gives back
  their allowance and releases their held credit.
- A season takes reports and orders until it's closed. Entries have no dates, and "past" means
  recorded earlier.
- Only a revised order, a link that takes an invoice from it, or the close shrinks what an order
  counts for. An order that isn't invoiced releases credit until the close.
- Lapsed copies stay returned, so they can't be reported again under a later season.
- Copies are refused if their report names a season from before their design was retired for
  exchange, since that season's orders can't be their replacements. The shop can report them again
  under a later season.
- A withdrawal doesn't reopen copies that were refused as over the allowance, even if it's their own
  design, or the allowance that it gives back would cover them. The shop may since have sold them,
  or reported them again, so only a new report can say what it still has. The correction still lists
  them as over the allowance.
- If an order's old version arrives again, after it was cut or canceled, it counts as the latest and
  releases the credit again, unless its season is closed. Orders have no version numbers to tell
  the two apart.
- A misspelled withdrawal, retirement or new design is accepted, and misses its design.
- A line's discount is taken off its total, which is rounded to the nearest cent, with halves going
  up. An invoice's allowance is rounded down.
- Where a line's net total doesn't divide by its copies, the running credit is rounded down. Three
  copies that cost 10.00 earn 3.33, 3.33 and 3.34.
- A report's lines use the allowance in the order that they're listed. Only whole copies are
  accepted, and one that doesn't fit isn't skipped for a newer, cheaper copy of the same design.
- Free copies count as returned, and use no allowance.
- Refused copies stay on the season's statements, and are never reconsidered. A shop can report them
  again.
- A retired design keeps its terms in later seasons. Its credit is matched against the orders of the
  season that the report names. Seasons are in the order that they were announced.
- A design that's retired outright, or withdrawn, can be reported under any open season.
- A copy that was accepted as a slow seller stays one if its design is retired later.
- A withdrawal is permanent, covers every copy and overrides a retirement. So a corrected reprint
  needs a new design name.
- A season that lists a withdrawn design as new is rejected for the first one in that list, unless
  it has another fault, which is then the reason.
- A withdrawal corrects shops in the order that they opened, and each shop's seasons in the order of
  their first reports. Withdrawing a design again does nothing.
- A statement shows the allowance that was left when it was issued. A change in the allowance alone
  doesn't lead to a new one.
- A design that's new in a season counts toward that season's orders even if it's later retired or
  withdrawn. The other lines of an order, or of an invoice against it, count for nothing.
- An order adds no copies and no allowance until it's invoiced.
- A name that has both a formatting character and a space at one end is refused as invisible.
- The ids of invoices, reports and orders belong to each shop. A design needn't be announced before
  it's used.
- An invoice or an order is rejected if a line's cents, a shop's total cents or copies, or its
  orders for one season wouldn't fit in a signed 64-bit number. An invoice after the close adds
  nothing to those orders, so it can't pass that last limit. A link is rejected if those orders
  wouldn't fit once the invoice has moved.
