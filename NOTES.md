# Notes

## Open questions
None.

## Rules that always hold
1. A shop is never credited for more copies than it bought and hasn't already returned.
2. Copies are valued at their net invoiced price, so free ones earn nothing, and a shop never gets
   back more than it paid.
3. Designs withdrawn for printing errors never use up a shop's allowance.
4. A shop's slow sellers never earn more than the allowance from its past invoices.
5. Credit that needs a matching order is held until new designs of that value are on order, or
   invoiced against an order, in the season that retired the design or a later one.
6. The credit on a shop's latest statement is never out of date: when an order shrinks or a season
   closes, a corrected statement takes back exactly the credit that's no longer matched.
7. An entry that's rejected changes nothing. Any other is recorded once, and each statement that it
   gives rise to is handed back once.
8. A season never announces a design as new after that design was withdrawn.
9. No recorded name or id holds a formatting character (Unicode's category Cf).
10. In a closed season, a shop's exchange credit is exactly the lesser of its exchange returns' value
    and what was invoiced against that season's orders before the close.
11. No invoice line counts in two seasons.
12. Once a season is closed, only a withdrawal changes its statements, and nothing lowers a shop's
    credit in it.
13. A link never changes a shop's copies, their prices or its allowance.
14. A journal with a bad entry prints no statements.
15. The command's memory may grow with the journal, but not with the output, and it writes no file.
16. When a close lapses credit, its statement lists exactly the shop's invoices with no order that
    would have counted there.

## Other rules
These are the ones that neither SPEC.md nor README.md gives.

### Entries
- Entries have no dates, so "past" means recorded earlier, and seasons are in the order that they
  were announced.
- The ids of invoices, reports and orders belong to each shop. A design needn't be announced before
  it's used.
- An invoice or a link can only name an order that was recorded before it. On an invoice,
  `"order":null` names none. Once an invoice has an order, no entry leaves it with none again.
- A name that has both a formatting character and a space at one end is refused as invisible.
- A season that lists a withdrawn design as new is rejected for the first one in that list, unless
  it has another fault, which is then the reason.
- An invoice or an order is rejected if a line's cents, a shop's total cents or copies, or its
  orders for one season wouldn't fit in a signed 64-bit number. An invoice after the close adds
  nothing to those orders, so it can't pass that last limit. A link is rejected if those orders
  wouldn't fit once the invoice has moved.

### Value and allowance
- If a design was bought at several prices, the oldest copies come back first, even if they were
  free. An envelope doesn't say which invoice it came on.
- Free copies count as returned, and use no allowance.
- A line's discount is taken off its total, which is rounded to the nearest cent, with halves going
  up. An invoice's allowance is rounded down.
- Where a line's net total doesn't divide by its copies, the running credit is rounded down. Three
  copies that cost 10.00 earn 3.33, 3.33 and 3.34.
- The allowance never expires, and copies that are returned later keep the allowance they earned.
- A report's lines use the allowance in the order that they're listed. Only whole copies are
  accepted, and one that doesn't fit isn't skipped for a newer, cheaper copy of the same design.

### Reports and withdrawals
- A retired design keeps its terms in later seasons. Its credit is matched against the orders of the
  season that the report names.
- A design that's retired outright, or withdrawn, can be reported under any open season.
- A copy that was accepted as a slow seller stays one if its design is retired later.
- Refused copies stay on the season's statements with their first reason, and are never reconsidered,
  even if their design is withdrawn or a withdrawal gives back enough allowance to cover them. The
  shop may since have sold them or reported them again, so only a new report can say what it has.
- A withdrawal is permanent, covers every copy and overrides a retirement. So a corrected reprint
  needs a new design name, and withdrawing a design again does nothing.
- A withdrawal corrects shops in the order that they opened, and each shop's seasons in the order of
  their first reports.

### The close
- Credit that was already held back counts as lapsed, so a close can list unlinked invoices even
  though it charges nothing back. The list stays as it was if one of them is later linked elsewhere.
