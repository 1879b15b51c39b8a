# Notes

## Rules that always hold
1. A shop is never credited for more copies than it bought and hasn't already returned.
2. Copies are valued at their net invoiced price, so free ones earn nothing, and a shop never gets
   back more than it paid.
3. Designs withdrawn for printing errors never use up a shop's allowance.
4. A shop's slow sellers never earn more than the allowance from its past invoices.
5. Credit that needs a matching order is held until new designs of that value are on order, in the
   season that retired the design or a later one.
6. The credit on a shop's latest statement is never out of date: when an order shrinks, a corrected
   statement takes back exactly the credit that's no longer matched.
7. An entry that's rejected changes nothing. Any other is recorded once, and each statement that it
   gives rise to is handed back once.
8. A season never announces a design as new after that design was withdrawn.
9. No recorded name or id holds a formatting character (Unicode's category Cf).

## Other rules
- The publisher chooses which credit needs a matching order, for each design that it retires:
  `outright` needs none, and `exchange` does. Misprints and slow sellers never need one.
- Each cent of new designs ordered, at net prices, releases a cent of that season's exchange credit.
  A small order releases part of it. Copies aren't matched.
- The allowance is money: each invoice adds the shop's own percentage of its net total. It never
  expires, and copies that are returned later keep the allowance they earned.
- If a design was bought at several prices, the oldest copies come back first, even if they were
  free. An envelope doesn't say which invoice it came on.
- A withdrawal reaches copies that were returned before it. They become misprints, which gives back
  their allowance and releases their held credit.
- A season's reports and orders have no deadline. Entries have no dates, and "past" means recorded
  earlier.
- Only a revised order shrinks an order, and returning its new designs doesn't. So a shop can return
  its replacements as slow sellers, within its allowance, and keep the credit that they released. An
  order that's never invoiced releases credit too.
- Copies are refused if their report names a season from before their design was retired for
  exchange, since that season's orders can't be their replacements. The shop can report them again
  under a later season.
- A withdrawal doesn't reopen copies that were refused as over the allowance, even if it's their own
  design, or the allowance that it gives back would cover them. The shop may since have sold them,
  or reported them again, so only a new report can say what it still has. The correction still lists
  them as over the allowance.
- If an order's old version arrives again, after it was cut or canceled, it counts as the latest and
  releases the credit again. Orders have no version numbers to tell the two apart.
- A misspelled withdrawal or retirement is accepted, and misses its design.
- A line's discount is taken off its total, which is rounded to the nearest cent, with halves going
  up. An invoice's allowance is rounded down.
- Where a line's net total doesn't divide by its copies, the running credit is rounded down. Three
  copies that cost 10.00 earn 3.33, 3.33 and 3.34.
- A report's lines use the allowance in the order that they're listed. Only whole copies are
  accepted, and one that doesn't fit isn't skipped for a newer, cheaper copy of the same design.
- Free copies count as returned, and use no allowance.
- Refused copies stay on the season's statements, and are never reconsidered. A shop can report them
  again.
- A retired design keeps its terms in later seasons. Its credit is matched against the orders of the
  season that the report names. Seasons are in the order that they were announced.
- A design that's retired outright, or withdrawn, can be reported under any season.
- A copy that was accepted as a slow seller stays one if its design is retired later.
- A withdrawal is permanent, covers every copy and overrides a retirement. So a corrected reprint
  needs a new design name.
- A season that lists a withdrawn design as new is rejected for the first one in that list, unless
  it has another fault, which is then the reason.
- A withdrawal corrects shops in the order that they opened, and each shop's seasons in the order of
  their first reports. Withdrawing a design again does nothing.
- A statement shows the allowance that was left when it was issued. A change in the allowance alone
  doesn't lead to a new one.
- A design that's new in a season counts toward that season's orders even if it's later retired or
  withdrawn. An order's other lines count for nothing.
- An order adds no copies and no allowance until it's invoiced.
- A name that has both a formatting character and a space at one end is refused as invisible.
- The ids of invoices, reports and orders belong to each shop. A design needn't be announced before
  it's used.
- An invoice or an order is rejected if a line's cents, a shop's total cents or copies, or its
  orders for one season wouldn't fit in a signed 64-bit number.
