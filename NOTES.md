# Notes

## Open questions
- **May a caller change the rows of a table that's already made?** README.md never offered that, but `rows` is a public field. A table now remembers its largest entry and its first uneven row, and nothing can tell that its rows have changed without reading them all. So putting in rows for which those differ panics, and the caller needs a new `Table(…)`. Reading the rows, changing the other fields and building a table from its fields all work.

## Rules that must always hold
1. No item is used twice, and every item is either in a pair or listed as a leftover.
2. A forbidden pair never appears, however much it would save. No entry, quote or pin brings in a pair that's forbidden, breaks a requirement, has a blank, or lacks a quote that it needs.
3. The total is what the pairs and leftovers really cost, and no other pairing that keeps the pins costs less. It equals a plain solver's exactly.
4. The checker accepts the prices that come with an answer, and no prices can make it accept an answer that drops a pin, or isn't the cheapest of those that keep them.
5. The extra cost of forcing a pair is exactly what solving again with that pair fixed and the pins kept would add, in a released program too. It's never just the lower bound that the prices give.
6. Large numbers never give a wrong answer. A problem is either refused at the start or solved exactly.
7. No call runs forever.
8. The extra costs take no more memory than the cost table may, apart from a little for each item, from one copy of the caller's tables and quotes, and from `all`, whose result has every pair. That holds whatever the lists' lengths, and however many pairs are forbidden.
9. A program that uses the package as README.md describes, tables, quotes and pins included, can be proved and released, with no change to the package and no proof of its own.
10. A pair's cost is exactly its terms, its weighted entries and its quote. Totals, the checker and extra costs are as exact and as sure with those as without.
11. Every answer has every pinned pair, at its usual cost. Any other pair that has a pinned item isn't allowed. The checker and the extra costs are as exact and as sure with pins as without.
12. An item with no partner, items that are alike, or a finer unit doesn't turn seconds of solving into minutes.
13. Once a table is made, a problem's time doesn't depend on the entries that it doesn't pick.

## Other rules
- Each term is a weight times a measure (such as the distance) of one attribute from each item.
- A blank rules a pair out even if its table's weight is 0. The cost of a pair that isn't allowed counts a blank as 0, and still has its terms, its other entries and its quote.
- An item has to have the attribute that a table names, and a table's rows have to be of one length, even if a list is empty. Only the rows and columns that items pick are let off then.
- A table that's built from its fields, and not by `Table(…)` or from one that was, is read in full by each problem that uses it.
- A full table for 5,000 a side, or 20,000 a side with ten quotes each and quoted pairs only, is solved in a few seconds and under 1 GB.
- `solve` may be slow when penalties differ from item to item by far more than costs do.
- A program that says `must not panic` can't use the package.
- A scan may skip what can't matter. `solve` builds the full cost table with vector loops and scans its rows, but a scan skips such blocks, and its result is reused until it runs out. Blocks with no allowed pair take no room. The extra costs don't use a table.
- Every item has a penalty, so every problem that's accepted has an answer. Only a pin can require an item to have a partner, but a large penalty comes to the same thing.
- `solve` never makes a pair that costs exactly its two penalties, unless it's pinned. It leaves both items over, for the same total.
- A pin that's ruled out is refused, and so are two pins that share an item. The same pin listed twice counts once.
- A pinned item's price may be above its penalty. The checker and the extra costs take any two prices that add up to the pinned pair's cost.
- When several pairings tie, the same problem always gets the same one, on any number of cores and in whatever order its quotes and pins are listed, but which one isn't promised. Nor is which of the many valid sets of prices comes with it, and prices may be negative.
- An auction that takes more than 10,000 turns for each item is dropped, and the Hungarian method starts from nothing. That's slower, but the total is the same.
- Pairs are listed in the order of their left items, and leftovers in rising order. The checker takes pairs in any order, but wants leftovers in that one.
- The total is an i128, since many large penalties may not fit in an Int.
- The limit on costs counts pairs that are forbidden or have a pinned item too. Each measure has to be within it as well, even if its weight is 0.
- It also counts entries that no item picks, even if a list is empty, and quotes on pairs that are ruled out. An entry or a quote that's beyond the limit by itself is refused as `:costs_too_large`, whatever the weight.
- `:within(n)` with a negative n allows no pair.
- Asking for the cost or the extra cost of an item that doesn't exist is the caller's mistake, and panics.
