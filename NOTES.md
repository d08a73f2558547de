# Notes

## Rules that must always hold
1. No item is used twice, and every item is either in a pair or listed as a leftover.
2. A pair that isn't allowed never appears, however much it would save. No entry, quote or pin brings in a pair that's forbidden, breaks a requirement, has a blank, or lacks a quote that it needs.
3. Every answer has every pinned pair, and no other pair that has a pinned item is allowed.
4. A pair's cost is exactly its terms, its weighted entries and its quote, whether or not it's pinned.
5. The total is what the pairs and leftovers really cost, and no other pairing that keeps the pins costs less. It equals a plain solver's exactly.
6. The checker accepts the prices that come with an answer, and no prices can make it accept an answer that drops a pin, or isn't the cheapest of those that keep them.
7. The extra cost of forcing a pair is exactly what solving again with that pair fixed and the pins kept would add, in a released program too. It's never just the lower bound that the prices give.
8. Large numbers never give a wrong answer. A problem is either refused at the start or solved exactly.
9. No call runs forever.
10. An item with no partner, items that are alike, or a finer unit doesn't turn seconds of solving into minutes.
11. Once a table is made, a problem's time doesn't depend on the entries that it doesn't pick.
12. The extra costs take no more memory than the solver's cost matrix (SPEC.md's "full cost table") may, apart from a little for each item, from one copy of the caller's tables and quotes, and from `all`, whose result has every pair. That holds whatever the lists' lengths, and however many pairs are forbidden.
13. A program that uses the package as README.md describes can be proved and released, with no change to the package and no proof of its own.

## Other rules
- An item has to have the attribute that a table names, and a table's rows have to be of one length, even if a list is empty. Only the rows and columns that items pick are let off then.
- A table that's built from its fields, and not by `Table(…)` or from one that was, is read in full by each problem that uses it.
- The limit on costs counts pairs that are ruled out, their quotes too, and a table's entries even if a list is empty. Each measure, entry and quote also has to be within the limit by itself, whatever its weight. All of those are refused as `:costs_too_large`.
- `:within(n)` with a negative n allows no pair.
- The same pin listed twice counts once.
- When several pairings tie, which one a problem gets isn't promised, but it doesn't depend on the order in which the quotes and pins are listed. Nor is it promised which of the many valid sets of prices comes with it, and prices may be negative.
- A scan of the cost matrix may skip blocks that can't matter, and blocks with no allowed pair take no room.
- An auction that takes more than 10,000 turns for each item is dropped, and the Hungarian method starts from nothing. That's slower, but the total is the same.
- Asking for the cost or the extra cost of an item that doesn't exist is the caller's mistake, and panics.
