# Reviews

## 2027-01-07, at ceafdd9 (after pins)
No wrong answer, panic or hang was found. Two kinds of problem break the limit on the extra costs' memory. Times and sizes are from a `stet build` on four cores.

### Bugs
Both break rule 8 in NOTES.md, which README.md puts as "no more than one cost table may, apart from about 1 KB for each item and a copy of the quotes". A cost table may take 8 bytes a pair. The answers were right.

1. **`ExtraCosts` can take over 3 KB an item when the left list is short and the right one is long.**
   - Input: 100 left items with penalty 1,000,000,000, and 200,000 right items with penalty 0. Each item's one attribute is its position, and the one term is their `:distance`. Call `solve`, and then `ExtraCosts`.
   - Right: at most 160 MB for the pairs and 200 MB for the items, so 360 MB.
   - Seen: the program's peak rose from 141 MB after `solve` to 758 MB, or to 625 MB on one core. With 50,000 right items it rose from 38 MB to 199 MB, where 90 MB is allowed.
2. **`ExtraCosts` takes more than it may when many pairs are forbidden.** The rule lets off a copy of the tables and quotes, but not of the forbidden pairs.
   - Input: 4,000 items a side, with penalty 10,000. Left item i has the attribute 7919·i mod 10,007, right item j has 4001·j mod 10,007, and the one term is their `:distance`. Every pair with an even i + j is forbidden. Call `solve`, and then `ExtraCosts`.
   - Right: at most 128 MB for the pairs and 8 MB for the items, so 136 MB.
   - Seen: the peak rose from 438 MB after `solve` to 614 MB, so by 176 MB, and nearly all of that was still held after the call.

### Known gaps, for the owner to decide
README.md or NOTES.md names each of these.
- **Widely spread penalties make `solve` slow, and priorities give just those.** With 10,000 points a side in a plane, and a penalty of 1,000,000 times each item's rank, it took 7.6 s. It took 18 s with penalties spread over 10¹⁷. A full table of 5,000 a side took 7 s with them spread over 10⁹ and 14 s over 10¹⁷, against 2 s with equal ones.
- **`all` is cubic for lists that match closely.** For two equal lists with eight attributes, it took 5 s at 3,000 a side and 38 s at 6,000, where `solve` and `ExtraCosts` together took 0.13 s.
- **`check` rejects a cheapest answer whose leftovers aren't in rising order,** though it takes pairs in any order. That could trip a caller who brings an answer from another solver. The flaw's text does mention the order.
- **A pin on a pair that's ruled out refuses the whole problem** (the first open question in NOTES.md). So a courier who's already on the way, but no longer meets a requirement, stops the round until the caller deals with that pair. The refusal names the pin.

### What was tried
- About 6.5 million drawn problems of up to 600 a side, and about 1,000 of up to 4,000. They mixed every measure and relation, tables with blanks, quotes, forbidden pairs, and from no pins to all. They had empty lists, ties, negative amounts, and amounts at the limits of 32-bit lanes and of ±10¹⁷. Nothing panicked, the pairs were in order, and no unpinned pair saved nothing. Shuffling the pins, quotes and forbidden pairs, and listing each pin twice, changed no answer.
- For those of up to 600 a side, `all` agreed with `of_left` from other valid prices, including pins' prices split near the ends of an Int. Sampled extra costs equaled solving again with that pair pinned.
- About 250 large problems, for time and memory: 20 shapes of full table at 5,000 a side, 12 of quotes at 20,000, and 13 of formulas at 10,000 and up to 20 by 500,000. Apart from the widely spread penalties above, each was solved in under 4 s, and no table or list of quotes took 0.7 GB.
- A new program with pins, `must terminate` and `must only panic explicitly` was proved and released. Each of its seven refusals named the right pins.

## 2027-01-07, at c76bfd0 (a second look, at patterned input and other ways of calling)
No wrong answer or panic was found. Two kinds of problem take minutes where seconds would do, and a third takes nearly one. Times are from four cores. The code hasn't changed, so the two bugs above still stand.

### Bugs
Within each list, every item has the same penalty, so none of these is the slow case that NOTES.md allows.

1. **One item with no allowed partner can take `solve` from a second to four minutes.**
   - Input: 5,000 items a side, each with its position as its attribute and penalty 10¹⁰, and no terms. A table at weight 1,000,000 has max(j − i, 0) in row i and column j, as a charge for lateness would, except that row 0 is all blanks.
   - Right: 4,999 pairs and total 2·10¹⁰, in "a few seconds", which NOTES.md promises for a full table of this size.
   - Seen: that answer after 234 s, in a released program. With row 0 filled in like the others, it took 1 s. At weight 100 and penalty 1,000,000, it took 19 s against 0.5 s.
   - It needs no table. With a `:shortfall` term at weight 1,000,000 in its place, and an `:equal` requirement that only left item 0 can't meet, it took 86 s against 0.5 s.
2. **A small problem takes as long as its whole shared table, however few entries it picks.**
   - Input: make one `Table` of 5,000 rows and columns, with (31·i·j + 7·i² + 13·j²) mod 10,007 in row i and column j. For each k from 0 to 999, describe and solve a problem with that table and ten items a side, whose attributes are 0 to 9 and whose penalties are 10,000 + k.
   - Right: seconds at most for all of them, since each has 100 pairs and the table never changes. README.md says to keep one `Table` "to use it in several problems", as a dispatcher with a city's road times would, and names no cost for that.
   - Seen: 204 s, or 0.2 s a problem, in a released program. With just the table's first ten rows and columns, it took 0.03 s in all, and the totals added up to the same.
3. **`solve` is slow when the left items are alike and costs are large,** as with couriers at one depot.
   - Input: 5,000 left items with penalty 5·10¹⁰, and 5,000 right ones with penalty 0. Left item i has the attributes (0, i), except that item 0 has (1, 0). Right item j has (j, j). The terms are the first attributes' `:squared_distance` at weight 1,000, and the second ones' `:distance` at weight 10.
   - Right: a few seconds. README.md gives 4.5 s at 10,000 a side as the slow end for ties, and this is neither of its two slower kinds.
   - Seen: 53 s.
   - The unit alone matters too. Take 10,000 left items at 0, right items at 0 to 9,999, their `:distance` at weight w, and every penalty 100,000·w. That took 1.7 s for w = 1, 26 s for 10,000 and 57 s for 10¹².

The first memory bug above also shows when the left list is the long one. Take 1,000,000 left items at (7919·i mod 10,007, 4001·i mod 10,009), 32 right ones at (0, 0), a `:distance` term for each axis, and every penalty 10⁹. `ExtraCosts` raised the peak from 239 MB to 2,200 MB, where a rise of about 1,260 MB is allowed.

### What was tried
- About 8,000 patterned problems of about 1,500 a side, ranked by time, and some of the slowest again at 5,000. Their attributes ran in steps, repeats, reversals and powers of two, or had one odd item. About 100 more were written by hand: chains, bands, triangles, depots, one huge quote, 512 terms, 1 by 1,000,000, and quotes for 100,000 a side.
- About 6,000 patterned problems of 24 to 112 a side, in which one or two items had all their pairs forbidden, against a separate textbook solver in Python. Every total agreed, and so did three extra costs from each.
- About 3,000 such problems of about 1,000 a side, on one core and on three. The pairs, totals and left prices were the same, and no pair saved nothing.
- 64 problems that share a table, solved at once from tasks and from a parallel loop, and in a canceled task. Their answers and extra costs were those of solving them in turn.
- Six new programs were proved and released. Among them, one keeps problems, answers and extra costs in a map, one only asks for a cost, one gives `ExtraCosts` its own answer and never solves, and one has generated and simulated tests of its own.
