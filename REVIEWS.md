# Reviews

## 2027-01-07, at ceafdd9 (after pins)
No wrong answer, panic or hang was found. Two kinds of problem break the limit on the extra costs' memory. Times and sizes are from a `stet build` on four cores.

### Bugs
Both break rule 8 in NOTES.md, which README.md puts as "no more than one cost table may, apart from about 1 KB for each item and a copy of the quotes". A cost table may take 8 bytes a pair. The answers were right.

1. **`ExtraCosts` can take over 3 KB an item when the left list is short and the right one is long.**
   - Input: 100 left items with penalty 1,000,000,000, and 200,000 right items with penalty 0. Each item's one attribute is its position, and the one term is their `:distance`. Call `solve`, and then `ExtraCosts`.
   - Right: at most 160 MB for the pairs and 200 MB for the items, so 360 MB.
   - Seen: the program's peak rose from 141 MB after `solve` to 758 MB, or to 625 MB on one core. With 50,000 right items it rose from 38 MB to 199 MB, where 90 MB is allowed.
2. **`ExtraCosts` takes more than it may when many pairs are forbidden.** The rule lets off a copy of the tables and quotes, but not of the forbidden pairs.
   - Input: 4,000 items a side, with penalty 10,000. Left item i has the attribute 7919·i mod 10,007, right item j has 4001·j mod 10,007, and the one term is their `:distance`. Every pair with an even i + j is forbidden. Call `solve`, and then `ExtraCosts`.
   - Right: at most 128 MB for the pairs and 8 MB for the items, so 136 MB.
   - Seen: the peak rose from 438 MB after `solve` to 614 MB, so by 176 MB, and nearly all of that was still held after the call.

### Known gaps, for the owner to decide
README.md or NOTES.md names each of these.
- **Widely spread penalties make `solve` slow, and priorities give just those.** With 10,000 points a side in a plane, and a penalty of 1,000,000 times each item's rank, it took 7.6 s. It took 18 s with penalties spread over 10¹⁷. A full table of 5,000 a side took 7 s with them spread over 10⁹ and 14 s over 10¹⁷, against 2 s with equal ones.
- **`all` is cubic for lists that match closely.** For two equal lists with eight attributes, it took 5 s at 3,000 a side and 38 s at 6,000, where `solve` and `ExtraCosts` together took 0.13 s.
- **`check` rejects a cheapest answer whose leftovers aren't in rising order,** though it takes pairs in any order. That could trip a caller who brings an answer from another solver. The flaw's text does mention the order.
- **A pin on a pair that's ruled out refuses the whole problem** (the first open question in NOTES.md). So a courier who's already on the way, but no longer meets a requirement, stops the round until the caller deals with that pair. The refusal names the pin.

### What was tried
- About 6.5 million drawn problems of up to 600 a side, and about 1,000 of up to 4,000. They mixed every measure and relation, tables with blanks, quotes, forbidden pairs, and from no pins to all. They had empty lists, ties, negative amounts, and amounts at the limits of 32-bit lanes and of ±10¹⁷. Nothing panicked, the pairs were in order, and no unpinned pair saved nothing. Shuffling the pins, quotes and forbidden pairs, and listing each pin twice, changed no answer.
- For those of up to 600 a side, `all` agreed with `of_left` from other valid prices, including pins' prices split near the ends of an Int. Sampled extra costs equaled solving again with that pair pinned.
- About 250 large problems, for time and memory: 20 shapes of full table at 5,000 a side, 12 of quotes at 20,000, and 13 of formulas at 10,000 and up to 20 by 500,000. Apart from the widely spread penalties above, each was solved in under 4 s, and no table or list of quotes took 0.7 GB.
- A new program with pins, `must terminate` and `must only panic explicitly` was proved and released. Each of its seven refusals named the right pins.
