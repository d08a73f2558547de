# pairing
Pairs two lists, such as workers and jobs, at the lowest total cost. Costs come from formulas, or from your own tables and quotes. Pairs can be forbidden or pinned, and any item can be left over for a penalty. Each answer comes with prices that show that nothing is cheaper, and you can ask what forcing any other pair would add.

Add it to your program with `stet add DIR local/pairing`, where DIR is this folder. Your program needs no proof of its own to be released, and may say `must terminate` or `must only panic explicitly`, but not `must not panic`. Its first `stet prove` or `stet release` proves part of the package again, which takes a minute or two.

```stet
import local/pairing { ExtraCosts, Item, Pair, Problem, Requirement, Term }

// The attributes are a place along a road, and a skill level.
fn item(place: Int, level: Int) -> Item { Item { attributes: [place, level], penalty: 100 } }

fn main() {
  problem = Problem(
    [item(0, 2), item(4, 2)],  // The workers are the left list,
    [item(3, 1), item(7, 2), item(5, 9)],  // and the jobs are the right one.
    [Term { measure: :distance, left: 0, right: 0, weight: 10 }],
    requirements: [Requirement { left: 1, relation: :at_least, right: 1 }],
  )

  answer = pairing.solve(problem)
  for pair in answer.pairs { Console.print("{pair.left} does {pair.right}") }  // 0 does 0, 1 does 1
  Console.print("{answer.right_leftovers} left over, total {answer.total}")  // [2], and 160

  if ExtraCosts(problem, answer).of_pair(Pair { left: 1, right: 0 }) is some(extra) {
    Console.print("worker 1 on job 0 would add {extra}")  // 20
  }
}
```

demo/main.stet is a longer example: `stet build demo/main.stet -o tmp/demo && tmp/demo`.

## Describing a problem
`Problem(left, right, terms, requirements, forbidden, tables, quotes, quoted_only, pinned)` needs only its first three arguments. It fails with an `InvalidProblem` if it names a missing attribute, item, row or column, if a table's rows differ in length, if a pair is quoted twice, if a pin can't be kept, or if its amounts are too large.

- An **item** has whole-number attributes, and a penalty for leaving it unpaired. The two lists needn't have the same length or the same attributes.
- A pair's cost is the sum of its terms, its weighted entries and its quote. Each **term** is a weight times a measure of one attribute from each item: `:distance`, `:squared_distance`, `:excess` (how far left is above right), `:shortfall` (how far below), `:mismatch` (1 if they differ) or `:product`.
- A **requirement** compares one attribute from each item, and every pair has to pass it: `:equal`, `:different`, `:at_least`, `:at_most`, `:within(n)`, `:has_bits_of` or `:bits_are_in`. The last two are for sets, such as skills.
- **forbidden** lists single pairs to rule out.
- A **table** is `Table(rows, left, right, weight)`. The left item's attribute at `left` picks the row, and the right item's at `right` picks the column, counted from 0. The weight times that entry is added to the pair's cost. An entry that's `none` is a blank, which rules the pair out even if the weight is 0. `Table(…)` reads every entry once, and its copies share its rows, so keep one to use it in several problems. Each of those only takes time for the entries that it picks. New rows need a new `Table(…)`, and putting other rows into a table that's already made may panic.
- A **quote** is an amount that's added to one pair's cost. It can't bring in a pair that's ruled out. With `quoted_only`, a pair that has no quote isn't allowed.
- **pinned** lists pairs that have to be made, in any order. Each is made at its usual cost, even if leaving both items over would be cheaper, and no other pair with either item is allowed. A pin is refused if its pair is ruled out, or if it shares an item with a different pin.

Attributes, weights, penalties, entries and quotes may be negative. Penalties, entries, quotes and costs have to be within ±10¹⁷ (`max_amount`). The bound on costs adds up each term at its largest, each table's weight times its largest entry, picked or not, and the largest quote, all by size.

```stet
import local/pairing { Item, Pair, Problem, Quote, Table }

fn in_zone(zone: Int, penalty: Int) -> Item { Item { attributes: [zone], penalty } }

fn main() {
  couriers = [0, 1].map(zone => in_zone(zone, 0))
  orders = [0, 1, 2].map(zone => in_zone(zone, 100))

  // Minutes from a courier's zone to an order's, at 2 a minute. No road leads from 1 to 2.
  roads = Table([[4, 9, 7], [3, 20, none]], left: 0, right: 0, weight: 2)
  show(Problem(couriers, orders, [], tables: [roads]))  // 0 takes 2, 1 takes 0, total 120

  // A bonus for keeping last round's courier on order 1.
  kept = Quote { pair: Pair { left: 0, right: 1 }, amount: -10 }
  with_bonus = Problem(couriers, orders, [], tables: [roads], quotes: [kept])
  show(with_bonus)  // 0 takes 1, 1 takes 0, total 114

  // Only pairs that have a bid may be made.
  bid = Quote { pair: Pair { left: 1, right: 1 }, amount: 30 }
  show(Problem(couriers, orders, [], quotes: [bid], quoted_only: true))  // 1 takes 1, total 230
}

fn show(problem: Problem) {
  answer = pairing.solve(problem)
  pairs = answer.pairs.map(pair => "{pair.left} takes {pair.right}")
  Console.print("{pairs.join(", ")}, total {answer.total}")
}
```

A pin keeps a pair that's already settled, and the other items are paired around it:

```stet
import local/pairing { ExtraCosts, Item, Pair, Problem, Table }

fn main() {
  problem = Problem(
    [0, 1].map(zone => Item { attributes: [zone], penalty: 0 }),
    [0, 1, 2].map(zone => Item { attributes: [zone], penalty: 100 }),
    [],
    tables: [Table([[4, 9, 7], [3, 20, none]], left: 0, right: 0, weight: 2)],
    pinned: [Pair { left: 1, right: 1 }],  // Courier 1 is already on the way to order 1.
  )

  answer = pairing.solve(problem)
  pairs = answer.pairs.map(pair => "{pair.left} takes {pair.right}")
  Console.print("{pairs.join(", ")}, total {answer.total}")  // 0 takes 0, 1 takes 1, total 148

  if ExtraCosts(problem, answer).of_pair(Pair { left: 0, right: 2 }) is some(extra) {
    Console.print("courier 0 on order 2 would add {extra}")  // 6, with the pin kept
  }
}
```

## Calls
| Call | What it gives |
|-|-|
| `solve(problem)` | An `Answer`: the pairs, each side's leftovers, the total, and a price for every item |
| `check(problem, answer)` | Nothing, or it fails with the `Flaw` in the answer, which may come from anywhere |
| `problem.cost(pair)`, `problem.allows(pair)` | One pair's cost, even if it isn't allowed, with a blank as 0, and whether it may be made |
| `ExtraCosts(problem, answer)` | A value for the next three calls. It fails as `check` does |
| `.of_pair(pair)` | How much the best total rises if that pair has to be made as well as the pins, or none if it isn't allowed |
| `.of_left(left)` | The same for one left item with every right item, in the same time as `of_pair` |
| `.all()` | The same for every pair, on all cores |

The prices add up to the total. None is above its item's penalty, unless that item is pinned, and no allowed pair costs less than its two prices. So every pairing that keeps the pins costs at least their sum, which anyone can confirm with two nested loops. A pin's two prices add up to its cost, and how that's split means nothing.

## Speed
Vector loops build the full cost matrix, and scan its rows. Each scan keeps a shortlist of the row's best columns, and most steps only read that. An auction estimates the prices, and the Hungarian method finishes from them. The auction stops soon after it has the best pairing, so a finer unit adds few rounds or none. The extra costs need no matrix: they're distances in a graph, which can usually be cut down to a few edges for each item. `ExtraCosts` keeps a copy of the problem, which shares its tables, quotes and forbidden pairs, and makes up to two proved passes over every pair, one of which is `check`.

These times are for the nine workloads in bench/, on four cores of a 2 GHz Xeon with AVX-512. With only AVX2, add about a quarter. The slow end of `solve` is where hundreds of pairs tie for an item's best, or where many items compete for too few partners.

| Items in each list | `solve` | `check` | `ExtraCosts` | `of_left` |
|-|-|-|-|-|
| 1,000 | 2 to 30 ms | under 1 ms | 2 to 10 ms | under 1 ms |
| 4,000 | 20 to 400 ms | 1 to 2 ms | 10 to 90 ms | under 1 ms |
| 10,000 | 0.1 to 3 s | 5 to 15 ms | 50 ms to 1.1 s | up to 2 ms |

A full table for 5,000 a side is solved in 0.2 to 2 s, and the whole program takes 0.35 to 0.7 GB. For 20,000 a side with ten quotes each and quoted pairs only, it's about 0.3 s and under 0.2 GB. `ExtraCosts` then takes up to 0.4 s. Those are the shapes in bench/listed.stet, and the hardest others that were tried took up to 4 s.

A thousand problems of ten items a side that share a table of 5,000 by 5,000 are described and solved in under 0.1 s in all.

Pinned items are left out of the cost matrix and the search, so each pin makes those smaller. `check` still goes over every pair.

Three kinds of problem are slower than those:
- **Long chains of ties, or many items that are nearly alike, with large costs.** A charge for lateness along a line makes such a chain, and it's slowest with an item that gets no partner. `solve` takes up to 4 s at 5,000 a side, and up to 14 s at 10,000. If all of one list's items are just alike, 10,000 a side take 0.4 s with small costs, and about 2 s with large ones.
- **Penalties that differ from item to item by far more than costs do.** At 10,000 a side, `solve` takes 3 to 6 s if they're spread over 10⁹, and 4 to 20 s if they're spread over 10¹⁷.
- **Lists that match closely,** so that nearly every item has one clearly best partner. Their graph can't be cut down, so each `of_left` goes over every pair again, which takes 35 to 120 ms at 10,000 a side. `all` can take 12 s at 3,000 a side, and grows with the cube of the size.

The cost matrix takes up to 2 bytes for each possible pair, or 4 to 8 if items that are alike have costs more than 65,534 apart. So 10,000 items a side take from 0.2 to 0.8 GB. Your own tables take 9 bytes an entry, and quotes take 24 bytes each. If the items pick at least an entry for every four pairs in one of your tables, `solve` builds a second cost matrix, for the other side. `ExtraCosts` takes no more than one cost matrix may, which is 8 bytes a pair, apart from about 1 KB for each item and a copy of the quotes. Small problems were measured at up to 3 MB over that. The result of `all` takes 16 bytes a pair, and working it out can take about as much again. The arithmetic is in 32 bits while the attributes and weights fit that, and the largest cost and each side's largest penalty add up to less than 2³⁰. Otherwise it's in 64 bits, and takes about half as long again.

To time it yourself: `stet build bench/main.stet -o tmp/bench && tmp/bench 4000`. bench/day.stet plays six rounds of dispatch and staffing, with up to 5,000 items a side, in 0.4 to 0.7 s and 70 MB.

## What's proved
model/meaning.stet says what the words here mean. In particular, a *pairing* has every pinned pair. The proofs cover the vector loops that they rest on, in both widths. They assume that memory doesn't run out, and that a parallel loop gives a plain loop's result.

**Proved.**
- **The checker.** It never panics on any answer. It accepts one just when all of these hold, and then no pairing costs less:
  - Every pinned pair is made, and no item is used twice.
  - No pair is forbidden, breaks a requirement, has a blank or lacks a quote that it needs.
  - The leftovers are just the unpaired items, in rising order.
  - The total is what those pairs and leftovers cost.
  - The prices are as described under Calls.
- **The extra costs.** Each one that `of_pair`, `of_left` or `all` returns is exact: some pairing with that pair costs that much more than the best, and none with it costs less. It's none just when the pair isn't allowed. `ExtraCosts` refuses just the answers that `check` does.
- **The problem.** `Problem(…)` keeps just the items, terms, requirements, forbidden pairs, tables, quotes and pins that it's given, with the quotes put in order. It never panics. It refuses nothing but a missing attribute, item, row or column, rows that differ in length, a pair that's quoted twice, a pin that's ruled out or shares an item with another, or an amount beyond ±10¹⁷: a penalty, a measure, an entry, or the bound on costs. A problem that's accepted has none of those faults in its tables, quotes and pins, and no pair's cost is beyond ±10¹⁷.
- **One pair.** `cost` is exactly the pair's terms, its weighted entries and its quote. `allows` is true just when nothing rules the pair out and neither item is pinned to another. No table, quote or pin allows a pair that wouldn't be allowed without them. Neither call panics for items that exist.
- **No call runs forever.** Each one returns, fails or panics. That sets no limit on its time.

**Checked on every call.** The solver's search isn't proved. `solve` runs the checker on its answer, and would panic rather than return one that it rejects. So it's proved that any answer it returns passes the checker, and that no pairing costs less. It would also panic rather than search in circles. For lists that match closely, the search for extra costs isn't proved either. A proved pass checks its distances, and it would panic rather than return a wrong one.

**Only tested.**
- That `solve` and the extra costs don't panic. The proofs only say that what they return is right. Totals are compared with an exhaustive search and a textbook solver, and extra costs with solving again and with a plain search over every pair. One test has a list of 40,000 items, test/large.sh solves problems of 3,001 a side, and test/rounds.sh compares the six rounds with their known answers.
- That a program which adds the package can be proved and released. test/readme.sh releases the three examples above, and test/every_call.sh releases one that makes every call, with small and large amounts, tables, quotes and pins, and compares its extra costs with solving again. slow/programs.sh releases six that each make a few calls.
- That the solver's scans don't overflow, which could cause a panic or a slow run but never a wrong result. Tests go right up to the limit of 32-bit arithmetic, and expect just what 64 bits give.
- That a problem always gets the same answer. test/cores.sh compares runs on different numbers of cores, and AVX-512 with AVX2 where the machine has both.
- That the extra costs take no more memory than the cost matrix may, and a copy of the tables and quotes. test/memory.sh measures 58 problems of 4,000 a side. test/lopsided.sh and test/overruns.sh measure 51 more, from 2,000 a side to 1,000,000 by 32, with from none to all of their pairs forbidden.
- The time and memory that large tables and long lists of quotes take. test/listed.sh solves eleven such problems, two of them with pins.
- That an item with no partner, items that are alike or a finer unit don't turn seconds into minutes. test/waits.sh times ten such problems, and test/patterns.sh a hundred drawn ones.
- That entries which no item picks take no time. test/shared_table.sh times every call with large tables and a small one.
- Which fault, flaw or pin a refusal names, and that `Problem(…)` refuses a bound on costs that's beyond the limit only because the terms are each at their largest for different pairs.
- That `solve` lists its pairs in order, and makes none that saves nothing unless it's pinned.
