# pairing
This Stet package pairs the items of two lists, such as workers and jobs, at the lowest total cost. Taking the cheapest pair first often gives a poor total, so it finds the pairing that's cheapest overall.

Costs come from formulas, or from your own tables and quotes. Pairs can be forbidden or pinned, and any item can be left over for a penalty. Each answer comes with prices that show that nothing is cheaper, and you can ask what forcing any other pair would add.

## Solving a problem
Add the package to your program with `stet add DIR local/pairing`, where DIR is this folder. Then describe a `Problem`, and pass it to `solve`. This program pairs two workers with two of three jobs:

```stet
import local/pairing { ExtraCosts, Item, Pair, Problem, Requirement, Term }

// The attributes are a place along a road, and a skill level.
fn item(place: Int, level: Int) -> Item { Item { attributes: [place, level], penalty: 100 } }

fn main() {
  problem = Problem(
    [item(0, 2), item(4, 2)],  // The workers are the left list,
    [item(3, 1), item(7, 2), item(5, 9)],  // and the jobs are the right one.
    [Term { measure: :distance, left: 0, right: 0, weight: 10 }],
    requirements: [Requirement { left: 1, relation: :at_least, right: 1 }],
  )

  answer = pairing.solve(problem)
  for pair in answer.pairs { Console.print("{pair.left} does {pair.right}") }
  Console.print("{answer.right_leftovers} left over, total {answer.total}")

  if ExtraCosts(problem, answer).of_pair(Pair { left: 1, right: 0 }) is some(extra) {
    Console.print("worker 1 on job 0 would add {extra}")
  }
}
```

Save it as src/main.stet, and `stet run src/main.stet` prints this:

```text
0 does 0
1 does 1
[2] left over, total 160
worker 1 on job 0 would add 20
```

Items go by their positions in their lists, counted from 0. Each of the two pairs costs 30, and job 2, which neither worker has the skill for, adds its penalty of 100. Worker 1 on job 0 is the cheapest single pair, but it would send worker 0 much further.

demo/main.stet is a longer example, which `stet run demo/main.stet` runs.

Your program needs no proof of its own to be released. It may say `must terminate` or `must only panic explicitly`, but not `must not panic`. Its first `stet prove` or `stet release` proves part of the package again, which takes a minute or two.

## What's proved and what's only tested
Here a *pairing* uses no item twice, has only pairs that are allowed, and has every pinned pair. model/meaning.stet defines these words exactly. The proofs cover the vector loops that they rest on, in both 32 and 64 bits. They assume that memory doesn't run out, and that a parallel loop gives a plain loop's result.

### Proved
- **The checker accepts only a cheapest answer.** `check` never panics on any answer. It accepts one just when all of these hold, and then no pairing costs less:
  - Every pinned pair is made, and no item is used twice.
  - No pair is forbidden, breaks a requirement, has a blank or lacks a quote that it needs.
  - The leftovers are just the unpaired items, in rising order.
  - The total is what those pairs and leftovers cost.
  - The prices add up to the total. None is above its item's penalty, unless that item is pinned, and no allowed pair costs less than its two prices.
- **Every extra cost that's returned is exact.** Some pairing with that pair costs that much more than the best, and none with it costs less. The extra cost is none just when the pair isn't allowed. `ExtraCosts` refuses just the answers that `check` does.
- **A problem is what you described.** `Problem(…)` keeps just the items, terms, requirements, forbidden pairs, tables, quotes and pins that it's given, with the quotes put in order. It never panics, and it refuses a problem only for a fault that's listed under [Refusals and limits](#refusals-and-limits). A problem that's accepted has none of those faults in its tables, quotes and pins, and no pair's cost is beyond ±10¹⁷.
- **Each pair has the right cost, and is allowed just when it should be.** `cost` is exactly the pair's terms, its weighted entries and its quote. `allows` is true just when nothing rules the pair out and neither item is pinned to another. No table, quote or pin allows a pair that wouldn't be allowed without them. Neither call panics for items that exist.
- **No call runs forever.** Each one returns, fails or panics. That sets no limit on its time.

### Checked on every call
The solver's search isn't proved. `solve` runs the checker on its answer, and would panic rather than return one that the checker rejects. So it's proved that no pairing costs less than an answer that it returns. It would also panic rather than search in circles.

For lists that match closely, the search for extra costs isn't proved either. A proved pass checks what it finds, and the call would panic rather than return a wrong extra cost.

### Only tested
- `solve` and the extra costs don't panic. Tests compare totals with an exhaustive search and a textbook solver, and extra costs with solving again.
- The solver's scans don't overflow. An overflow could cause a panic or a slow run, but never a wrong result.
- A problem always gets the same answer, on any number of cores and with either AVX-512 or AVX2.
- `solve` lists its pairs in order, and makes none that saves nothing unless it's pinned.
- A refusal or a flaw names the right fault, item or pin.
- A bound on costs that's beyond the limit is refused even if the terms are each at their largest for different pairs.
- A program that adds the package can be proved and released, and this page's examples print what's shown.
- The extra costs stay within the memory that's promised under [Memory](#memory).
- A full table for 5,000 items a side, or 20,000 a side with ten quotes each and quoted pairs only, is solved in seconds and in under 1 GB.
- An item with no partner, items that are alike or a finer unit doesn't turn seconds of solving into minutes.
- Entries that no item picks take no time, once their table is made.

## Describing a problem
`Problem(left, right, terms, requirements, forbidden, tables, quotes, quoted_only, pinned)` needs only its first three arguments. A pair's cost is the sum of its terms, its weighted entries and its quote.

- An **item** has whole-number attributes, and a penalty for leaving it unpaired. The two lists needn't have the same length or the same attributes.
- A **term** is a weight times a measure of one attribute from each item: `:distance`, `:squared_distance`, `:excess` (how far left is above right), `:shortfall` (how far below), `:mismatch` (1 if they differ) or `:product`.
- A **requirement** compares one attribute from each item, and every pair has to pass it: `:equal`, `:different`, `:at_least`, `:at_most`, `:within(n)`, `:has_bits_of` or `:bits_are_in`. The last two are for sets, such as skills.
- **forbidden** lists single pairs to rule out.
- A **table** is `Table(rows, left, right, weight)`. The left item's attribute at `left` picks the row, and the right item's at `right` picks the column, counted from 0. The weight times that entry is added to the pair's cost. An entry that's `none` is a blank, which rules the pair out even if the weight is 0. `Table(…)` reads every entry once, and its copies share its rows, so keep one to use it in several problems. Each of those only takes time for the entries that it picks. New rows need a new `Table(…)`, and putting other rows into a table that's already made may panic.
- A **quote** is an amount that's added to one pair's cost. It can't bring in a pair that's ruled out. With `quoted_only`, a pair that has no quote isn't allowed.
- **pinned** lists pairs that have to be made, in any order. Each is made at its usual cost, even if leaving both items over would be cheaper, and no other pair with either item is allowed. A pin is refused if its pair is ruled out, or if it shares an item with a different pin.

Every problem that's accepted has an answer, since items can be left over. Only a pin can require an item to have a partner, but a large penalty comes to the same thing.

This program takes its costs from a table and from quotes:

```stet
import local/pairing { Item, Pair, Problem, Quote, Table }

fn in_zone(zone: Int, penalty: Int) -> Item { Item { attributes: [zone], penalty } }

fn main() {
  couriers = [0, 1].map(zone => in_zone(zone, 0))
  orders = [0, 1, 2].map(zone => in_zone(zone, 100))

  // Minutes from a courier's zone to an order's, at 2 a minute. No road leads from 1 to 2.
  roads = Table([[4, 9, 7], [3, 20, none]], left: 0, right: 0, weight: 2)
  show(Problem(couriers, orders, [], tables: [roads]))  // 0 takes 2, 1 takes 0, total 120

  // A bonus for keeping last round's courier on order 1.
  kept = Quote { pair: Pair { left: 0, right: 1 }, amount: -10 }
  with_bonus = Problem(couriers, orders, [], tables: [roads], quotes: [kept])
  show(with_bonus)  // 0 takes 1, 1 takes 0, total 114

  // Only pairs that have a bid may be made.
  bid = Quote { pair: Pair { left: 1, right: 1 }, amount: 30 }
  show(Problem(couriers, orders, [], quotes: [bid], quoted_only: true))  // 1 takes 1, total 230
}

fn show(problem: Problem) {
  answer = pairing.solve(problem)
  pairs = answer.pairs.map(pair => "{pair.left} takes {pair.right}")
  Console.print("{pairs.join(", ")}, total {answer.total}")
}
```

A pin keeps a pair that's already settled, and the other items are paired around it:

```stet
import local/pairing { ExtraCosts, Item, Pair, Problem, Table }

fn main() {
  problem = Problem(
    [0, 1].map(zone => Item { attributes: [zone], penalty: 0 }),
    [0, 1, 2].map(zone => Item { attributes: [zone], penalty: 100 }),
    [],
    tables: [Table([[4, 9, 7], [3, 20, none]], left: 0, right: 0, weight: 2)],
    pinned: [Pair { left: 1, right: 1 }],  // Courier 1 is already on the way to order 1.
  )

  answer = pairing.solve(problem)
  pairs = answer.pairs.map(pair => "{pair.left} takes {pair.right}")
  Console.print("{pairs.join(", ")}, total {answer.total}")  // 0 takes 0, 1 takes 1, total 148

  if ExtraCosts(problem, answer).of_pair(Pair { left: 0, right: 2 }) is some(extra) {
    Console.print("courier 0 on order 2 would add {extra}")  // 6, with the pin kept
  }
}
```

### Refusals and limits
`Problem(…)` fails with an `InvalidProblem` in each of these cases:
- The problem names an attribute, an item, a row or a column that's missing.
- A table's rows differ in length.
- A pair is quoted twice.
- A pin is ruled out, or shares an item with a different pin.
- A penalty, a measure, an entry, a quote or the bound on costs is beyond ±10¹⁷, which is `max_amount`.

The bound on costs adds up each term at its largest, each table's weight times its largest entry, picked or not, and the largest quote, all by size. Attributes, weights, penalties, entries and quotes may be negative.

## Calls
| Call | What it gives |
|-|-|
| `solve(problem)` | An `Answer`: the pairs, each side's leftovers, the total, and a price for every item |
| `check(problem, answer)` | Nothing, or it fails with the `Flaw` in the answer, which may come from anywhere |
| `problem.cost(pair)`, `problem.allows(pair)` | One pair's cost, even if it isn't allowed, with a blank as 0, and whether it may be made |
| `ExtraCosts(problem, answer)` | A value for the next three calls. It fails as `check` does |
| `.of_pair(pair)` | How much the best total rises if that pair has to be made as well as the pins, or none if it isn't allowed |
| `.of_left(left)` | The same for one left item with every right item, in the same time as `of_pair` |
| `.all()` | The same for every pair, on all cores |

`solve` lists the pairs in the order of their left items, and the leftovers in rising order. `check` takes the pairs in any order, but wants the leftovers in that one. If a pair costs exactly its two penalties and isn't pinned, `solve` leaves both items over. The total is an i128, since many large penalties may not fit in an Int.

The prices add up to the total. None is above its item's penalty, unless that item is pinned, and no allowed pair costs less than its two prices. So every pairing that keeps the pins costs at least their sum, which anyone can confirm with two nested loops. A pin's two prices add up to its cost, and how that's split means nothing.

## Speed
These times are for the nine workloads in problems/workloads.stet, on four cores of a 2 GHz Xeon with AVX-512. With only AVX2, add about a quarter. The slow end of `solve` is where hundreds of pairs tie for an item's best, or where many items compete for too few partners.

| Items in each list | `solve` | `check` | `ExtraCosts` | `of_left` |
|-|-|-|-|-|
| 1,000 | 2 to 30 ms | under 1 ms | 2 to 10 ms | under 1 ms |
| 4,000 | 20 to 400 ms | 1 to 2 ms | 10 to 90 ms | under 1 ms |
| 10,000 | 0.1 to 3 s | 5 to 15 ms | 50 ms to 1.1 s | up to 2 ms |

A full table for 5,000 a side is solved in 0.2 to 2 s, and the whole program takes 0.35 to 0.7 GB. For 20,000 a side with ten quotes each and quoted pairs only, it's about 0.3 s and under 0.2 GB. `ExtraCosts` then takes up to 0.4 s. Those are the shapes in problems/listed.stet, and the hardest others that were tried took up to 4 s.

A thousand problems of ten items a side that share a table of 5,000 by 5,000 are described and solved in under 0.1 s in all.

Pinned items are left out of the cost matrix and the search, so each pin makes those smaller. `check` still goes over every pair.

### Slow problems
Three kinds of problem are slower than those:
- **Long chains of ties, or many items that are nearly alike, with large costs.** A charge for lateness along a line makes such a chain, and it's slowest with an item that gets no partner. `solve` takes up to 4 s at 5,000 a side, and up to 14 s at 10,000. If all of one list's items are just alike, 10,000 a side take 0.4 s with small costs, and about 2 s with large ones.
- **Penalties that differ from item to item by far more than costs do.** At 10,000 a side, `solve` takes 3 to 6 s if they're spread over 10⁹, and 4 to 20 s if they're spread over 10¹⁷.
- **Lists that match closely,** so that nearly every item has one clearly best partner. Their graph can't be cut down, so each `of_left` goes over every pair again, which takes 35 to 120 ms at 10,000 a side. `all` can take 12 s at 3,000 a side, and grows with the cube of the size.

## Memory
`solve` keeps every pair's cost in a *cost matrix*. That takes up to 2 bytes for each possible pair, or 4 to 8 if items that are alike have costs more than 65,534 apart. So 10,000 items a side take from 0.2 to 0.8 GB. Your own tables take 9 bytes an entry, and quotes take 24 bytes each. If the items pick at least an entry for every four pairs in one of your tables, `solve` builds a second cost matrix, for the other side.

`ExtraCosts` takes no more than one cost matrix may, which is 8 bytes a pair, apart from about 1 KB for each item and a copy of the quotes. Small problems were measured at up to 3 MB over that. The result of `all` takes 16 bytes a pair, and working it out can take about as much again.

## How it works
Vector loops build the cost matrix, and scan its rows. Each scan keeps a shortlist of the row's best columns, and most steps only read that. An auction estimates the prices, and the Hungarian method finishes from them. The auction stops soon after it has the best pairing, so a finer unit adds few rounds or none.

The extra costs need no matrix. They're distances in a graph, which can usually be cut down to a few edges for each item. `ExtraCosts` keeps a copy of the problem, which shares its tables, quotes and forbidden pairs, and makes up to two proved passes over every pair, one of which is `check`.

The arithmetic is in 32 bits while the attributes and weights fit that, and the largest cost and each side's largest penalty add up to less than 2³⁰. Otherwise it's in 64 bits, and takes about half as long again.

## Working on the package
- pairing.stet is all that callers import.
- model/ has the problem, the checker and most of the proofs.
- solver/ has the searches. Start at solver.stet for `solve`, and at forcing.stet for the extra costs.
- test/ has the tests that span several modules, and a module's own tests are beside it. Its scripts build the programs in test/programs/, which try large problems, or release those in test/callers/ as a user would. test/helpers/ has what the .tests files share.
- bench/ has timing tools, which pass no verdict. For example, `stet build bench/main.stet -o tmp/bench && tmp/bench 4000` times the nine workloads. bench/day.stet plays six rounds of dispatch and staffing, with up to 5,000 items a side, in 0.4 to 0.7 s and 70 MB.
- problems/ makes the large problems for both test/ and bench/.

`stet prove --thorough` runs the proofs, and `stet test --thorough --scripts` runs the tests. slow/programs.sh releases six more callers, and has to be run by hand.
