# pairing
Pairs two lists, such as workers and jobs, at the lowest total cost. Pairs can be forbidden, and any item can be left over for a penalty. Each answer comes with prices that show that nothing is cheaper, and you can ask what forcing any other pair would add.

Add it to your program with `stet add DIR local/pairing`, where DIR is this folder.

```stet
import local/pairing { ExtraCosts, Item, Pair, Problem, Requirement, Term }

// The attributes are a place along a road, and a skill level.
fn item(place: Int, level: Int) -> Item { Item { attributes: [place, level], penalty: 100 } }

fn main() {
  problem = Problem(
    [item(0, 2), item(4, 2)],  // The workers are the left list,
    [item(3, 1), item(7, 2), item(5, 9)],  // and the jobs are the right one.
    [Term { measure: :distance, left: 0, right: 0, weight: 10 }],
    requirements: [Requirement { left: 1, relation: :at_least, right: 1 }],
  )

  answer = pairing.solve(problem)
  for pair in answer.pairs { Console.print("{pair.left} does {pair.right}") }  // 0 does 0, 1 does 1
  Console.print("{answer.right_leftovers} left over, total {answer.total}")  // [2], and 160

  if ExtraCosts(problem, answer).of_pair(Pair { left: 1, right: 0 }) is some(extra) {
    Console.print("worker 1 on job 0 would add {extra}")  // 20
  }
}
```

demo/main.stet is a longer example: `stet build demo/main.stet -o tmp/demo && tmp/demo`.

## Describing a problem
`Problem(left, right, terms, requirements, forbidden)` fails with an `InvalidProblem` if it names a missing attribute or item, or if its amounts are too large. The last two arguments are optional.

- An **item** has whole-number attributes, and a penalty for leaving it unpaired. The two lists needn't have the same length or the same attributes.
- A pair's cost is the sum of the **terms**. Each is a weight times a measure of one attribute from each item: `:distance`, `:squared_distance`, `:excess` (how far left is above right), `:shortfall` (how far below), `:mismatch` (1 if they differ) or `:product`.
- A **requirement** compares one attribute from each item, and every pair has to pass it: `:equal`, `:different`, `:at_least`, `:at_most`, `:within(n)`, `:has_bits_of` or `:bits_are_in`. The last two are for sets, such as skills.
- **forbidden** lists single pairs to rule out.

Attributes, weights and penalties may be negative. Penalties and costs have to be within ±10¹⁷ (`max_amount`), and the bound on costs is found by adding up each term at its largest.

## Calls
| Call | What it gives |
|-|-|
| `solve(problem)` | An `Answer`: the pairs, each side's leftovers, the total, and a price for every item |
| `check(problem, answer)` | Nothing, or it fails with the `Flaw` in the answer, which may come from anywhere |
| `problem.cost(pair)`, `problem.allows(pair)` | One pair's cost, and whether it may be made |
| `ExtraCosts(problem, answer)` | A value for the next three calls. It fails as `check` does |
| `.of_pair(pair)` | How much the best total rises if that pair has to be made, or none if it isn't allowed |
| `.of_left(left)` | The same for one left item with every right item, in the same time as `of_pair` |
| `.all()` | The same for every pair, which takes one `of_left` for each left item |

The prices add up to the total. None is above its item's penalty, and no allowed pair costs less than its two prices. So every pairing costs at least their sum, which anyone can confirm with two nested loops.

## Speed
Vector loops build the full cost table, and scan its rows in the Hungarian method. If the chains of swaps get long, an auction first estimates the prices. These times are for the nine workloads in bench/, on four cores of a 2 GHz Xeon. The search itself runs on one core.

| Items in each list | `solve` | `check` | `of_left` |
|-|-|-|-|
| 1,000 | 7 to 100 ms | 4 ms | 1 ms |
| 4,000 | 0.15 to 2 s | 60 ms | 12 to 40 ms |
| 10,000 | 1 to 16 s | 0.4 s | 0.1 to 0.2 s |

The table takes 4 bytes for each possible pair, or 8 once the largest cost and each side's largest penalty add up to 2²⁷. The auction needs a second table, so 10,000 items a side take from 0.4 to 1.6 GB. To time it yourself: `stet build bench/main.stet -o tmp/bench && tmp/bench 4000`.

## What's proved
**Proved.** If `check` accepts an answer, then no item is used twice, no pair is forbidden or breaks a requirement, the leftovers are just the unpaired items, the total is what those pairs and leftovers cost, and no pairing costs less. `cost` and `allows` agree with the definitions in model/meaning.stet, which say what these words mean.

**Checked on every call.** The solver itself isn't proved. `solve` runs the checker on its answer, and would panic rather than return one that it rejects. It's proved that whatever `solve` returns has all of the properties above.

**Only tested.**
- That `solve` always finishes with an answer, and that `check` accepts good ones. Totals are compared with an exhaustive search and with a textbook solver, and test/large.sh solves problems of 3,001 items a side.
- The extra costs, which are compared with solving again with the pair forced.
- That `Problem(…)` keeps what it's given, and refuses whatever could overflow.
