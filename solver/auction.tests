import random
import ../model/formulas { Measure, Term }
import ../model/items { Item, Pair }
import ../test/helpers/samples { Scale, clustered_problem }
import ./party { party_of }

// Giving up only slows the solver down, so no test of its answers would notice it.
test "an auction leaves an estimate only if it has enough turns" (seed: u64) {
  problem = clustered_problem(seed, Scale.must_pair, 60, 70)
  var rows = party_of(problem, :left), columns = party_of(problem, :right)
  has_enough = each(true, false)
  estimate_prices(problem, if has_enough { 400 * 130 } else { 100 }, edit rows, edit columns)
  expect rows.partners.any(partner => partner is not none) == has_enough
  expect has_enough or rows.underpriced() + columns.underpriced() == []
}

// Each row can take its own column or an earlier one for nothing, and one item is left over.
fn chain(count: Size, is_short_on_left: Bool) -> Problem {
  items = List.filled_by(count, at => Item { attributes: [at], penalty: 1_000_000_000 })
  (left, right) = if is_short_on_left { (items[1..], items[..]) } else { (items[..], items[1..]) }
  Problem(left, right, [Term { measure: :shortfall, left: 0, right: 0, weight: 100_000 }])
}

// The bids that follow it, and the last searches, all count on this.
test "a rough search leaves partners' prices adding up, and none above its penalty" (seed: u64) {
  problem = each(clustered_problem(seed, Scale.must_pair, 60, 50), chain(60, seed % 2 == 0))
  var rows = party_of(problem, :left), columns = party_of(problem, :right)
  var budget = Budget { turns: 1_000_000 }, queue = everyone(rows)
  step = problem.cost_bound / first_step_ratio + 1
  run_bids(step, edit budget, edit queue, edit rows, edit columns, done => done.outbids < 20)
  while not queue.is_empty() { hungarian.add_roughly(edit queue, edit rows, edit columns) }

  expect rows.underpriced() == []
  for left, partner in rows.partners {
    expect rows.prices.at(left) <= rows.penalty(left)
    right = partner else continue
    expect rows.prices.at(left) + columns.prices.at(right) == problem.cost(Pair { left, right })
  }
}

test "a long chain of ties takes a few turns for each item in each round" {
  set_time_limit(120s)
  problem = chain(600, each(true, false))
  var rows = party_of(problem, :left), columns = party_of(problem, :right)
  estimate_prices(problem, 400 * 1200, edit rows, edit columns)
  expect rows.partners.any(partner => partner is not none)
}

// The left items are at a few depots, or all over. One may be missing, and a small charge may leave
// the amounts with no common unit.
fn in_unit(seed: u64, unit: Int) -> Problem {
  var rng = random.new(seed)
  (count, depot_count) = (150, [1, 2, 5, 150][rng.below(4)])
  depots = List.filled_by(depot_count, _ => rng.below(count))
  penalty = count * count * unit + rng.below(2)
  left = List.filled_by(count - rng.below(2), at => {
    Item { attributes: [depots[at % depot_count], at % 3], penalty }
  })

  right = List.filled_by(count, at => Item { attributes: [at, at % 3], penalty })
  measure = [Measure.distance, :squared_distance, :shortfall, :product][rng.below(4)]
  terms: List<Term> = [
    Term { measure, left: 0, right: 0, weight: unit },
    Term { measure: :mismatch, left: 1, right: 1, weight: rng.below(2) },
  ]

  Problem(left, right, terms)
}

fn turns_taken(problem: Problem) -> Int {
  var rows = party_of(problem, :left), columns = party_of(problem, :right)
  var budget = Budget { turns: 1 << 40 }
  run_rounds(problem, edit budget, edit rows, edit columns)
  (1 << 40) - budget.turns
}

test "a unit that's a billion times finer takes at most twice the turns" {
  set_time_limit(120s)
  seed = u64(each(0..24))
  expect turns_taken(in_unit(seed, 1_000_000_000_000)) <= 2 * turns_taken(in_unit(seed, 1000))
}
