import random
import ../model/checker { check }
import ../model/formulas { Measure, Requirement, Term }
import ../model/items { Item, max_amount }
import ../model/tables { Table }
import ../test/helpers/basics { Dozens, rebuilt }
import ../test/helpers/plain { plain_total }
import ../test/helpers/samples { Scale, extreme_problem, narrow_limit, random_problem, with_tables }

test "the auction doesn't change the total" (
  seed: u64,
  scale: Scale,
  lefts: Dozens,
  rights: Dozens,
) {
  problem = random_problem(seed, scale, lefts, rights)
  answer = find_answer(problem, most_without_auction: each(0, 1000))
  expect answer.total == plain_total(problem)
  expect check(problem, answer) succeeds
}

test "an auction that runs out of turns at any point leads to the best answer" (
  seed: u64,
  scale: Scale,
  lefts: Dozens,
  rights: Dozens,
) {
  problem = random_problem(seed, scale, lefts, rights)
  answer = find_answer(problem, most_without_auction: 0, turns_each: each(0, 1, 3, 10, 30))
  expect check(problem, answer) succeeds
}

// Too few items can do the work, so those that need it outbid each other up to their penalties.
test "a bidding war leads to the best answer" {
  spread = each(0, 1_000_000, 500_000_000, 50_000_000_000_000_000)
  var rng = random.new(1)
  left = List.filled_by(70, _ => Item {
    attributes: [rng.below(100), rng.below(6)],
    penalty: rng.below(spread + 1),
  })

  right = List.filled_by(70, _ => {
    Item { attributes: [rng.below(100), rng.below(9)], penalty: 70_000_000 + rng.below(spread + 1) }
  })

  terms = [Term { measure: each(Measure.mismatch, :product), left: 0, right: 0 }]
  problem = Problem(left, right, terms, [Requirement { left: 1, relation: :at_least, right: 1 }])
  answer = find_answer(problem)
  expect answer.total == plain_total(problem)
  expect check(problem, answer) succeeds
}

// A search that goes through a row with more ties than a list holds leaves its bound far behind. A
// later search once took that bound for the row's price, and the next round of bids never ended.
test "several bidding wars among many ties come to an end" {
  var rng = random.new(each(31, 314, 653))
  left = List.filled_by(400, _ => {
    Item { attributes: [rng.below(2), rng.below(2), rng.below(8)], penalty: 500_000_000 }
  })

  right = List.filled_by(400, _ => {
    Item {
      attributes: [rng.below(2), rng.below(2), rng.below(8)],
      penalty: rng.below(2_000_000_000) - 1_000_000_000,
    }
  })

  requirements = [
    Requirement { left: 0, relation: :at_most, right: 0 },
    Requirement { left: 2, relation: :has_bits_of, right: 2 },
  ]

  terms = [Term { measure: :mismatch, left: 0, right: 1, weight: 3 }]
  problem = Problem(left, right, terms, requirements)
  expect check(problem, find_answer(problem)) succeeds
}

test "the auction leads to the best answer when a row is longer than a block" {
  problem = random_problem(each(3, 4), each(Scale.small, :wide_limit), 270, 280)
  expect check(problem, find_answer(problem, most_without_auction: each(0, 1000))) succeeds
}

// The two take the same steps unless a number wraps, so even a wrap that did no harm would show.
test "32-bit lanes give just what 64-bit ones do, right up to their limit" (
  seed: u64,
  lefts: Dozens,
  rights: Dozens,
) {
  set_time_limit(120s)
  problem = extreme_problem(seed, narrow_limit(), 4 * lefts, 4 * rights)
  expect is_narrow(problem)
  has_auction = each(true, false)
  answer = solve_in<i32>(problem, has_auction, 1 << 30)
  expect answer == solve_in<Int>(problem, has_auction, 1 << 30)
  expect check(problem, answer) succeeds
}

// Adds a row and a column that no item picks, with entries of any size that the limit allows.
fn with_unpicked(table: Table, seed: u64) -> Table {
  var rng = random.new(seed), rows = copy table.rows.value
  largest = [0, 1000, max_amount / 100][rng.below(3)]
  rows.push(rows[0])
  for edit row in rows { row.push(rng.below(2 * largest + 1) - largest) }
  Table(rows, table.left, table.right, table.weight)
}

// The lanes, the steps of the auction and the blocks that a scan reads all decide the time.
test "entries that no item picks change nothing that the solver does" (
  seed: u64,
  lefts: Dozens,
  rights: Dozens,
) {
  set_time_limit(120s)
  problem = with_tables(random_problem(seed, :small, lefts + 1, rights + 1), seed, :small)
  padded = rebuilt(problem, tables: problem.tables.map(table => with_unpicked(table, seed)))
  expect is_narrow(padded) == is_narrow(problem)
  expect has_large_table(padded) == has_large_table(problem)
  (down, across) = Lineup.both(problem, :left)
  expect Grid<Int>.new(padded, down, across).floors(0)
    == Grid<Int>.new(problem, down, across).floors(0)
  expect find_answer(padded, most_without_auction: 0)
    == find_answer(problem, most_without_auction: 0)
}
