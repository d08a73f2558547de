import ../model/formulas { Requirement, Term }
import ../model/items { Item, Pair, Side }
import ../model/lane { is_narrow }
import ../test/helpers/basics { Dozens }
import ../test/helpers/samples {
  Scale, pinned_problem, quoted_problem, random_problem, with_quotes, with_tables,
}

fn expect_plain_costs_in<N: Lane>(problem: Problem, side: Side) {
  (rows, columns) = (Lineup(problem, side), Lineup(problem, side.other()))
  grid = Grid<N>.new(problem, rows, columns)
  for row, own in rows.items {
    var found = List<N>()
    for block, floor in grid.floors(row) {
      found.extend(grid.costs(row, block))
      expect floor <= least_of(grid.costs(row, block))
    }

    var expected = columns.items.map(other => {
      pair = if side is :left {
        Pair { left: own, right: other }
      } else {
        Pair { left: other, right: own }
      }

      if problem.allows(pair) { N.from_int(problem.cost(pair)) } else { N.barred }
    })

    expected.grow_to(grid.width.round_up(block_size), N.barred)
    expect found.map(cost => cost.int()) == expected.map(cost => cost.int())
  }
}

fn expect_plain_costs(problem: Problem) {
  for side in Side.all {
    expect_plain_costs_in<Int>(problem, side)
    if is_narrow(problem) { expect_plain_costs_in<i32>(problem, side) }
  }
}

test "the grid has each pair's cost" (seed: u64, scale: Scale, lefts: Dozens, rights: Dozens) {
  problem = random_problem(seed, scale, lefts, rights)
  expect is_narrow(problem) or scale is :wide_limit
  expect_plain_costs(problem)
}

test "a grid of several blocks has each pair's cost" {
  expect_plain_costs(random_problem(7, :small, 256, 300))
}

test "the grid has each pair's entries" (seed: u64, scale: Scale, lefts: Dozens, rights: Dozens) {
  expect_plain_costs(with_tables(random_problem(seed, scale, lefts, rights), seed, scale))
}

test "a grid of several blocks has each pair's entries" {
  expect_plain_costs(with_tables(random_problem(7, :small, 256, 300), u64(each(0..3)), :small))
}

test "the grid has each pair's quote" (seed: u64, scale: Scale, lefts: Dozens, rights: Dozens) {
  expect_plain_costs(quoted_problem(seed, scale, lefts, rights))
}

test "a grid of several blocks has each pair's quote" {
  problem = random_problem(7, :small, 256, 300)
  expect_plain_costs(with_quotes(problem, u64(each(0..4)), :small, most: 1000))
}

test "each of more blocks than a vector has lanes has a floor under its own quotes" {
  set_time_limit(120s)
  problem = random_problem(7, :small, 2, block_size * block_size + 300, most_forbidden: 0)
  expect_plain_costs_in<i32>(with_quotes(problem, u64(each(0..4)), :small, most: 300), :left)
}

test "the grid has the cost of each pair of items that aren't pinned" (
  seed: u64,
  scale: Scale,
  lefts: Dozens,
  rights: Dozens,
) {
  expect_plain_costs(pinned_problem(seed, scale, lefts, rights))
}

const narrow_extremes = [-(1 << 31), 1 - (1 << 31), -1, 0, (1 << 31) - 2, (1 << 31) - 1]

const wide_extremes = [
  Int.min_value(),
  Int.min_value() + 1,
  -1,
  0,
  Int.max_value() - 1,
  Int.max_value(),
]

test "requirements are exact for any attributes" (relation: Relation) {
  items =
    each(narrow_extremes, wide_extremes).map(value => Item { attributes: [value], penalty: 1 })
  expect_plain_costs(Problem(items, items, [], [Requirement { left: 0, relation, right: 0 }]))
}

test "costs are exact for any attributes that are accepted" {
  extremes = each(narrow_extremes, wide_extremes)
  left = Item { attributes: [each(extremes)], penalty: 50 }
  right = Item { attributes: [each(extremes)], penalty: 50 }
  term = Term { measure: each(Measure.all), left: 0, right: 0, weight: each(7, 0) }
  expect_plain_costs(Problem([left], [right], [term]) catch :costs_too_large { return })
}

// The attributes rise along the list, so no block's floor would do for another's.
test "a row of more blocks than a vector has lanes has each block's own floor" {
  set_time_limit(120s)
  count = block_size * block_size + 300
  left = [0, 9000, count].map(place => Item { attributes: [place], penalty: 0 })
  right = List.filled_by(count, place => Item { attributes: [place], penalty: 0 })
  terms = [Term { measure: :distance, left: 0, right: 0, weight: each(1, -1) }]
  rule = Requirement { left: 0, relation: :within(10_000), right: 0 }
  problem = Problem(left, right, terms, [rule])
  expect_plain_costs_in<i32>(problem, :left)
}
