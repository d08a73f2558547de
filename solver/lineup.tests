import ../test/helpers/samples { Scale, random_problem }

test "every item has one place" (seed: u64, scale: Scale, side: Side) {
  lineup = Lineup(random_problem(seed, scale, 300, 130, most_forbidden: 0), side)
  expect lineup.items.sorted() == List.filled_by(if side is :left { 300 } else { 130 }, at => at)
  for place, item in lineup.items { expect lineup.places[item] == place }
}

// A poor order would only slow the solver down, so no test of its answers would notice one.
test "a block holds items that are close in the attribute that matters most" {
  items = List.filled_by(4 * block_size, at => Item { attributes: [at, at % 4], penalty: 0 })
  terms = [
    Term { measure: :distance, left: 0, right: 0 },
    Term { measure: :distance, left: 1, right: 1, weight: 1000 },
  ]

  for place, item in Lineup(Problem(items, items, terms), :right).items {
    expect item % 4 == place / block_size
  }
}
