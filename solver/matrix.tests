import ../model/formulas { Term }
import ../model/items { Item }
import ../model/lane { is_narrow }
import ../model/problem { Problem }
import ../test/helpers/basics { Dozens }
import ../test/helpers/samples { Scale, random_problem }
import ./lineup { Lineup }

fn expect_the_grids_costs<N: Lane>(problem: Problem) {
  grid = Grid<N>.new(problem, Lineup(problem, :left), Lineup(problem, :right))
  stored = CostMatrix<N>.new(grid)
  for row in 0..grid.height {
    expect stored.floors(row).size == grid.block_count()
    for block, floor in stored.floors(row) {
      expect floor == least_of(grid.costs(row, block))
      expect floor == N.barred or stored.costs(row, block) == grid.costs(row, block)
    }
  }
}

test "the matrix has each pair's cost" (seed: u64, scale: Scale, lefts: Dozens, rights: Dozens) {
  problem = random_problem(seed, scale, lefts, rights)
  expect_the_grids_costs<Int>(problem)
  if is_narrow(problem) { expect_the_grids_costs<i32>(problem) }
}

test "a matrix of several blocks has each pair's cost" {
  expect_the_grids_costs<i32>(
    random_problem(u64(each(0..8)), each(Scale.large, :narrow_limit), 20, 300)
  )
}

test "costs that are too far apart for 16 bits are kept whole" {
  places = [7, 7 + each(65_534, 65_535, 65_536)].map(x => Item { attributes: [x], penalty: 0 })
  distance = Term { measure: :distance, left: 0, right: 0 }
  expect_the_grids_costs<i32>(Problem(places, places, [distance]))
}
