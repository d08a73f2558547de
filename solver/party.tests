import ../model/items { Side }
import ../model/problem { Problem }
import ../test/helpers/basics { by_distance, points }
import ./grid { Grid }
import ./lineup { Lineup }

// One side of a problem, with no pairs yet.
pub fn party_of(problem: Problem, side: Side) -> Party<Int> {
  (own, others) = Lineup.both(problem, side)
  Party<Int>.new(
    :computed(Grid<Int>.new(problem, own, others)),
    own.map(problem, item => item.penalty),
  )
}

test "a new party is ready to scan, and takes no room for shortlists until it does" {
  problem = Problem(points([0, 4], 100), points([3, 7], 100), [by_distance])
  var rows = party_of(problem, :left)
  expect rows.lists.is_empty() and rows.bound(1) is none
  rows.rescan_all([1], party_of(problem, :right).prices)
  expect rows.bound(0) is none and rows.bound(1) == 100
}
