import ../model/items { Side }
import ../model/problem { Problem }
import ./grid { Grid }
import ./lineup { Lineup }

// One side of a problem, with no pairs yet.
pub fn party_of(problem: Problem, side: Side) -> Party<Int> {
  (own, others) = Lineup.both(problem, side)
  var party = Party<Int>.new(
    :computed(Grid<Int>.new(problem, own, others)),
    own.map(problem, item => item.penalty),
  )
  party.forget_bounds()
  party
}
