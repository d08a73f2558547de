import ../model/problem { Side }
import ../tests/samples { Scale, clustered_problem }
import ./grid { Grid }
import ./lineup { Lineup }

fn party_of(problem: Problem, side: Side) -> Party<Int> {
  (own, others) = Lineup.both(problem, side)
  var party = Party<Int>.new(
    :computed(Grid<Int>.new(problem, own, others)),
    own.map(problem, item => item.penalty),
  )
  party.forget_bounds()
  party
}

// Giving up only slows the solver down, so no test of its answers would notice it.
test "an auction leaves an estimate only if it has enough turns" (seed: u64) {
  problem = clustered_problem(seed, Scale.must_pair, 60, 70)
  var rows = party_of(problem, :left), columns = party_of(problem, :right)
  has_enough = each(true, false)
  estimate_prices(problem, if has_enough { 400 * 130 } else { 100 }, edit rows, edit columns)
  expect rows.partners.any(partner => partner is not none) == has_enough
  expect has_enough or rows.underpriced() + columns.underpriced() == []
}
