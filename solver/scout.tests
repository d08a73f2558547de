import ../tests/samples { Scale, clustered_problem }
import ./shortcuts { find_shortcuts }
import ./slacks { Slacks }
import ./solver { find_answer }

// Poor landmarks would only slow the extra costs down, so no test of their values would notice.
test "few edges beat the landmarks" {
  set_time_limit(120s)
  problem = clustered_problem(u64(each(0..6)), Scale.large, 400, 400)
  swaps = Swaps(problem, find_answer(problem))
  landmarks = choose_landmarks<i32>(swaps)
  expect find_shortcuts(Slacks<i32>.new(swaps), landmarks).size <= 20 * 400
}
