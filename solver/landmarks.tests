import ../model/formulas { Requirement, Term }
import ../model/items { Item }
import ../model/problem { Problem }
import ../test/helpers/samples { Scale, clustered_problem, random_problem }
import ./shortcuts { find_shortcuts }
import ./slacks { Slacks }
import ./solver { find_answer }

// Poor landmarks would only slow the extra costs down, so no test of their values would notice.
test "few edges beat the landmarks" {
  set_time_limit(120s)
  problem = clustered_problem(u64(each(0..6)), Scale.large, 400, 400)
  swaps = Swaps(problem, find_answer(problem))
  landmarks = choose_landmarks<i32>(swaps)
  expect find_shortcuts(Slacks<i32>.new(swaps), landmarks).size <= 20 * 400
}

// Each job has its own specialist. The others can do any job, and all rank the jobs alike.
test "few edges beat the landmarks when the leftovers all want the same partners" {
  set_time_limit(120s)
  jobs =
    List.filled_by(300, at => Item { attributes: [at * 512 + 511 - at, at + 1], penalty: 1000 })
  specialists = jobs.map(job => Item { attributes: [job.attributes[0], 0], penalty: 0 })
  others = List.filled(400, Item { attributes: [-1, 1], penalty: 0 })
  problem = Problem(
    specialists + others,
    jobs,
    [Term { measure: :product, left: 1, right: 1 }],
    [Requirement { left: 0, relation: :has_bits_of, right: 0 }],
  )

  swaps = Swaps(problem, find_answer(problem))
  landmarks = choose_landmarks<i32>(swaps)
  expect find_shortcuts(Slacks<i32>.new(swaps), landmarks).size <= 20 * 300
}

// So a network needs no edge for a leftover, however long its list is.
test "no edge of a leftover beats the landmarks" (seed: u64, scale: Scale) {
  set_time_limit(120s)
  (lefts, rights) = each((12, 150), (150, 12))
  problem = random_problem(seed, scale, lefts, rights)
  swaps = Swaps(problem, find_answer(problem))
  for edge in find_shortcuts(Slacks<Int>.new(swaps), choose_landmarks<Int>(swaps)) {
    expect edge.to != swaps.leftovers_node() and not swaps.answer.right_leftovers.has(edge.from)
  }
}
