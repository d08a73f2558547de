// The memory that README.md lets the extra costs take.

import pairing { Answer, ExtraCosts, Problem }
import ./meter { peak_bytes }

const bytes_a_pair = 8
const bytes_an_item = 1000

// Left item 1's extra costs, or none if working them out raised the program's peak by more than
// that.
pub fn extra_costs_within(problem: Problem, answer: Answer) -> List<Int?>? {
  (lefts, rights) = (problem.left.size, problem.right.size)
  allowed = bytes_a_pair * lefts * rights + bytes_an_item * (lefts + rights)
  before = peak_bytes()
  extras = ExtraCosts(problem, answer).of_left(1)
  rise = peak_bytes() - before
  Log.line("{lefts} by {rights}: {rise / 1_000_000} MB, of {allowed / 1_000_000} allowed")
  if rise <= allowed { extras } else { none }
}
