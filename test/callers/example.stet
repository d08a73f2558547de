// README.md's problem of two workers and three jobs.

import pairing { Item, Problem, Requirement, Term }

pub fn workers_and_jobs(weight: Int = 10, penalty: Int = 100) -> Problem {
  Problem(
    [item(0, 2, penalty), item(4, 2, penalty)],
    [item(3, 1, penalty), item(7, 2, penalty), item(5, 9, penalty)],
    [Term { measure: :distance, left: 0, right: 0, weight }],
    requirements: [Requirement { left: 1, relation: :at_least, right: 1 }],
  )
}

fn item(place: Int, level: Int, penalty: Int) -> Item {
  Item { attributes: [place, level], penalty }
}

pub fn print_row(worker: Size, extras: [Int?]) {
  words = extras.map(extra => if extra is some(cost) { "{cost}" } else { "none" })
  Console.print("worker {worker}: {words.join(", ")}")
}
