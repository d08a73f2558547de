// Six rounds of dispatch and staffing.

import pairing { ExtraCosts, Item, Pair, Problem, Requirement, Term }
import random

pub table Round | lefts: Size | rights: Size {
  even          | 5000        | 5000
  quiet         | 5000        | 4000
  rush          | 4000        | 5000
  must_serve    | 5000        | 5000
  district      | 1500        | 1500
  staffing      | 5000        | 4500
}

const billion = 1_000_000_000
const asked_count = 20

// Each item's attributes. The first two are the same in both kinds of round.
const east = 0
const north = 1

const seconds = 2  // When a courier is free, or when an order is due.
const kilos = 3
const equipment = 4

const pay = 2  // A worker's hourly rate, or a job's hours.
const team = 3
const skills = 4

pub fn Round.problem(self, seed: u64) -> Problem {
  var rng = random.new(seed * 6 + u64(Int(self)))
  if self is :staffing { @staffing_problem(edit rng) } else { @dispatch_problem(edit rng) }
}

// Adds up the extra costs that a round asks for. A district asks for all of them, and the others
// ask for those of a few left items.
pub fn Round.sum_of_asked(self, extras: ExtraCosts) -> Int {
  if self is :district { return extras.all().sum(row => sum_of(row)) }
  List.filled_by(asked_count, at => sum_of(extras.of_left(at * @lefts / asked_count))).sum()
}

fn sum_of(extras: [Int?]) -> Int { extras.sum(extra => extra else 0) }

fn Round.dispatch_problem(self, edit rng: random.Rng) -> Problem {
  hubs = List.filled_by(40, _ => (rng.below(20_000), rng.below(20_000)))
  couriers = List.filled_by(@lefts, _ => {
    (x, y) = near_a_hub(edit rng, hubs, 2000)
    capacity = [10, 20, 40, 80][rng.below(4)]
    Item { attributes: [x, y, rng.below(1200), capacity, bits(edit rng, 3, 70)], penalty: 0 }
  })

  orders = List.filled_by(@rights, _ => {
    (x, y) = near_a_hub(edit rng, hubs, 500)
    weight = 1 + rng.below(if rng.below(5) == 0 { 60 } else { 15 })
    penalty = if self is :must_serve {
      billion
    } else if rng.below(4) == 0 {
      60_000
    } else {
      20_000
    }

    Item { attributes: [x, y, rng.below(1200), weight, bits(edit rng, 3, 15)], penalty }
  })

  terms: List<Term> = [
    Term { measure: :distance, left: east, right: east },
    Term { measure: :distance, left: north, right: north },
    Term { measure: :excess, left: seconds, right: seconds, weight: 5 },
  ]

  var requirements: List<Requirement> = [
    Requirement { left: kilos, relation: :at_least, right: kilos },
    Requirement { left: equipment, relation: :has_bits_of, right: equipment },
  ]

  if self is not :must_serve {
    for axis in [east, north] {
      requirements.push(Requirement { left: axis, relation: :within(6000), right: axis })
    }
  }

  forbidden = List.filled_by(2 * @lefts, at => Pair { left: at / 2, right: rng.below(@rights) })
  Problem(couriers, orders, terms, requirements, forbidden)
}

fn Round.staffing_problem(self, edit rng: random.Rng) -> Problem {
  workers = List.filled_by(@lefts, _ => {
    (x, y, rate) = (rng.below(501), rng.below(501), 1500 + rng.below(4501))
    Item { attributes: [x, y, rate, rng.below(12), bits(edit rng, 8, 75)], penalty: 0 }
  })

  jobs = List.filled_by(@rights, _ => {
    (x, y, hours) = (rng.below(501), rng.below(501), 2 + rng.below(39))
    Item { attributes: [x, y, hours, rng.below(12), 1 << rng.below(8)], penalty: billion }
  })

  terms: List<Term> = [
    Term { measure: :product, left: pay, right: pay },
    Term { measure: :distance, left: east, right: east, weight: 5 },
    Term { measure: :distance, left: north, right: north, weight: 5 },
    Term { measure: :mismatch, left: team, right: team, weight: 2000 },
  ]

  Problem(workers, jobs, terms, [
    Requirement { left: skills, relation: :has_bits_of, right: skills },
  ])
}

// Places are likelier the nearer they are to their hub.
fn near_a_hub(edit rng: random.Rng, hubs: [(Int, Int)], reach: Size) -> (Int, Int) {
  (x, y) = hubs[rng.below(hubs.size)]
  (x + rng.below(reach) - rng.below(reach), y + rng.below(reach) - rng.below(reach))
}

// A set that has each of `count` bits with this chance.
fn bits(edit rng: random.Rng, count: Size, percent: Int) -> Int {
  var set = 0
  for _ in 0..count { set = 2 * set + Int(rng.below(100) < percent) }
  set
}
