// Large problems in which countless pairings tie, along a chain or because many items are alike.

import pairing { Item, Pair, Problem, Requirement, Table, Term }

pub type Ties =
  | blank_row  // These six have a charge for lateness, and one item that gets no partner.
  | cheap_blank_row
  | odd_left
  | odd_right
  | forbidden_left
  | missing_left
  | one_courier_out  // All of the other left items are at one depot.
  | depot  // These three have every left item at one depot, and only differ in their unit.
  | fine_depot
  | finest_depot

const item_count = 5000

pub fn Ties.problem(self) -> Problem {
  match self {
    :blank_row => late_by_table(1_000_000, 10_000_000_000)
    :cheap_blank_row => late_by_table(100, 1_000_000)
    :odd_left => late(in_line(odd: 0), in_line())
    :odd_right => late(in_line(), in_line(odd: item_count - 1))
    :forbidden_left => {
      late(in_line(), in_line(), List.filled_by(item_count, right => Pair { left: 0, right }))
    }
    :missing_left => late(in_line()[1..], in_line())
    :one_courier_out => one_courier_out()
    :depot => depot(1)
    :fine_depot => depot(10_000)
    :finest_depot => depot(1_000_000_000_000)
  }
}

fn in_line(odd: Size? = none, penalty: Int = 10_000_000_000) -> List<Item> {
  List.filled_by(item_count, at => Item { attributes: [at, Int(at == odd)], penalty })
}

fn late(left: [Item], right: [Item], forbidden: [Pair] = []) -> Problem {
  lateness = Term { measure: :shortfall, left: 0, right: 0, weight: 1_000_000 }
  Problem(left, right, [lateness], [Requirement { left: 1, relation: :equal, right: 1 }], forbidden)
}

fn late_by_table(weight: Int, penalty: Int) -> Problem {
  rows = List.filled_by(item_count, i => List<Int?>.filled_by(item_count, j => {
    if i == 0 { none } else { some(max(j - i, 0)) }
  }))

  items = in_line(penalty: penalty)
  Problem(items, items, [], tables: [Table(rows, 0, 0, weight)])
}

fn one_courier_out() -> Problem {
  couriers = List.filled_by(item_count, at => {
    Item { attributes: [Int(at == 0), at], penalty: 50_000_000_000 }
  })

  orders = List.filled_by(item_count, at => Item { attributes: [at, at], penalty: 0 })
  terms: List<Term> = [
    Term { measure: :squared_distance, left: 0, right: 0, weight: 1000 },
    Term { measure: :distance, left: 1, right: 1, weight: 10 },
  ]

  Problem(couriers, orders, terms)
}

fn depot(weight: Int) -> Problem {
  penalty = 100_000 * weight
  couriers = List.filled(2 * item_count, Item { attributes: [0], penalty })
  orders = List.filled_by(2 * item_count, at => Item { attributes: [at], penalty })
  Problem(couriers, orders, [Term { measure: :distance, left: 0, right: 0, weight }])
}
