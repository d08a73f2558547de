// Small problems with tables, whose answers can be worked out by hand.

import pairing { Problem, Table, max_amount }
import ./basics { points }

pub const roads: List<List<Int?>> = [[4, 9, 7], [3, 20, none]]

pub fn town(
  couriers: [Int] = [0, 1],
  orders: [Int] = [0, 1, 2],
  take rows: List<List<Int?>> = roads,
  weight: Int = 2,
) -> Problem {
  Problem(points(couriers, 0), points(orders, 100), [], tables: [Table(rows, 0, 0, weight)])
}

// One item on each side, which are both worth pairing at any cost.
pub fn couple(take tables: List<Table>) -> Problem {
  Problem(points([0], max_amount), points([0], max_amount), [], tables: tables)
}
