// Gives orders to couriers, so that they ride as few blocks as they can.

import pairing { ExtraCosts, Item, Problem, Requirement, Term }

// Each item's attributes. For a courier, `kilos` is what they can carry.
const east = 0
const north = 1
const kilos = 2

const couriers = ["Ana", "Ben", "Cy"]
const orders = ["soup", "cake", "keg", "piano"]

// An idle courier costs nothing, and an order that isn't fetched costs as much as 50 blocks.
fn courier(take attributes: List<Int>) -> Item { Item { attributes, penalty: 0 } }
fn order(take attributes: List<Int>) -> Item { Item { attributes, penalty: 50 } }

fn main() {
  problem = Problem(
    [courier([4, 0, 10]), courier([0, 0, 10]), courier([9, 6, 60])],
    [order([3, 0, 1]), order([7, 1, 2]), order([8, 2, 50]), order([5, 5, 300])],
    [east, north].map(axis => Term { measure: :distance, left: axis, right: axis }),
    requirements: [Requirement { left: kilos, relation: :at_least, right: kilos }],
  )

  answer = pairing.solve(problem)
  for pair in answer.pairs {
    blocks = problem.cost(pair)
    Console.print("{couriers[pair.left]} rides {blocks} blocks for the {orders[pair.right]}")
  }

  for at in answer.right_leftovers { Console.print("Nobody fetches the {orders[at]}") }

  // Anyone who has the problem and the answer can do this, without solving it again.
  pairing.check(problem, answer)
  Console.print("The total is {answer.total}, and these prices show that nothing is cheaper:")
  Console.print("  couriers {answer.left_prices}, orders {answer.right_prices}")

  Console.print("If Ana had to fetch")
  for at, extra in ExtraCosts(problem, answer).of_left(0) {
    verdict = if extra is some(cost) {
      "it would cost {cost} more"
    } else {
      "she couldn't carry it"
    }

    Console.print("  the {orders[at]}, {verdict}")
  }
}
