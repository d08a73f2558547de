import pairing { InvalidProblem, Item, Pair, Problem, Quote, Requirement, Term }
import ./samples { Scale, pinned_problem, repinned, requoted }
import ./town { pair, town }

type Few = Int where 0 <= it <= 5

fn shift(pinned: [Pair], penalty: Int = 100, forbidden: [Pair] = []) -> Problem {
  Problem(
    [(0, 2), (4, 2)].map(((a, b)) => Item { attributes: [a, b], penalty }),
    [(3, 1), (7, 2), (5, 9)].map(((a, b)) => Item { attributes: [a, b], penalty }),
    [Term { measure: :distance, left: 0, right: 0, weight: 10 }],
    [Requirement { left: 1, relation: :at_least, right: 1 }],
    forbidden,
    pinned: pinned,
  )
}

test "a pin rules out its items' other pairs, and changes no cost" (
  seed: u64,
  scale: Scale,
  lefts: Few,
  rights: Few,
) {
  problem = pinned_problem(seed, scale, lefts, rights)
  bare = repinned(problem, [])
  for left in 0..lefts {
    for right in 0..rights {
      made = pair(left, right)
      is_taken = problem.pinned.any(pin => (pin.left == left) != (pin.right == right))
      expect problem.allows(made) == (bare.allows(made) and not is_taken)
      expect problem.cost(made) == bare.cost(made)
    }
  }
}

test "a pin can't name a missing item" {
  expect repinned(town(), [pair(2, 0)]) fails :no_such_pinned_pair(Pair { left: 2, right: 0 })
  pinned = [pair(1, 1), pair(0, 3)]
  expect repinned(town(), pinned) fails :no_such_pinned_pair(Pair { left: 0, right: 3 })
  expect repinned(town(orders: []), [pair(0, 0)]) fails :no_such_pinned_pair(_)
  expect "{InvalidProblem.no_such_pinned_pair(pair(2, 0))}" == "the pin (2, 0) names a missing item"
}

test "two pins can't share an item, but one may be listed twice" {
  expect shift([pair(0, 0), pair(0, 1)]) fails :pins_share_item(_, Pair { left: 0, right: 1 })
  expect shift([pair(1, 0), pair(0, 0)]) fails :pins_share_item(Pair { left: 1, right: 0 }, _)
  expect shift([pair(1, 0), pair(1, 0)]).pinned.keys() == [pair(1, 0)]
  expect "{InvalidProblem.pins_share_item(pair(1, 0), pair(1, 2))}"
    == "the pins (1, 0) and (1, 2) share an item"
}

test "a pin can't bring in a pair that's ruled out" {
  expect shift([pair(1, 0)], forbidden: [pair(1, 0)]) fails :pin_ruled_out(_)
  expect shift([pair(1, 0), pair(0, 2)]) fails :pin_ruled_out(Pair { left: 0, right: 2 })
  expect repinned(town(weight: each(2, 0)), [pair(1, 2)]) fails :pin_ruled_out(_)

  bids = requoted(town(), [Quote { pair: pair(0, 0), amount: 0 }], quoted_only: true)
  expect repinned(bids, [pair(0, 0)]) succeeds
  expect repinned(bids, [pair(0, 1)]) fails :pin_ruled_out(_)
  expect "{InvalidProblem.pin_ruled_out(pair(0, 1))}"
    == "the pin (0, 1) is a pair that isn't allowed"
}
