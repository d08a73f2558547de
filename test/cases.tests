// Worked examples in which several rules meet.

import pairing {
  Answer, Item, Pair, Problem, Quote, Requirement, Table, Term, check, max_amount, solve,
}
import ./helpers/basics { by_distance, pair, points }
import ./helpers/checks { extra_costs }

test "a term, a requirement, a table, quotes, a forbidden pair and a pin all count at once" {
  pairs = List.filled_by(3 * 5, at => pair(at / 5, at % 5)).filter(made => made != pair(0, 2))
  problem = Problem(
    [(0, 2), (1, 2), (2, 1)].map(((a, b)) => Item { attributes: [a, b], penalty: 0 }),
    [(0, 1), (1, 1), (2, 1), (2, 1), (1, 2)].map(((a, b)) => {
      Item { attributes: [a, b], penalty: 50 }
    }),
    [Term { ..by_distance, weight: 3 }],
    [Requirement { left: 1, relation: :at_least, right: 1 }],
    forbidden: [pair(0, 0)],
    tables: [Table([[4, 9, 7], [3, 20, 6], [5, 1, none]], 0, 0, weight: 2)],
    quotes: pairs.map(made => Quote { pair: made, amount: made.left - made.right }),
    quoted_only: true,
    pinned: [pair(1, 3)],
  )

  answer = solve(problem)
  expect answer.pairs == [pair(0, 4), pair(1, 3), pair(2, 1)] and answer.total == 136
  expect extra_costs(problem)
    == [[none, 15, none, none, 0], [none, none, none, 0, none], [12, 0, none, none, none]]
}

test "a negative penalty pays for leaving its item over" {
  problem =
    Problem(points([0], -5) + points([4], 20), points([1], 6) + points([6], -2), [by_distance])

  expect solve(problem).pairs == [pair(1, 0)] and solve(problem).total == -4
  expect extra_costs(problem) == [[7, 13], [0, 7]]
}

test "huge entries that no item picks change no cost" {
  huge = max_amount / 2
  table = Table([[huge, 4, -3], [0, -huge, 0], [0, 5, none]], 0, 0, weight: -2)
  problem = Problem(points([2, 0], 0), points([1, 2], 0), [], tables: [table])
  expect solve(problem).pairs == [pair(0, 0)] and solve(problem).total == -10
  expect extra_costs(problem) == [[0, none], [2, 6]]
}

test "forbidden neighbors are passed over, on both sides of a word's or a block's end" {
  problem = Problem(
    points([32, 128], 1000),
    points(List.filled_by(130, at => at), 0),
    [by_distance],
    forbidden: [pair(0, 31), pair(0, 32), pair(1, 127), pair(1, 128), pair(1, 129)],
  )

  expect solve(problem).pairs == [pair(0, 33), pair(1, 126)] and solve(problem).total == 3
  extras = extra_costs(problem)
  expect extras[0][30] == 1 and extras[0][32] is none
  expect extras[0][128] == 95 and extras[1][32] == 94
}

// A problem with many faults, which a test mends one at a time.
data Draft {
  penalty: Int = max_amount + 1,
  row: Int = 2,
  quote_count: Size = 2,
  unpicked_entry: Int = max_amount + 1,
  forbidden: List<Pair> = [pair(0, 2)],
  pinned: List<Pair> = [pair(0, 0), pair(0, 1), pair(1, 0)],
}

fn Draft.problem(self) -> Problem {
  Problem(
    points([@row], @penalty),
    points([0, 1], 5),
    [],
    forbidden: @forbidden,
    tables: [Table([[3, none], [@unpicked_entry, 0]], 0, 0)],
    quotes: List.filled(@quote_count, Quote { pair: pair(0, 0), amount: 1 }),
    pinned: @pinned,
  )
}

fn Draft.refusal(self) -> Text {
  _ = @problem() catch refusal { return "{refusal}" }
  "accepted"
}

test "several faults are refused in a fixed order" {
  var draft = Draft {}
  expect draft.refusal() == "the penalty of left item 0 is beyond ±100000000000000000"
  draft.penalty = 5
  expect draft.refusal() == "left item 0 picks no row of table 0"
  draft.row = 0
  expect draft.refusal() == "the pair (0, 0) is quoted twice"
  draft.quote_count = 1
  expect draft.refusal()
    == "these weights, attributes, entries and quotes could give a cost beyond ±100000000000000000"
  draft.unpicked_entry = 0
  expect draft.refusal() == "the forbidden pair (0, 2) names a missing item"
  draft.forbidden = []
  expect draft.refusal() == "the pin (1, 0) names a missing item"
  draft.pinned = [pair(0, 0), pair(0, 1)]
  expect draft.refusal() == "the pins (0, 0) and (0, 1) share an item"
  draft.pinned = [pair(0, 1)]
  expect draft.refusal() == "the pin (0, 1) is a pair that isn't allowed"
  draft.pinned = []
  expect solve(draft.problem()).pairs == [pair(0, 0)] and solve(draft.problem()).total == 9
}

test "leftovers that are out of order are rejected" {
  problem = Problem(points([0], 100), points([0, 1, 2], 100), [by_distance])
  reordered = Answer { ..solve(problem), right_leftovers: [2, 1] }
  expect check(problem, reordered) fails :wrong_leftovers(:right)
  expect "{pairing.Flaw.wrong_leftovers(:right)}"
    == "the right leftovers aren't the unpaired items, in order"
}
