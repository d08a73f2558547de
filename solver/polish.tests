import ../model/checker { Answer, check }
import ../model/formulas { Term }
import ../model/items { Item, Pair, Side }
import ../model/problem { Problem }
import ../test/helpers/basics { Dozens }
import ../test/helpers/samples { Scale, random_problem }
import ./party { party_of }
import ./solver { find_answer }

// One side of these pairs. A paired left item's price is its pair's whole cost, which is a poor
// estimate.
fn paired_party(problem: Problem, pairs: [Pair], side: Side) -> Party<Int> {
  var party = party_of(problem, side)
  for pair in pairs {
    party.partners[pair.on(side)] = u32(pair.on(side.other()))
    party.prices.set(pair.on(side), if side is :left { problem.cost(pair) } else { 0 })
  }

  party
}

fn prices_of(party: Party<Int>) -> List<Int> { copy party.prices.lanes[..party.size()] }

test "a best pairing gets prices that the checker accepts" (
  seed: u64,
  scale: Scale,
  lefts: Dozens,
  rights: Dozens,
) {
  problem = random_problem(seed, scale, lefts, rights)
  answer = find_answer(problem)
  var rows = paired_party(problem, answer.pairs, :left)
  var columns = paired_party(problem, answer.pairs, :right)
  for pair in answer.pairs {
    rows.prices.set(pair.left, answer.left_prices[pair.left])
    columns.prices.set(pair.right, answer.right_prices[pair.right])
  }

  expect reprice(0, edit rows, edit columns)
  repriced = Answer { ..answer, left_prices: prices_of(rows), right_prices: prices_of(columns) }
  expect check(problem, repriced) succeeds
}

test "a pairing that a swap would improve only gets prices if there's enough leeway" {
  (left, right) = ([0, 4], [3, 7])
  problem = Problem(
    left.map(place => Item { attributes: [place], penalty: 100 }),
    right.map(place => Item { attributes: [place], penalty: 100 }),
    [Term { measure: :distance, left: 0, right: 0 }],
  )

  // These cost 8, and the other two cost 6.
  pairs = [Pair { left: 0, right: 1 }, Pair { left: 1, right: 0 }]
  var rows = paired_party(problem, pairs, :left), columns = paired_party(problem, pairs, :right)
  expect not reprice(0, edit rows, edit columns)
  expect prices_of(rows) == [7, 1] and prices_of(columns) == [0, 0]
  expect reprice(1, edit rows, edit columns)
  expect prices_of(rows) == [-93, -96] and prices_of(columns) == [97, 100]
}

test "no prices are found if a leftover should be paired, or a pair left over" {
  place = each(199, 201)
  pairs = List.filled(Int(place > 200), Pair { left: 0, right: 0 })
  problem = Problem(
    [Item { attributes: [0], penalty: 100 }],
    [Item { attributes: [place], penalty: 100 }],
    [Term { measure: :distance, left: 0, right: 0 }],
  )

  var rows = paired_party(problem, pairs, :left), columns = paired_party(problem, pairs, :right)
  expect not reprice(0, edit rows, edit columns)
}
