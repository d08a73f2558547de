// The proofs of what adding or removing one pair does to a pairing and its total.

import ./duality { each_price_counts_once, price_if_unpaired, price_of }
import ./items { Item, Pair, Side }
import ./meaning {
  cost_of, is_allowed, is_paired, is_pairing, item_of, leftovers_of, penalty_of, total_of,
  uses_items_once,
}
import ./problem { Problem }

// What a pair costs, less the two penalties that it saves.
pub spec fn net_cost(problem: Problem, pair: Pair) -> Int {
  cost_of(problem, pair)
    - penalty_of(problem.left, pair.left)
    - penalty_of(problem.right, pair.right)
}

pub proof fn adding_a_pair(problem: Problem, pairs: [Pair], pair: Pair) {
  require is_pairing(problem, pairs), is_allowed(problem, pair)
  require pair.left < problem.left.size, not is_paired(pair.left, pairs, :left)
  require pair.right < problem.right.size, not is_paired(pair.right, pairs, :right)
  claim is_pairing(problem, pairs + [pair])
  claim total_of(problem, pairs + [pair]) == total_of(problem, pairs) + net_cost(problem, pair)

  total_by_net_costs(problem, pairs)
  total_by_net_costs(problem, pairs + [pair])
}

pub proof fn removing_a_pair(problem: Problem, pairs: [Pair], at: Int) {
  require is_pairing(problem, pairs), 0 <= at < pairs.size, not problem.pinned.has(pairs[at])

  spec rest = pairs.without(at)
  claim is_pairing(problem, rest)
  claim total_of(problem, rest) == total_of(problem, pairs) - net_cost(problem, pairs[at])
  claim every pair in rest {
    pairs.has(pair) and pair.left != pairs[at].left and pair.right != pairs[at].right
  }

  claim every pair in pairs { pair == pairs[at] or rest.has(pair) }

  total_by_net_costs(problem, pairs)
  total_by_net_costs(problem, rest)
}

// So a List can hold any pairing.
pub proof fn pairs_are_few(problem: Problem, pairs: [Pair]) {
  require is_pairing(problem, pairs)
  claim pairs.size <= problem.left.size

  pigeonhole_in_range(pairs, pair => item_of(pair, :left), 0, problem.left.size)
}

spec fn penalties_of(items: [Item]) -> [Int] { items.map(item => item.penalty) }

proof fn total_by_net_costs(problem: Problem, pairs: [Pair]) {
  require is_pairing(problem, pairs)
  claim total_of(problem, pairs)
    == penalties_of(problem.left).sum()
      + penalties_of(problem.right).sum()
      + pairs.sum(pair => net_cost(problem, pair))

  each_penalty_counts_once(problem.left, pairs, :left)
  each_penalty_counts_once(problem.right, pairs, :right)
}

proof fn each_penalty_counts_once(items: [Item], pairs: [Pair], side: Side) {
  require uses_items_once(items.size, pairs, side)
  claim penalties_of(items).sum()
    == pairs.sum(pair => penalty_of(items, item_of(pair, side)))
      + leftovers_of(items.size, pairs, side).sum(at => penalty_of(items, at))

  penalties = penalties_of(items)
  each_price_counts_once(penalties, pairs, side)
  sum_same(
    pairs,
    pair => price_of(penalties, item_of(pair, side)),
    pair => penalty_of(items, item_of(pair, side)),
  )
  sum_same(
    range_list(0, items.size),
    at => price_if_unpaired(penalties, pairs, side, at),
    at => if not is_paired(at, pairs, side) { penalty_of(items, at) } else { 0 },
  )
}
