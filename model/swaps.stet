// The graph of swaps around a cheapest answer, whose distances give the extra costs.
//
// Each right item is a node, along with its partner, and one more node stands for being left over.
// An edge hands one node's right item to another node's left item. It's as long as their *slack*,
// which is how much more they cost than their two prices. An item's slack with being left over is
// its penalty less its price. So a path from a left item to a right one is a chain of swaps, which
// looks after the two partners that forcing that pair would leave behind.
//
// A pinned pair's node has no swap with any other. The searches need a way to and from each node,
// so it's tied to the leftovers' by two edges of no length. That's a dead end, and shortens no
// path.

import ./checker { Answer, has_fair_prices, is_truthful }
import ./duality { price_of, slack_of }
import ./heights { Edge, Heights, Length, heights_of }
import ./items { Pair, Side }
import ./meaning { is_allowed, is_paired, is_pinned, penalty_of }
import ./problem { Problem }

pub type Swaps {
  pub readonly problem: Problem,
  pub readonly answer: Answer,
  // Each left item's node. A right item's node is its position, and the leftovers' node comes last.
  pub readonly nodes: List<Size>,
}
  claim is_truthful(@problem, @answer) and has_fair_prices(@problem, @answer)
  claim @nodes.size == @problem.left.size
    and are_nodes_of(@nodes, @answer.pairs, @problem.right.size)

spec fn are_nodes_of(nodes: [Size], pairs: [Pair], leftovers_node: Size) -> Bool {
  (every pair in pairs { pair.left < nodes.size and nodes[pair.left] == pair.right })
    and every left, node in nodes {
      node == leftovers_node or any pair in pairs { pair.left == left and pair.right == node }
    }
}

pub fn Swaps.new(problem: Problem, answer: Answer) -> Swaps {
  proved require is_truthful(problem, answer), has_fair_prices(problem, answer)
  claim identical(result.problem, problem) and is_same_but_for_pins(problem, result.answer, answer)

  var nodes = List<Size>.filled(problem.left.size, problem.right.size)
  for pair in answer.pairs { nodes[pair.left] = pair.right }

  Swaps { problem, answer: with_small_prices(problem, answer), nodes }
}

// The answers only differ in the prices of pinned items.
spec fn is_same_but_for_pins(problem: Problem, a: Answer, b: Answer) -> Bool {
  a == Answer { ..b, left_prices: a.left_prices, right_prices: a.right_prices }
    and every item: Int {
      (is_pinned(problem, :left, item) or a.left_prices.get(item) == b.left_prices.get(item))
        and (is_pinned(problem, :right, item)
          or a.right_prices.get(item) == b.right_prices.get(item))
    }
}

// The checker takes any two prices that add up to a pin's cost, and they could be too large to add
// a distance to. So this moves each pin's right price over to its left item.
fn with_small_prices(problem: Problem, answer: Answer) -> Answer {
  proved require is_truthful(problem, answer), has_fair_prices(problem, answer)
  claim has_fair_prices(problem, result) and is_same_but_for_pins(problem, result, answer)

  var moved = copy answer
  for pin in problem.pinned {
    moved.left_prices[pin.left] += moved.right_prices[pin.right]
    moved.right_prices[pin.right] = 0
  }

  moved
}

pub inline fn Swaps.left_count(self) -> Size { @nodes.size }
pub inline fn Swaps.right_count(self) -> Size { @problem.right.size }

// The node that stands for being left over.
pub inline fn Swaps.leftovers_node(self) -> Size { @problem.right.size }

pub inline fn Swaps.node_count(self) -> Size { @problem.right.size + 1 }

pub spec fn Swaps.slack(self, pair: Pair) -> Int {
  slack_of(@problem, @answer.left_prices, @answer.right_prices, pair)
}

pub spec fn Swaps.left_slack(self, left: Int) -> Int {
  if is_pinned(@problem, :left, left) { return 0 }
  penalty_of(@problem.left, left) - price_of(@answer.left_prices, left)
}

// It's 0 for the leftovers' node.
pub spec fn Swaps.right_slack(self, right: Int) -> Int {
  if is_pinned(@problem, :right, right) { return 0 }
  penalty_of(@problem.right, right) - price_of(@answer.right_prices, right)
}

// An item's slack with being left over, or 0 if it's pinned.
pub inline fn Swaps.leftover_slack(self, side: Side, item: Size) -> Int {
  claim result == if side is :left { @left_slack(item) } else { @right_slack(item) }

  if @problem.pin_of(side, item) is not none { return 0 }
  price = if side is :left { @answer.left_prices[item] } else { @answer.right_prices[item] }
  @problem.items(side)[item].penalty - price
}

// The heights fit every edge.
pub spec fn Swaps.admits(self, heights: Heights) -> Bool {
  @pairs_admit(heights) and @leftovers_admit(heights)
}

pub spec fn Swaps.pairs_admit(self, heights: Heights) -> Bool {
  every pair: Pair {
    if pair.left < @left_count() and pair.right < @right_count() and is_allowed(@problem, pair) {
      heights.at(@nodes[pair.left]) <= heights.at(pair.right) + @slack(pair)
    }
  }
}

// Any item can be left over, and a right item that has no partner is free for the taking.
pub spec fn Swaps.leftovers_admit(self, heights: Heights) -> Bool {
  (every left, node in @nodes {
    heights.at(node) <= heights.at(@leftovers_node()) + @left_slack(left)
  })
    and every right in 0..@right_count() {
      heights.at(@leftovers_node()) <= heights.at(right) + @right_slack(right)
        and (is_paired(right, @answer.pairs, :right)
          or heights.at(right) <= heights.at(@leftovers_node()))
    }
}

pub spec fn Swaps.has_distances(self, source: Int, distances: [Length]) -> Bool {
  distances.size == @node_count()
    and 0 <= source < distances.size
    and distances[source] == 0
    and @admits(heights_of(distances))
    and every heights: Heights {
      if @admits(heights) { heights.are_below(source, distances) }
    }
}

// The edges to and from the leftovers' node, other than those that make a pair.
pub fn Swaps.leftover_edges(self) -> List<Edge> {
  claim every heights: Heights { heights.fit(result) == @leftovers_admit(heights) }

  leftovers_node = u32(@leftovers_node())
  lefts = List.filled_by(@left_count(), left => Edge {
    from: leftovers_node,
    to: u32(@nodes[left]),
    length: @leftover_slack(:left, left),
  })

  rights = List.filled_by(@right_count(), right => Edge {
    from: u32(right),
    to: leftovers_node,
    length: @leftover_slack(:right, right),
  })

  unpaired =
    @answer.right_leftovers.map(right => Edge { from: leftovers_node, to: u32(right), length: 0 })
  lefts + rights + unpaired
}

// The edges of those of the pairs that are allowed.
pub fn Swaps.edges_of(self, pairs: [Pair]) -> List<Edge> {
  claim every heights: Heights {
    if @pairs_admit(heights) { heights.fit(result) }
  }

  var edges = List<Edge>()
  edges.reserve(pairs.size)
  for pair in pairs {
    if @problem.allows(pair) { edges.push(@edge_of(pair, @problem.cost(pair))) }
  }

  edges
}

pub inline fn Swaps.edge_of(self, pair: Pair, cost: Int) -> Edge {
  Edge {
    from: u32(pair.right),
    to: u32(@nodes[pair.left]),
    length: cost - @answer.left_prices[pair.left] - @answer.right_prices[pair.right],
  }
}
