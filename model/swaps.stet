// The graph of swaps around a cheapest answer, whose distances give the extra costs.
//
// Each right item is a node, along with its partner, and one more node stands for being left over.
// An edge hands one node's right item to another node's left item. It's as long as their *slack*,
// which is how much more they cost than their two prices. An item's slack with being left over is
// its penalty less its price. So a path from a left item to a right one is a chain of swaps, which
// looks after the two partners that forcing that pair would leave behind.

import ./checker { Answer, has_fair_prices, is_truthful }
import ./duality { price_of, slack_of }
import ./heights { Edge, Heights, Length, heights_of }
import ./meaning { is_allowed, is_paired, penalty_of }
import ./problem { Pair, Problem }

pub type Swaps {
  pub readonly problem: Problem,
  pub readonly answer: Answer,
  // Each left item's node. A right item's node is its position, and the leftovers' node comes last.
  pub readonly nodes: List<Size>,
}
  claim is_truthful(@problem, @answer) and has_fair_prices(@problem, @answer)
  claim @nodes.size == @problem.left.size
    and are_nodes_of(@nodes, @answer.pairs, @problem.right.size)

spec fn are_nodes_of(nodes: [Size], pairs: [Pair], leftovers: Size) -> Bool {
  (every pair in pairs { pair.left < nodes.size and nodes[pair.left] == pair.right })
    and every left, node in nodes {
      node == leftovers or any pair in pairs { pair.left == left and pair.right == node }
    }
}

pub fn Swaps.new(problem: Problem, answer: Answer) -> Swaps {
  proved require is_truthful(problem, answer), has_fair_prices(problem, answer)
  claim identical(result.problem, problem) and result.answer == answer

  var nodes = List<Size>.filled(problem.left.size, problem.right.size)
  for pair in answer.pairs { nodes[pair.left] = pair.right }

  Swaps { problem, answer, nodes }
}

pub inline fn Swaps.leftovers(self) -> Size { @problem.right.size }

pub spec fn Swaps.slack(self, pair: Pair) -> Int {
  slack_of(@problem, @answer.left_prices, @answer.right_prices, pair)
}

pub spec fn Swaps.left_slack(self, left: Int) -> Int {
  penalty_of(@problem.left, left) - price_of(@answer.left_prices, left)
}

// It's 0 for the leftovers' node.
pub spec fn Swaps.right_slack(self, right: Int) -> Int {
  penalty_of(@problem.right, right) - price_of(@answer.right_prices, right)
}

// The heights fit every edge.
pub spec fn Swaps.admits(self, heights: Heights) -> Bool {
  @pairs_admit(heights) and @leftovers_admit(heights)
}

pub spec fn Swaps.pairs_admit(self, heights: Heights) -> Bool {
  every pair: Pair {
    if pair.left < @nodes.size and pair.right < @leftovers() and is_allowed(@problem, pair) {
      heights.at(@nodes[pair.left]) <= heights.at(pair.right) + @slack(pair)
    }
  }
}

// Any item can be left over, and a right item that has no partner is free for the taking.
pub spec fn Swaps.leftovers_admit(self, heights: Heights) -> Bool {
  (every left, node in @nodes {
    heights.at(node) <= heights.at(@leftovers()) + @left_slack(left)
  })
    and every right in 0..@leftovers() {
      heights.at(@leftovers()) <= heights.at(right) + @right_slack(right)
        and (is_paired(right, @answer.pairs, :right)
          or heights.at(right) <= heights.at(@leftovers()))
    }
}

pub spec fn Swaps.has_distances(self, source: Int, distances: [Length]) -> Bool {
  distances.size == @leftovers() + 1
    and 0 <= source < distances.size
    and distances[source] == 0
    and @admits(heights_of(distances))
    and every heights: Heights {
      if @admits(heights) { heights.are_below(source, distances) }
    }
}

// The edges to and from the leftovers' node, other than those that make a pair.
pub fn Swaps.leftover_edges(self) -> List<Edge> {
  claim every heights: Heights { heights.fit(result) == @leftovers_admit(heights) }

  leftovers = u32(@leftovers())
  lefts = List.filled_by(@nodes.size, left => Edge {
    from: leftovers,
    to: u32(@nodes[left]),
    length: @problem.left[left].penalty - @answer.left_prices[left],
  })

  rights = List.filled_by(@leftovers(), right => Edge {
    from: u32(right),
    to: leftovers,
    length: @problem.right[right].penalty - @answer.right_prices[right],
  })

  unpaired =
    @answer.right_leftovers.map(right => Edge { from: leftovers, to: u32(right), length: 0 })
  lefts + rights + unpaired
}

// The edges of those of the pairs that are allowed.
pub fn Swaps.edges_of(self, pairs: [Pair]) -> List<Edge> {
  claim every heights: Heights {
    if @pairs_admit(heights) { heights.fit(result) }
  }

  var edges = List<Edge>()
  edges.reserve(pairs.size)
  for pair in pairs {
    if @problem.allows(pair) { edges.push(@edge_of(pair, @problem.cost(pair))) }
  }

  edges
}

pub inline fn Swaps.edge_of(self, pair: Pair, cost: Int) -> Edge {
  Edge {
    from: u32(pair.right),
    to: u32(@nodes[pair.left]),
    length: cost - @answer.left_prices[pair.left] - @answer.right_prices[pair.right],
  }
}
