// Two slow solvers to compare the package with. They share only Problem's `cost` and `allows` with
// it, and know nothing of prices. A plain version of the extra costs comes after them.

import ../../model/checker { Answer }
import ../../model/items { Pair }
import ../../model/problem { Problem }

// Tries every pairing that has the pins and any forced pair. It's none if there are none.
pub fn exhaustive_total(problem: Problem, forced: Pair? = none) -> i128? {
  var is_taken = List.filled(problem.right.size, false)
  best_from(problem, forced, 0, edit is_taken)
}

fn best_from(problem: Problem, forced: Pair?, left: Size, edit is_taken: [Bool]) -> i128? {
  if left == problem.left.size {
    var penalties: i128 = 0
    for right, item in problem.right {
      if not is_taken[right] { penalties += item.penalty }
    }

    return penalties
  }

  needed = needed_pairs(problem, forced, left)
  var totals = List<i128>()
  if needed.is_empty() and best_from(problem, forced, left + 1, edit is_taken) is some(rest) {
    totals.push(rest + problem.left[left].penalty)
  }

  for right in 0..problem.right.size {
    pair = Pair { left, right }
    if is_taken[right] or not problem.allows(pair) or needed.any(other => other != pair) {
      continue
    }

    is_taken[right] = true
    if best_from(problem, forced, left + 1, edit is_taken) is some(rest) {
      totals.push(rest + problem.cost(pair))
    }

    is_taken[right] = false
  }

  totals.min()
}

// The pairs that this left item has to be in.
fn needed_pairs(problem: Problem, forced: Pair?, left: Size) -> List<Pair> {
  var pairs = problem.pinned.keys()
  if forced is some(pair) { pairs.push(pair) }
  pairs.filter(pair => pair.left == left)
}

// More than any total, so a cell that has it is never used.
const barred: i128 = 1 << 100

// The textbook Hungarian method, on a square table. Each item has a stand-in on the other side,
// which it takes at the cost of its penalty, and stand-ins pair with each other for nothing. A
// forced pair has to be one that's allowed.
pub fn plain_total(problem: Problem, forced: Pair? = none) -> i128 {
  (lefts, rights) = (problem.left.size, problem.right.size)
  size = lefts + rights
  needed = List.filled_by(size, left => needed_pairs(problem, forced, left))
  cheapest_square(List.filled_by(size, left => List.filled_by(size, right => {
    if needed[left].any(only => only.right != right) {
      barred
    } else if left < lefts and right < rights {
      pair = Pair { left, right }
      if problem.allows(pair) { i128(problem.cost(pair)) } else { barred }
    } else if left < lefts {
      if right - rights == left { i128(problem.left[left].penalty) } else { barred }
    } else if right < rights {
      if left - lefts == right { i128(problem.right[right].penalty) } else { barred }
    } else {
      i128(0)
    }
  })))
}

fn cheapest_square(costs: [List<i128>]) -> i128 {
  size = costs.size

  // An extra column, at `size`, holds the row that's being added.
  var owners = List<Size?>.filled(size + 1, none)
  var row_potentials = List.filled(size, i128(0)), potentials = List.filled(size + 1, i128(0))
  for root in 0..size {
    owners[size] = root
    var slack = List.filled(size + 1, barred * 4), before = List.filled(size + 1, size)
    var is_seen = List.filled(size + 1, false), column = size
    while owners[column] is some(row) {
      is_seen[column] = true
      var next = size
      for other in 0..size {
        if is_seen[other] { continue }
        reduced = costs[row][other] - row_potentials[row] - potentials[other]
        if reduced < slack[other] { (slack[other], before[other]) = (reduced, column) }
        if slack[other] < slack[next] { next = other }
      }

      step = slack[next]
      for other in 0..=size {
        if is_seen[other] and owners[other] is some(owner) {
          row_potentials[owner] += step
          potentials[other] -= step
        } else {
          slack[other] -= step
        }
      }

      column = next
    }

    while column != size {
      owners[column] = owners[before[column]]
      column = before[column]
    }
  }

  var total: i128 = 0
  for column in 0..size {
    total += costs[owners[column] else panic("every column is used")][column]
  }

  total
}

// The graph whose distances give the extra costs, with an edge for every allowed pair. A node is a
// right item or its partner, and the last one stands for the leftovers. It's only fast enough
// because it takes the answer's prices, which the checker has to have accepted.
data PlainGraph {
  left_nodes: List<Int>,
  right_nodes: List<Int>,
  slacks: List<List<Int?>>,
  steps: List<(Int, Int, Int)>,
}

const unreached = 1 << 61

fn PlainGraph.new(problem: Problem, answer: Answer) -> PlainGraph {
  spare = problem.right.size
  var left_nodes = List.filled(problem.left.size, spare), right_nodes = List.filled(spare, spare)
  for pair in answer.pairs {
    (left_nodes[pair.left], right_nodes[pair.right]) = (pair.right, pair.right)
  }

  slacks = List.filled_by(problem.left.size, left => List.filled_by(spare, right => {
    pair = Pair { left, right }
    prices = answer.left_prices[left] + answer.right_prices[right]
    if problem.allows(pair) { some(problem.cost(pair) - prices) } else { none }
  }))

  // A pinned item can't be swapped or left over, so it has no step.
  var steps = List<(Int, Int, Int)>()
  for right, item in problem.right {
    if problem.pinned.any(pin => pin.right == right) { continue }
    steps.push((right_nodes[right], spare, item.penalty - answer.right_prices[right]))
  }

  for left, item in problem.left {
    if problem.pinned.any(pin => pin.left == left) { continue }
    steps.push((spare, left_nodes[left], item.penalty - answer.left_prices[left]))
    for right, slack in slacks[left] {
      if slack is some(length) { steps.push((right_nodes[right], left_nodes[left], length)) }
    }
  }

  PlainGraph { left_nodes, right_nodes, slacks, steps }
}

fn PlainGraph.extras(self, left: Size, distances: [Int]) -> List<Int?> {
  List.filled_by(@right_nodes.size, right => {
    @slacks[left][right].map(slack => slack + distances[@right_nodes[right]])
  })
}

// The extra costs of one left item, by the Bellman-Ford method.
pub fn plain_extras(problem: Problem, answer: Answer, forced: Size) -> List<Int?> {
  graph = PlainGraph(problem, answer)
  var distances = List.filled(problem.right.size + 1, unreached), has_changed = true
  distances[graph.left_nodes[forced]] = 0
  while replace(edit has_changed, false) {
    for (from, to, length) in graph.steps {
      if distances[from] + length < distances[to] {
        distances[to] = distances[from] + length
        has_changed = true
      }
    }
  }

  graph.extras(forced, distances)
}

// Every extra cost, by the Floyd-Warshall method.
pub fn all_plain_extras(problem: Problem, answer: Answer) -> List<List<Int?>> {
  graph = PlainGraph(problem, answer)
  count = problem.right.size + 1
  var distances = List.filled(count, List.filled(count, unreached))
  for node in 0..count { distances[node][node] = 0 }
  for (from, to, length) in graph.steps { distances[from][to] = min(distances[from][to], length) }
  for via in 0..count {
    onward = copy distances[via]
    for edit row in distances {
      start = row[via]
      for to, rest in onward { row[to] = min(row[to], start + rest) }
    }
  }

  List.filled_by(problem.left.size, left => graph.extras(left, distances[graph.left_nodes[left]]))
}
