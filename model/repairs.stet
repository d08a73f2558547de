// The proof that some pairing with a forced pair costs just what its extra cost says.
//
// A *repair* is a pairing that leaves the forced left item free, and one node's right item too. The
// nodes that have repairs grow in number as in Dijkstra's search, by one swap each. If no edge out
// of them were as long as the distances say, the rest could all be higher.
//
// A pinned item is never freed. Its node shares the repair of the leftovers' node.

import ./exchange { adding_a_pair, pairs_are_few, removing_a_pair }
import ./heights { Heights, Length, heights_of }
import ./items { Pair }
import ./meaning {
  is_allowed, is_floor_with, is_paired, is_pairing, is_pinned, is_reached_with, total_of,
}
import ./problem
import ./repricing { heights_give_a_floor }
import ./swaps { Swaps }

pub proof fn distances_give_extra_costs(swaps: Swaps, forced: Pair, distances: [Length]) {
  require forced.left < swaps.left_count(), forced.right < swaps.right_count()
  require is_allowed(swaps.problem, forced),
    swaps.has_distances(swaps.nodes[forced.left], distances)

  spec total = swaps.answer.total + swaps.slack(forced) + distances[forced.right]
  claim is_reached_with(swaps.problem, forced, total)
    and is_floor_with(swaps.problem, forced, total)

  heights_give_a_floor(swaps, heights_of(distances), forced)

  // The answer already has each pin, and none of its pairs has any slack.
  if swaps.problem.pinned.has(forced) { return }

  reached = range_list(0, distances.size).map(node => node == swaps.nodes[forced.left])
  the_source_has_a_repair(swaps, forced.left, reached)
  every_node_has_a_repair(swaps, forced.left, distances, reached, forced.right)
  prove every repair: Repair {
    if repair.frees(swaps, forced.left, forced.right, distances[forced.right]) {
      is_reached_with(swaps.problem, forced, total)
    }
  } by {
    adding_a_pair(swaps.problem, repair.pairs, forced)
    pairs_are_few(swaps.problem, repair.pairs + [forced])
  }
}

spec data Repair { pairs: List<Pair> }

// With the two free items counted at their prices, it adds no more than `distance` to the total.
spec fn Repair.frees(self, swaps: Swaps, left: Int, node: Int, distance: Int) -> Bool {
  is_pairing(swaps.problem, @pairs)
    and not is_paired(left, @pairs, :left)
    and (is_pinned(swaps.problem, :right, node) or not is_paired(node, @pairs, :right))
    and total_of(swaps.problem, @pairs) - swaps.left_slack(left) - swaps.right_slack(node)
      <= swaps.answer.total + distance
}

// It only differs from the answer at the nodes that have been reached.
spec fn Repair.stays_in(self, swaps: Swaps, reached: [Bool]) -> Bool {
  (every pair in swaps.answer.pairs { @pairs.has(pair) or reached.get(pair.right) == true })
    and every pair in @pairs {
      swaps.answer.pairs.has(pair)
        or (pair.left < swaps.left_count()
          and reached.get(swaps.nodes[pair.left]) == true
          and reached.get(pair.right) == true)
    }
}

spec fn has_repair(swaps: Swaps, left: Int, reached: [Bool], node: Int, distance: Int) -> Bool {
  any repair: Repair {
    repair.frees(swaps, left, node, distance) and repair.stays_in(swaps, reached)
  }
}

proof fn is_a_repair(
  swaps: Swaps,
  left: Int,
  reached: [Bool],
  node: Int,
  distance: Int,
  repair: Repair,
) {
  require repair.frees(swaps, left, node, distance), repair.stays_in(swaps, reached)
  claim has_repair(swaps, left, reached, node, distance)
}

// It's the answer itself, less the left item's own pair.
proof fn the_source_has_a_repair(swaps: Swaps, left: Size, reached: [Bool]) {
  require left < swaps.left_count(), reached.get(swaps.nodes[left]) == true
  require not is_pinned(swaps.problem, :left, left)
  claim has_repair(swaps, left, reached, swaps.nodes[left], 0)

  pairs = swaps.answer.pairs
  if pairs.find_where(pair => pair.left == left) is some(at) {
    removing_a_pair(swaps.problem, pairs, at)
  }
}

proof fn every_node_has_a_repair(
  swaps: Swaps,
  left: Size,
  distances: [Length],
  reached: [Bool],
  goal: Size,
) {
  require left < swaps.left_count(), swaps.has_distances(swaps.nodes[left], distances)
  require reached.size == distances.size, goal < reached.size, reached[swaps.nodes[left]]
  require every node in 0..reached.size {
    if reached[node] { has_repair(swaps, left, reached, node, distances[node]) }
  }

  decreases reached.count(is_reached => not is_reached)
  claim any repair: Repair { repair.frees(swaps, left, goal, distances[goal]) }

  if reached[goal] { return }
  some_edge_leads_on(swaps, swaps.nodes[left], distances, reached, goal)
  prove every from: Size, to: Size {
    if leads_on(swaps, distances, reached, from, to) {
      any repair: Repair { repair.frees(swaps, left, goal, distances[goal]) }
    }
  } by {
    spec more = reached.with_item_at(to, true)
    prove every repair: Repair {
      if repair.frees(swaps, left, from, distances[from]) and repair.stays_in(swaps, reached) {
        has_repair(swaps, left, more, to, distances[to])
      }
    } by {
      one_more_swap(swaps, left, distances, reached, from, to, repair)
    }

    every_node_has_a_repair(swaps, left, distances, more, goal)
  }
}

// The edge on which this left item is handed a node's right item, or is left over, is no longer
// than this.
spec fn is_handed(swaps: Swaps, left: Size, from: Size, length: Int) -> Bool {
  if from == swaps.leftovers_node() { return swaps.left_slack(left) <= length }
  pair = Pair { left, right: from }
  is_allowed(swaps.problem, pair) and swaps.slack(pair) <= length
}

// An edge to a node that hasn't been reached, which is only as long as the two distances differ.
spec fn leads_on(swaps: Swaps, distances: [Length], reached: [Bool], from: Size, to: Size) -> Bool {
  if max(from, to) >= min(reached.size, distances.size) or not reached[from] or reached[to] {
    return false
  }

  length = distances[to] - distances[from]
  (to == swaps.leftovers_node() and swaps.right_slack(from) <= length)
    or (from == swaps.leftovers_node()
      and not is_paired(to, swaps.answer.pairs, :right)
      and 0 <= length)
    or any left in 0..swaps.left_count() {
      swaps.nodes[left] == to and is_handed(swaps, left, from, length)
    }
}

proof fn some_edge_leads_on(
  swaps: Swaps,
  source: Size,
  distances: [Length],
  reached: [Bool],
  goal: Size,
) {
  require swaps.has_distances(source, distances), reached.size == distances.size
  require reached[source], goal < reached.size, not reached[goal]
  claim any from: Size, to: Size { leads_on(swaps, distances, reached, from, to) }

  raised = Heights {
    levels: range_list(0, reached.size).map(node => distances[node] + Int(not reached[node])),
  }

  prove not raised.are_below(source, distances) by {
    prove raised.at(goal) - raised.at(source) > distances[goal]
  }

  prove not swaps.admits(raised)
  if every from: Size, to: Size { not leads_on(swaps, distances, reached, from, to) } {
    prove every pair: Pair {
      if pair.left < swaps.left_count()
          and pair.right < swaps.right_count()
          and is_allowed(swaps.problem, pair) {
        raised.at(swaps.nodes[pair.left]) <= raised.at(pair.right) + swaps.slack(pair)
      }
    } by {
      prove not leads_on(swaps, distances, reached, pair.right, swaps.nodes[pair.left])
    }

    prove every left, node in swaps.nodes {
      not leads_on(swaps, distances, reached, swaps.leftovers_node(), node)
        and raised.at(node) <= raised.at(swaps.leftovers_node()) + swaps.left_slack(left)
    }

    prove every right in 0..swaps.right_count() {
      not leads_on(swaps, distances, reached, right, swaps.leftovers_node())
        and not leads_on(swaps, distances, reached, swaps.leftovers_node(), right)
    }
  }
}

proof fn one_more_swap(
  swaps: Swaps,
  left: Size,
  distances: [Length],
  reached: [Bool],
  from: Size,
  to: Size,
  repair: Repair,
) {
  require reached.size == swaps.node_count(), leads_on(swaps, distances, reached, from, to)
  require left < swaps.left_count(), reached.get(swaps.nodes[left]) == true
  require repair.frees(swaps, left, from, distances[from]), repair.stays_in(swaps, reached)

  spec more = reached.with_item_at(to, true)
  claim has_repair(swaps, left, more, to, distances[to])

  length = distances[to] - distances[from]
  if range_list(0, swaps.left_count()).find_where(
    taker => swaps.nodes.get(taker) == to and is_handed(swaps, taker, from, length)
  ) is some(taker) and not is_pinned(swaps.problem, :left, taker) {
    // The taker leaves its partner, if it has one, and then takes the free item, if there is one.
    parted = without_taker(swaps, left, reached, taker, from, distances[from], repair)
    if from != swaps.leftovers_node() {
      adding_a_pair(swaps.problem, parted.pairs, Pair { left: taker, right: from })
    }
  } else {
    // The edge leaves an item over, or leads to one that's free or pinned, so no pair changes.
    is_a_repair(swaps, left, more, to, distances[to], repair)
  }
}

// The repair without the pair that the taker is in, which frees the taker's node.
spec fn without_taker(
  swaps: Swaps,
  left: Size,
  reached: [Bool],
  taker: Size,
  from: Size,
  distance: Int,
  repair: Repair,
) -> Repair {
  opaque

  require taker < swaps.left_count(),
    reached.size == swaps.node_count(),
    reached.get(swaps.nodes[taker]) == false
  require not is_pinned(swaps.problem, :left, taker)
  require repair.frees(swaps, left, from, distance), repair.stays_in(swaps, reached)

  spec to = swaps.nodes[taker]
  claim result.frees(swaps, left, from, distance + swaps.left_slack(taker) + swaps.right_slack(to))
  claim result.stays_in(swaps, reached.with_item_at(to, true))
  claim not is_paired(taker, result.pairs, :left) and not is_paired(to, result.pairs, :right)

  at = repair.pairs.find_where(pair => pair.left == taker) else return repair
  prove swaps.answer.pairs.has(repair.pairs[at])
  prove repair.pairs[at].right == to and swaps.slack(repair.pairs[at]) >= 0
  proof removing_a_pair(swaps.problem, repair.pairs, at)
  Repair { pairs: repair.pairs.without(at) }
}
