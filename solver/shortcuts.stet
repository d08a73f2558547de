// The pass over every pair that cuts the graph of swaps down to the edges that beat the landmarks.
// Vector loops pass over those that don't beat the left item's nearest one.

import masks
import parallel
import ../model/blocks { block_size }
import ../model/duality { price_of }
import ../model/heights { Edge, Heights, heights_of }
import ../model/items { Pair }
import ../model/lane { Lane }
import ../model/meaning { cost_of, is_allowed, is_eligible }
import ../model/stripe { Stripe }
import ../model/swaps { Swaps }
import ./network { Landmark, all_admit, all_span, nearest_to }
import ./slacks { Slacks }

// Two of these add up in an Int.
type Half = Int where -(1 << 62) <= it < 1 << 62

// A left item's nearest landmark, and its price plus its distance from there.
data Approach { landmark: Size, price: Half }

// The edges of the pairs that beat every landmark. With the landmarks, they stand for all of them.
pub fn find_shortcuts<N: Lane>(slacks: Slacks<N>, landmarks: [Landmark]) -> List<Edge> {
  proved require all_span(landmarks, slacks.swaps.node_count())
  claim every heights: Heights {
    if slacks.swaps.pairs_admit(heights) { heights.fit(result) }
  }

  claim every heights: Heights {
    if all_admit(landmarks, heights) and heights.fit(result) { slacks.swaps.pairs_admit(heights) }
  }

  swaps = slacks.swaps
  approaches = List.filled_by(swaps.left_count(), left => {
    landmark = nearest_to(landmarks, swaps.nodes[left])
    price = swaps.answer.left_prices[left] + landmarks[landmark].outward[swaps.nodes[left]]
    Approach { landmark, price }
  })

  // With `parallel.map`, a program that adds the package can't prove what `shortcuts_from` needs.
  found = parallel.filled_by(slacks.stripes.size, at => {
    shortcuts_from(swaps, slacks.stripes[at], landmarks, approaches)
  })

  edges = found.flatten()
  prove every heights: Heights {
    if all_admit(landmarks, heights) and heights.fit(edges) { swaps.pairs_admit(heights) }
  } by {
    prove every some_edges in found { heights.fit(some_edges) }
    prove every pair: Pair {
      if pair.left < swaps.left_count() and pair.right < swaps.right_count() {
        is_covered(swaps, landmarks, found[pair.right / block_size], pair)
      }
    }
  }

  edges
}

// The pair's edge is among these, or it has none, or a landmark is as good.
spec fn is_covered(swaps: Swaps, landmarks: [Landmark], edges: [Edge], pair: Pair) -> Bool {
  opaque

  node = swaps.nodes.get(pair.left) else return false
  not is_allowed(swaps.problem, pair)
    or (any mark in landmarks { mark.detour(pair.right, node, false) <= swaps.slack(pair) })
    or any edge in edges {
      edge.from == pair.right and edge.to == node and edge.length == swaps.slack(pair)
    }
}

simd fn shortcuts_from<N: Lane>(
  swaps: Swaps,
  stripe: Stripe<N>,
  landmarks: [Landmark],
  approaches: [Approach],
) -> List<Edge> {
  proved require stripe.is_of(swaps.problem), all_span(landmarks, swaps.node_count())
  proved require approaches.size == swaps.left_count() and every left, approach in approaches {
    approach.landmark < landmarks.size
      and approach.price
        == swaps.answer.left_prices[left] + landmarks[approach.landmark].outward[swaps.nodes[left]]
  }

  claim every heights: Heights {
    if swaps.pairs_admit(heights) { heights.fit(result) }
  }

  claim every pair: Pair {
    if pair.left < approaches.size and stripe.from <= pair.right < stripe.to {
      is_covered(swaps, landmarks, result, pair)
    }
  }

  detours = landmarks.map(mark => prices_by_way_of(swaps, mark, stripe.from, stripe.to))
  var edges = List<Edge>(), places = List<Int>()
  for left, approach in approaches {
    // No edge of an earlier left item has been missed.
    invariant every pair: Pair {
      if pair.left < left and stripe.from <= pair.right < stripe.to {
        is_covered(swaps, landmarks, edges, pair)
      }
    }

    costs = stripe.costs(swaps.problem, left)
    find_below(edit places, costs, approach.price, detours[approach.landmark])

    // The nearest landmark is as good as any pair that the vector loop passed over.
    prove every k in 0..stripe.to - stripe.from {
      places.has(k) or is_covered(swaps, landmarks, edges, Pair { left, right: stripe.from + k })
    }

    for at, place in places {
      invariant every pair: Pair {
        if pair.left <= left and stripe.from <= pair.right < stripe.to {
          is_covered(swaps, landmarks, edges, pair)
            or (pair.left == left and places[at..].has(pair.right - stripe.from))
        }
      }

      pair = Pair { left, right: stripe.from + place }
      if pair.right < stripe.to {
        add_if_shortcut(edit edges, swaps, landmarks, pair, costs[place].int())
      }
    }
  }

  edges
}

inline fn is_below<N: Lane>(cost: N, limit: Int) -> Bool {
  (cost != N.barred) & (cost.int() < limit)
}

// Lists the places where a cost isn't barred, and is less than its two prices.
inline fn find_below<N: Lane>(
  edit places: List<Int>,
  costs: [N; block_size],
  own: Half,
  others: [Half; block_size],
) {
  claim every k: Int {
    places.has(k) == (0 <= k < block_size and is_below(costs[k], own + others[k]))
  }

  places.clear()
  for half in 0..block_size / 64 {
    start = 64 * half
    var mask = masks.bitmask_x64(k => is_below(costs[start + k], own + others[start + k]))
    spec var done = 0
    while mask != 0 {
      invariant 0 <= done <= 64 and every k in 0..64 {
        has_bit(mask, k) == (k >= done and is_below(costs[start + k], own + others[start + k]))
      }

      invariant every k: Int {
        places.has(k) == (0 <= k < start + done and is_below(costs[k], own + others[k]))
      }

      decreases mask

      bit = masks.first_set_bit(mask)
      places.push(start + bit)
      mask = masks.clear_first_set_bit(mask)
      spec done = bit + 1
    }
  }
}

// Each right item's price plus its distance to the landmark.
fn prices_by_way_of(swaps: Swaps, mark: Landmark, from: Size, to: Size) -> [Half; block_size] {
  claim every k in 0..min(to - from, block_size) {
    result[k]
      == price_of(swaps.answer.right_prices, from + k) + heights_of(mark.inward).at(from + k)
  }

  var prices: [Half; block_size] = [0; block_size]
  for right in from..to {
    prices[right - from] = swaps.answer.right_prices[right] + mark.inward[right]
  }

  prices
}

inline fn add_if_shortcut(
  edit edges: List<Edge>,
  swaps: Swaps,
  landmarks: [Landmark],
  pair: Pair,
  cost: Int,
) {
  proved require pair.left < swaps.left_count(),
    pair.right < swaps.right_count(),
    cost == cost_of(swaps.problem, pair)
  proved require is_eligible(swaps.problem, pair)
  claim every other: Pair {
    if other == pair or is_covered(swaps, landmarks, old edges, other) {
      is_covered(swaps, landmarks, edges, other)
    }
  }

  claim every heights: Heights {
    if swaps.pairs_admit(heights) and heights.fit(old edges) { heights.fit(edges) }
  }

  node = swaps.nodes[pair.left]
  slack = cost - swaps.answer.left_prices[pair.left] - swaps.answer.right_prices[pair.right]
  if landmarks.any(mark => mark.inward[pair.right] + mark.outward[node] <= slack) { return }
  if not swaps.problem.forbidden.has(pair) { edges.push(swaps.edge_of(pair, cost)) }
}
