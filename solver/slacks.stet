// Works out every pair's slack with proved vector loops, and needs no table.

import parallel
import ../model/blocks { block_size }
import ../model/heights { Length, heights_of }
import ../model/lane { Lane, fits_lanes }
import ../model/meaning { is_allowed, is_eligible }
import ../model/problem { Pair, Problem }
import ../model/stripe { Stripe }
import ../model/swaps { Swaps }

pub type Slacks<N: Lane> {
  pub readonly swaps: Swaps,
  pub readonly stripes: List<Stripe<N>>,
  // The right items that each left item is forbidden.
  forbidden: List<List<Size>>,
}
  claim @stripes.size == @swaps.leftovers().ceil_div(block_size)
  claim every at, stripe in @stripes {
    stripe.from == at * block_size and stripe.is_of(@swaps.problem)
  }
  claim @forbidden.size == @swaps.nodes.size and lists_all(@forbidden, @swaps.problem)

spec fn lists_all(forbidden: [List<Size>], problem: Problem) -> Bool {
  every pair: Pair {
    if pair.left < forbidden.size {
      forbidden[pair.left].has(pair.right) == problem.forbidden.has(pair)
    }
  }
}

pub fn Slacks.new(take swaps: Swaps) -> Slacks<N> {
  proved require fits_lanes<N>(swaps.problem)
  claim identical(result.swaps, old swaps)

  stripes = parallel.filled_by(
    swaps.leftovers().ceil_div(block_size),
    at => Stripe<N>.new(swaps.problem, at * block_size),
  )
  forbidden = forbidden_lists(swaps.problem)
  Slacks { swaps, stripes, forbidden }
}

fn forbidden_lists(problem: Problem) -> List<List<Size>> {
  claim result.size == problem.left.size and lists_all(result, problem)

  var lists = List.filled(problem.left.size, List<Size>())
  for pair in problem.forbidden {
    invariant lists.size == problem.left.size and every other: Pair {
      if other.left < lists.size {
        lists[other.left].has(other.right)
          == (problem.forbidden.has(other) and not _rest.has(other))
      }
    }

    lists[pair.left].push(pair.right)
  }

  lists
}

// This left item's slack with each right item that it's allowed, plus that item's distance.
pub simd fn Slacks.plus(self, left: Size, distances: [Length]) -> List<Int?> {
  require left < @swaps.nodes.size
  claim result.size == @swaps.leftovers() and every right, sum in result {
    pair = Pair { left, right }
    (sum is not none) == is_allowed(@swaps.problem, pair)
      and if sum is some(found) {
        found == @swaps.slack(pair) + heights_of(distances).at(right)
      }
  }

  own_price = @swaps.answer.left_prices[left]
  var sums = List<Int?>.filled(@swaps.leftovers(), none)
  for at, stripe in @stripes {
    invariant sums.size == @swaps.leftovers() and every right, sum in sums {
      if right < at * block_size {
        @is_sum(Pair { left, right }, distances, sum)
      } else {
        sum is none
      }
    }

    costs = stripe.costs(@swaps.problem, left)
    for right in stripe.from..stripe.to {
      invariant sums.size == @swaps.leftovers() and every other, sum in sums {
        if other < right {
          @is_sum(Pair { left, right: other }, distances, sum)
        } else {
          sum is none
        }
      }

      cost = costs[right - stripe.from]
      if cost == N.barred { continue }
      sums[right] = cost.int() - own_price - @swaps.answer.right_prices[right] + distances[right]
    }
  }

  spec unlisted = sums
  for at, right in @forbidden[left] {
    invariant sums.size == unlisted.size and every other, sum in sums {
      if @forbidden[left][..at].has(other) { sum is none } else { sum == unlisted[other] }
    }

    sums[right] = none
  }

  sums
}

// The same for one pair, as if none were listed as forbidden.
spec fn Slacks.is_sum(self, pair: Pair, distances: [Length], sum: Int?) -> Bool {
  (sum is not none) == is_eligible(@swaps.problem, pair)
    and if sum is some(found) {
      found == @swaps.slack(pair) + heights_of(distances).at(pair.right)
    }
}
