// Works out every pair's slack with proved vector loops, and stores no costs.

import parallel
import ../model/blocks { block_size }
import ../model/heights { Length, heights_of }
import ../model/items { Pair }
import ../model/lane { Lane, fits_lanes }
import ../model/meaning { is_allowed }
import ../model/stripe { Stripe }
import ../model/swaps { Swaps }

pub type Slacks<N: Lane> { pub readonly swaps: Swaps, pub readonly stripes: List<Stripe<N>> }
  claim @stripes.size == @swaps.right_count().ceil_div(block_size)
  claim every at, stripe in @stripes {
    stripe.from == at * block_size and stripe.is_of(@swaps.problem)
  }

pub fn Slacks.new(take swaps: Swaps) -> Slacks<N> {
  proved require fits_lanes<N>(swaps.problem)
  claim identical(result.swaps, old swaps)

  stripes = parallel.filled_by(
    swaps.right_count().ceil_div(block_size),
    at => Stripe<N>.new(swaps.problem, at * block_size),
  )
  Slacks { swaps, stripes }
}

// This left item's slack with each right item that it's allowed, plus that item's distance.
pub simd fn Slacks.plus(self, left: Size, distances: [Length]) -> List<Int?> {
  require left < @swaps.left_count()
  claim result.size == @swaps.right_count() and every right, sum in result {
    pair = Pair { left, right }
    (sum is not none) == is_allowed(@swaps.problem, pair)
      and if sum is some(found) {
        found == @swaps.slack(pair) + heights_of(distances).at(right)
      }
  }

  own_price = @swaps.answer.left_prices[left]
  var sums = List<Int?>.filled(@swaps.right_count(), none)
  for at, stripe in @stripes {
    invariant sums.size == @swaps.right_count() and every right, sum in sums {
      if right < at * block_size {
        @is_sum(Pair { left, right }, distances, sum)
      } else {
        sum is none
      }
    }

    costs = stripe.costs(@swaps.problem, left)
    for right in stripe.from..stripe.to {
      invariant sums.size == @swaps.right_count() and every other, sum in sums {
        if other < right {
          @is_sum(Pair { left, right: other }, distances, sum)
        } else {
          sum is none
        }
      }

      cost = costs[right - stripe.from]
      if cost == N.barred or @swaps.problem.forbidden.has(Pair { left, right }) { continue }
      sums[right] = cost.int() - own_price - @swaps.answer.right_prices[right] + distances[right]
    }
  }

  sums
}

// The same for one pair.
spec fn Slacks.is_sum(self, pair: Pair, distances: [Length], sum: Int?) -> Bool {
  (sum is not none) == is_allowed(@swaps.problem, pair)
    and if sum is some(found) {
      found == @swaps.slack(pair) + heights_of(distances).at(pair.right)
    }
}
