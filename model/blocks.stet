// The vector loops that work out what one item costs with a block of others.

import ./formulas { Measure, Relation }
import ./lane { Lane }
import ./meaning { is_related, measured, size_of }

// A block of 32-bit numbers fills eight AVX-512 registers.
pub const block_size = 128

// The last number is repeated to fill the block.
pub fn block_of<N: Lane>(numbers: [N]) -> [N; block_size] {
  require 1 <= numbers.size <= block_size
  claim every k in 0..numbers.size { result[k] == numbers[k] }

  var block = [numbers[numbers.size - 1]; block_size]
  block[..numbers.size].copy_from(numbers)
  block
}

pub fn blocks_of<N: Lane>(numbers: [N]) -> List<[N; block_size]> {
  numbers.chunks(block_size).map(chunk => block_of(chunk))
}

// Adds a term to each cost. The arithmetic has no guards, since Problem.new has bounded every
// measure and sum.
pub inline fn charge<N: Lane>(
  edit costs: [N; block_size],
  weight: N,
  own: N,
  measure: Measure,
  others: [N; block_size],
) {
  claim every k in 0..block_size {
    before = (old costs)[k].int()
    added = weight.int() * measured(own.int(), measure, others[k].int())
    if size_of(before) + size_of(added) <= N.barred.int() { costs[k].int() == before + added }
  }

  match measure {
    :distance => add(edit costs, weight, k => max(own, others[k]).minus(min(own, others[k])))
    :squared_distance =>
      add(edit costs, weight, k => own.minus(others[k]).times(own.minus(others[k])))
    :excess => add(edit costs, weight, k => own.minus(min(own, others[k])))
    :shortfall => add(edit costs, weight, k => max(own, others[k]).minus(own))
    :mismatch => add(edit costs, weight, k => if own == others[k] { 0 } else { N.from_int(1) })
    :product => add(edit costs, weight, k => own.times(others[k]))
  }
}

inline fn add<N: Lane>(edit costs: [N; block_size], weight: N, measure: fn(Size) -> N) {
  if weight == N.from_int(1) {
    for k in 0..block_size { costs[k] = costs[k].plus(measure(k)) }
  } else {
    for k in 0..block_size { costs[k] = costs[k].plus(weight.times(measure(k))) }
  }
}

// Adds an amount to each cost. A pair that's barred in either stays so.
pub inline fn add_amounts<N: Lane>(edit costs: [N; block_size], amounts: [N; block_size]) {
  claim every k in 0..block_size {
    costs[k]
      == if (old costs)[k] == N.barred or amounts[k] == N.barred {
        N.barred
      } else {
        (old costs)[k].plus(amounts[k])
      }
  }

  for k in 0..block_size {
    sum = costs[k].plus(amounts[k])
    costs[k] = if (costs[k] == N.barred) | (amounts[k] == N.barred) { N.barred } else { sum }
  }
}

// What a table adds to a pair's cost, or N.barred for a blank. Problem.new has bounded the product,
// though the weight or the entry may be too large for a lane.
pub inline fn weighted<N: Lane>(weight: Int, entry: Int?) -> N {
  if entry is some(amount) { N.from_int(weight * amount) } else { N.barred }
}

// What the quotes add to the costs of a block of pairs that have none.
pub inline fn unquoted<N: Lane>(quoted_only: Bool) -> [N; block_size] {
  [if quoted_only { N.barred } else { N.from_int(0) }; block_size]
}

// Bars each pair that breaks a requirement.
pub inline fn enforce<N: Lane>(
  edit costs: [N; block_size],
  own: N,
  relation: Relation,
  others: [N; block_size],
) {
  claim every k in 0..block_size {
    costs[k]
      == if is_related(own.int(), relation, others[k].int()) { (old costs)[k] } else { N.barred }
  }

  match relation {
    :equal => keep(edit costs, k => own == others[k])
    :different => keep(edit costs, k => own != others[k])
    :at_least => keep(edit costs, k => own >= others[k])
    :at_most => keep(edit costs, k => own <= others[k])
    :within(limit) if limit < 0 => keep(edit costs, _ => false)
    :within(limit) => {
      (low, high) = window(own, limit)
      keep(edit costs, k => (low <= others[k]) & (others[k] <= high))
    }
    :has_bits_of => keep(edit costs, k => own.has_bits_of(others[k]))
    :bits_are_in => keep(edit costs, k => others[k].has_bits_of(own))
  }
}

// The values that are within this limit of `own`. No attribute lies beyond the ends of its lane, so
// stopping there loses none.
inline fn window<N: Lane>(own: N, limit: Int) -> (N, N) {
  low = max(own.int().saturating_sub(limit), -N.barred.int() - 1)
  high = min(own.int().saturating_add(limit), N.barred.int())
  (N.from_int(low), N.from_int(high))
}

pub inline fn keep<N: Lane>(edit costs: [N; block_size], is_allowed: fn(Size) -> Bool) {
  for k in 0..block_size {
    costs[k] = if is_allowed(k) { costs[k] } else { N.barred }
  }
}

pub inline fn least_of<N: Lane, n>(numbers: [N; n]) -> N {
  var least = N.barred
  for k in 0..n { least = min(least, numbers[k]) }
  least
}

pub inline fn greatest_of<N: Lane, n>(numbers: [N; n]) -> N {
  var greatest = N.from_int(-N.barred.int() - 1)
  for k in 0..n { greatest = max(greatest, numbers[k]) }
  greatest
}
