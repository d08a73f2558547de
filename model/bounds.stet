// How large a pair's cost can be.

import ./formulas { Measure, Term }
import ./items { Item, max_amount }
import ./meaning { size_of }

// The least and the greatest value that one attribute has in a list, or that some entries have.
pub data Span { low: Int, high: Int }

pub fn Span.largest_size(self) -> i128 { max(-i128(@low), i128(@high)) }

fn span_of(items: [Item], attribute: Size) -> Span? {
  require every item in items { attribute < item.attributes.size }
  claim never panics
  claim (result is none) == items.is_empty()
  claim if result is some(span) {
    every at in 0..items.size {
      span.low <= meaning.attribute_of(items, at, attribute) <= span.high
    }
  }

  claim if result is some(span) {
    (any at in 0..items.size { meaning.attribute_of(items, at, attribute) == span.low })
      and any at in 0..items.size { meaning.attribute_of(items, at, attribute) == span.high }
  }

  values = items.map(item => item.attributes[attribute])
  Span { low: try values.min(), high: try values.max() }
}

// The largest size that the measure can have for values in these spans, if an i128 can hold it.
fn measure_bound(measure: Measure, left: Span, right: Span) -> i128? {
  claim if result is some(largest) {
    every own: Int {
      every other: Int {
        if left.low <= own <= left.high and right.low <= other <= right.high {
          size_of(meaning.measured(own, measure, other)) <= largest
        }
      }
    }
  }

  // It's reached at the spans' ends.
  spec at_ends = max(
    max(
      size_of(meaning.measured(left.low, measure, right.low)),
      size_of(meaning.measured(left.low, measure, right.high)),
    ),
    max(
      size_of(meaning.measured(left.high, measure, right.low)),
      size_of(meaning.measured(left.high, measure, right.high)),
    ),
  )
  claim if left.low <= left.high and right.low <= right.high {
    if result is some(largest) { 0 <= largest <= at_ends } else { at_ends > max_amount }
  }

  above = max(i128(left.high) - right.low, 0)
  below = max(i128(right.high) - left.low, 0)
  match measure {
    :distance => max(above, below)
    :squared_distance => max(above, below).checked_mul(max(above, below))
    :excess => above
    :shortfall => below
    :mismatch => min(max(above, below), 1)
    :product => left.largest_size().checked_mul(right.largest_size())
  }
}

// The largest size that the term's measure has for any pair, or none if that's over `max_amount`.
fn largest_measure(left: [Item], right: [Item], term: Term) -> Int? {
  claim if result is some(largest) {
    0 <= largest <= max_amount and meaning.is_ceiling(left, right, term, largest)
  }

  claim every ceiling in 0..=max_amount {
    if meaning.is_ceiling(left, right, term, ceiling) {
      result is some(largest) and largest <= ceiling
    }
  }

  // If a list is empty, there are no pairs to have a cost.
  left_span = span_of(left, term.left) else return 0
  right_span = span_of(right, term.right) else return 0
  largest = try measure_bound(term.measure, left_span, right_span)
  if largest > max_amount { none } else { Int(largest) }
}

// Adds each term at its largest to `others`, or returns none if that or a measure is over
// `max_amount`.
pub fn cost_bound(left: [Item], right: [Item], terms: [Term], others: Int) -> Int? {
  proved require meaning.is_well_formed(left, right, terms, []), 0 <= others <= max_amount
  claim never panics
  claim if result is some(bound) {
    others <= bound <= max_amount
      and meaning.are_bounded(left, right, terms, bound - others)
      and meaning.are_measurable(left, right, terms)
  }

  claim every ceilings: List<Int> {
    if meaning.are_low_ceilings(left, right, terms, ceilings, others) { result is not none }
  }

  var total: i128 = 0
  for at, term in terms {
    invariant 0 <= total <= max_amount - others
    invariant meaning.are_bounded(left, right, terms[..at], total)
    invariant meaning.are_measurable(left, right, terms[..at])
    invariant every ceilings: List<Int> {
      if meaning.are_low_ceilings(left, right, terms, ceilings, others) {
        total <= meaning.weighted_sum(terms, ceilings, at)
      }
    }

    largest = try largest_measure(left, right, term)
    prove every ceilings: List<Int> {
      if meaning.are_low_ceilings(left, right, terms, ceilings, others) {
        largest <= ceilings[at]
          and total + size_of(term.weight) * largest
            <= meaning.weighted_sum(terms, ceilings, at + 1)
            <= max_amount - others
      }
    } by {
      adds_a_term(terms, ceilings, at, largest)
    }

    total += i128(term.weight).abs() * largest
    if total > max_amount - others { return none }
  }

  Int(total) + others
}

// A term that's within its ceiling keeps the running total within the ceilings' whole sum.
proof fn adds_a_term(terms: [Term], ceilings: [Int], at: Int, largest: Int) {
  require 0 <= at < terms.size, ceilings.size == terms.size, largest <= ceilings[at]
  require every ceiling in ceilings { ceiling >= 0 }
  claim meaning.weighted_sum(terms, ceilings, at) + size_of(terms[at].weight) * largest
    <= meaning.weighted_sum(terms, ceilings, at + 1)
  claim meaning.weighted_sum(terms, ceilings, at + 1)
    <= meaning.weighted_sum(terms, ceilings, terms.size)
}
