// How large a pair's cost can be.
//
// The *limit* on costs decides which problems are refused, and counts every entry of each table. A
// problem's `cost_bound` steers the solver, so it only counts the entries that its items pick. Both
// count the terms and the quotes in the same way.

import ./formulas { Measure, Term }
import ./items { Item, max_amount }
import ./meaning { size_of }
import ./quotes { Quote, largest_quote }
import ./refusal { InvalidProblem }
import ./tables { Table, whole_tables_bound }

// The most that the terms add to any pair's cost, and the most that a quote does, both by size.
pub data PartBounds { terms: Int, quote: Int }

// Checks that the terms, the whole tables and the largest quote add up to no more than the limit.
pub fn check_cost_limit(
  left: [Item],
  right: [Item],
  terms: [Term],
  tables: [Table],
  quotes: [Quote],
) -> PartBounds fails InvalidProblem {
  proved require meaning.is_well_formed(left, right, terms, [])
  claim never panics
  claim succeeds or fails :costs_too_large
  claim if succeeds {
    0 <= result.terms
      and meaning.are_bounded(left, right, terms, result.terms)
      and result.quote == meaning.largest_quote_of(quotes)
  }

  spec amounts = meaning.amounts_bound_of(tables, quotes)
  claim if succeeds {
    result.terms + amounts <= max_amount
      and 0 <= meaning.tables_bound_of(tables)
      and meaning.are_entries_small(tables)
      and meaning.are_measurable(left, right, terms)
  }

  claim every ceilings: List<Int> {
    if meaning.are_entries_small(tables)
        and meaning.are_low_ceilings(left, right, terms, ceilings, amounts) {
      succeeds
    }
  }

  of_tables = whole_tables_bound(tables) else fail :costs_too_large
  of_terms = terms_bound(left, right, terms) else fail :costs_too_large
  of_quote = largest_quote(quotes)
  if of_quote + of_tables + of_terms > max_amount { fail :costs_too_large }
  PartBounds { terms: of_terms, quote: Int(of_quote) }
}

// The least and the greatest value that one attribute has in a list, or that some entries have.
pub data Span { low: Int, high: Int }

pub fn Span.largest_size(self) -> i128 { max(-i128(@low), i128(@high)) }

fn span_of(items: [Item], attribute: Size) -> Span? {
  require every item in items { attribute < item.attributes.size }
  claim never panics
  claim (result is none) == items.is_empty()
  claim if result is some(span) {
    every at in 0..items.size {
      span.low <= meaning.attribute_of(items, at, attribute) <= span.high
    }
  }

  claim if result is some(span) {
    (any at in 0..items.size { meaning.attribute_of(items, at, attribute) == span.low })
      and any at in 0..items.size { meaning.attribute_of(items, at, attribute) == span.high }
  }

  values = items.map(item => item.attributes[attribute])
  Span { low: try values.min(), high: try values.max() }
}

// The largest size that the measure can have for values in these spans, if an i128 can hold it.
fn measure_bound(measure: Measure, left: Span, right: Span) -> i128? {
  claim if result is some(largest) {
    every own: Int {
      every other: Int {
        if left.low <= own <= left.high and right.low <= other <= right.high {
          size_of(meaning.measured(own, measure, other)) <= largest
        }
      }
    }
  }

  // It's reached at the spans' ends.
  spec at_ends = max(
    max(
      size_of(meaning.measured(left.low, measure, right.low)),
      size_of(meaning.measured(left.low, measure, right.high)),
    ),
    max(
      size_of(meaning.measured(left.high, measure, right.low)),
      size_of(meaning.measured(left.high, measure, right.high)),
    ),
  )
  claim if left.low <= left.high and right.low <= right.high {
    if result is some(largest) { 0 <= largest <= at_ends } else { at_ends > max_amount }
  }

  above = max(i128(left.high) - right.low, 0)
  below = max(i128(right.high) - left.low, 0)
  match measure {
    :distance => max(above, below)
    :squared_distance => max(above, below).checked_mul(max(above, below))
    :excess => above
    :shortfall => below
    :mismatch => min(max(above, below), 1)
    :product => left.largest_size().checked_mul(right.largest_size())
  }
}

// The largest size that the term's measure has for any pair, or none if that's over `max_amount`.
fn largest_measure(left: [Item], right: [Item], term: Term) -> Int? {
  claim if result is some(largest) {
    0 <= largest <= max_amount and meaning.is_ceiling(left, right, term, largest)
  }

  claim every ceiling in 0..=max_amount {
    if meaning.is_ceiling(left, right, term, ceiling) {
      result is some(largest) and largest <= ceiling
    }
  }

  // If a list is empty, there are no pairs to have a cost.
  left_span = span_of(left, term.left) else return 0
  right_span = span_of(right, term.right) else return 0
  largest = try measure_bound(term.measure, left_span, right_span)
  if largest > max_amount { none } else { Int(largest) }
}

// Adds up each term at its largest, or returns none if that or a measure is over `max_amount`.
fn terms_bound(left: [Item], right: [Item], terms: [Term]) -> Int? {
  proved require meaning.is_well_formed(left, right, terms, [])
  claim never panics
  claim if result is some(bound) {
    0 <= bound <= max_amount
      and meaning.are_bounded(left, right, terms, bound)
      and meaning.are_measurable(left, right, terms)
  }

  // No ceilings on the measures give a lower sum.
  claim every ceilings: List<Int> {
    if meaning.are_low_ceilings(left, right, terms, ceilings, 0) {
      result is some(bound) and bound <= meaning.weighted_sum(terms, ceilings, terms.size)
    }
  }

  var total: i128 = 0
  for at, term in terms {
    invariant 0 <= total <= max_amount
    invariant meaning.are_bounded(left, right, terms[..at], total)
    invariant meaning.are_measurable(left, right, terms[..at])
    invariant every ceilings: List<Int> {
      if meaning.are_low_ceilings(left, right, terms, ceilings, 0) {
        total <= meaning.weighted_sum(terms, ceilings, at)
      }
    }

    largest = try largest_measure(left, right, term)
    prove every ceilings: List<Int> {
      if meaning.are_low_ceilings(left, right, terms, ceilings, 0) {
        largest <= ceilings[at]
          and total + size_of(term.weight) * largest
            <= meaning.weighted_sum(terms, ceilings, at + 1)
            <= max_amount
      }
    } by {
      adds_a_term(terms, ceilings, at, largest)
    }

    total += i128(term.weight).abs() * largest
    if total > max_amount { return none }
  }

  Int(total)
}

// A term that's within its ceiling keeps the running total within the ceilings' whole sum.
proof fn adds_a_term(terms: [Term], ceilings: [Int], at: Int, largest: Int) {
  require 0 <= at < terms.size, ceilings.size == terms.size, largest <= ceilings[at]
  require every ceiling in ceilings { ceiling >= 0 }
  claim meaning.weighted_sum(terms, ceilings, at) + size_of(terms[at].weight) * largest
    <= meaning.weighted_sum(terms, ceilings, at + 1)
  claim meaning.weighted_sum(terms, ceilings, at + 1)
    <= meaning.weighted_sum(terms, ceilings, terms.size)
}
