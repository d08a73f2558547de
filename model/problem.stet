// What a caller asks for: two lists of items, what a pair costs, and which pairs are allowed.

import ./formulas { Measure, Requirement, Term }
import ./items { Item, Pair, Side, check_items, max_amount }
import ./meaning {
  amounts_bound_of, charge_of, entry_of, largest_quote_of, picks_size_of, size_of, tables_cost_of,
  terms_cost_of,
}
import ./pins { are_pins_by_item, pins_by_item }
import ./quotes { Quote, are_in_order, find_quote, largest_quote, put_in_order }
import ./refusal { InvalidProblem }
import ./tables { Picks, Table, check_tables, picks_bound, tables_bound }

// A problem whose attributes all exist, whose costs and penalties are within `max_amount`, and
// whose pins can all be kept.
pub type Problem {
  pub readonly left: List<Item>,
  pub readonly right: List<Item>,
  pub readonly terms: List<Term>,
  pub readonly requirements: List<Requirement>,
  // There may be millions, so every copy of the problem shares them.
  pub readonly forbidden: Frozen<Set<Pair>>,
  pub readonly tables: List<Table>,
  // What the pairs pick in each table, and the most that those entries add to a cost, by size.
  picks: List<Picks>,
  entries_bound: Int,
  // They're in the order of their pairs, and every copy of the problem shares them.
  pub readonly quotes: Frozen<List<Quote>>,
  // A pair that has no quote isn't allowed.
  pub readonly quoted_only: Bool,
  // The pairs that every answer has to make, and each item's pin among them.
  pub readonly pinned: Set<Pair>,
  left_pins: List<Pair?>,
  right_pins: List<Pair?>,
  // No pair's cost is further from 0 than this, and nor is any sum of its parts. Unlike the limit
  // on costs, it leaves out the entries that no item picks.
  pub readonly cost_bound: Int,
  // No pair saves more than this, compared with leaving both of its items unpaired.
  pub readonly saving_bound: Int,
}
  claim 0 <= meaning.tables_bound_of(@tables) and amounts_bound_of(@tables, @quotes) <= max_amount
  claim meaning.are_bounded(@left, @right, @terms, max_amount - amounts_bound_of(@tables, @quotes))
  claim 0 <= @entries_bound
    and @entries_bound + largest_quote_of(@quotes) <= @cost_bound <= max_amount
  claim meaning.are_picks_bounded(@left, @right, @tables, @entries_bound)
  claim meaning.are_bounded(
    @left,
    @right,
    @terms,
    @cost_bound - @entries_bound - largest_quote_of(@quotes),
  )
  claim meaning.are_entries_small(@tables) and are_in_order(@quotes)
  claim every table in @tables { meaning.is_table_for(@left, @right, table) }
  claim meaning.are_measurable(@left, @right, @terms)
  claim meaning.is_well_formed(@left, @right, @terms, @requirements)
  claim every pair in @forbidden { pair.left < @left.size and pair.right < @right.size }
  claim @left_pins.size == @left.size and are_pins_by_item(@left_pins, @pinned, :left)
  claim @right_pins.size == @right.size and are_pins_by_item(@right_pins, @pinned, :right)

pub fn Problem.new(
  take left: List<Item>,
  take right: List<Item>,
  take terms: List<Term>,
  take requirements: List<Requirement> = [],
  forbidden: [Pair] = [],
  take tables: List<Table> = [],
  take quotes: List<Quote> = [],
  quoted_only: Bool = false,
  pinned: [Pair] = [],
) -> Problem fails InvalidProblem {
  // It keeps just what it's given.
  claim if succeeds {
    result.left == old left
      and result.right == old right
      and result.terms == old terms
      and result.requirements == old requirements
      and identical(result.tables, old tables)
      and is_permutation(result.quotes, old quotes)
      and result.quoted_only == quoted_only
      and every pair: Pair { result.forbidden.has(pair) == forbidden.has(pair) }
  }

  claim if succeeds {
    every pair: Pair { result.pinned.has(pair) == pinned.has(pair) }
  }

  claim if succeeds { meaning.are_quotes_for(old left, old right, old quotes) }

  // No pin is accepted that an answer couldn't keep.
  claim if succeeds {
    meaning.are_pins_for(old left, old right, pinned)
      and every pin in pinned { meaning.is_allowed(result, pin) }
  }

  // If nothing is missing, the penalties are within the limit and the pins can be kept, only its
  // costs can be refused.
  claim if meaning.is_well_formed(old left, old right, old terms, old requirements)
      and (every table in old tables { meaning.is_table_for(old left, old right, table) })
      and meaning.are_quotes_for(old left, old right, old quotes)
      and meaning.are_pins_for(old left, old right, pinned)
      and (every pin in pinned {
        not forbidden.has(pin)
          and (every rule in old requirements { meaning.meets(old left, old right, rule, pin) })
          and (every table in old tables {
            meaning.picked_entry(old left, old right, table, pin) is not none
          })
          and (not quoted_only or any quote in old quotes { quote.pair == pin })
      })
      and (every pair in forbidden {
        pair.left < (old left).size and pair.right < (old right).size
      }) {
    succeeds or fails :costs_too_large
  }

  // And they're only refused if their parts at their largest really are over the limit.
  claim every ceilings: List<Int> {
    others = amounts_bound_of(old tables, old quotes)
    if meaning.are_entries_small(old tables)
        and meaning.are_low_ceilings(old left, old right, old terms, ceilings, others) {
      never (fails :costs_too_large)
    }
  }

  claim never panics

  check_items(left, :left, terms.map(term => term.left) + requirements.map(rule => rule.left))
  check_items(right, :right, terms.map(term => term.right) + requirements.map(rule => rule.right))
  check_tables(left, right, tables)
  put_in_order(left, right, edit quotes)
  whole_tables = tables_bound(tables) else fail :costs_too_large
  others = largest_quote(quotes) + whole_tables
  if others > max_amount { fail :costs_too_large }
  whole_bound = cost_bound(left, right, terms, Int(others)) else fail :costs_too_large
  for pair in forbidden {
    if pair.left >= left.size or pair.right >= right.size { fail :no_such_pair(pair) }
  }

  for pin in pinned {
    if pin.left >= left.size or pin.right >= right.size { fail :no_such_pinned_pair(pin) }
  }

  distinct_pins = Set.of(pinned)
  left_pins = pins_by_item(left.size, distinct_pins, :left)
  right_pins = pins_by_item(right.size, distinct_pins, :right)

  // The entries that no item picks have counted toward the limit, and have no more say.
  picks = tables.map(table => Picks(left, right, table))
  entries_bound = picks_bound(left, right, tables, picks)
  largest_cost = whole_bound - whole_tables + entries_bound
  saving_bound = largest_penalty(left) + largest_penalty(right) + largest_cost
  problem = Problem {
    left,
    right,
    terms,
    requirements,
    forbidden: Frozen.of(Set.of(forbidden)),
    tables,
    picks,
    entries_bound,
    quotes: Frozen.of(quotes),
    quoted_only,
    pinned: distinct_pins,
    left_pins,
    right_pins,
    cost_bound: largest_cost,
    saving_bound,
  }

  for pin in pinned {
    if not problem.allows(pin) { fail :pin_ruled_out(pin) }
  }

  problem
}

pub fn Problem.items(self, side: Side) -> [Item] {
  if side is :left { @left } else { @right }
}

// The pinned pair that has this item, if there is one.
pub fn Problem.pin_of(self, side: Side, item: Size) -> Pair? {
  require item < @items(side).size
  claim never panics
  claim every pair: Pair {
    (result == pair) == (@pinned.has(pair) and meaning.item_of(pair, side) == item)
  }

  if side is :left { @left_pins[item] } else { @right_pins[item] }
}

// How many different entries the pairs pick in one of the tables.
pub fn Problem.pick_count(self, table: Size) -> i128 { @picks[table].count }

// The least that one of the tables adds to a pair's cost, or none if no pair picks more than a
// blank.
pub fn Problem.least_weighted_entry(self, table: Size) -> Int? {
  (weight, span) = (@tables[table].weight, try @picks[table].span)
  min(weight * span.low, weight * span.high)
}

// If not, no pair's cost or being allowed depends on the quotes.
pub inline fn Problem.uses_quotes(self) -> Bool { @quoted_only or not @quotes.is_empty() }

// What this pair's terms, entries and quote add up to, whether or not it's allowed. A blank counts
// as 0.
pub fn Problem.cost(self, pair: Pair) -> Int {
  require pair.left < @left.size, pair.right < @right.size
  claim never panics
  claim result == meaning.cost_of(self, pair) and size_of(result) <= @cost_bound

  left = @left[pair.left].attributes
  right = @right[pair.right].attributes
  var cost = 0
  for at, term in @terms {
    invariant cost == @terms[..at].sum(done => charge_of(@left, @right, done, pair))

    proof sums_are_bounded(self, pair, at)
    cost += term.weight * term.measure.of(left[term.left], right[term.right])
  }

  for at, table in @tables {
    invariant cost == terms_cost_of(self, pair) + tables_cost_of(self, @tables[..at], pair)

    proof entries_are_bounded(self, pair, at)
    cost += table.weight * (table.rows[left[table.left]][right[table.right]] else 0)
  }

  proof parts_are_bounded(self, pair)
  cost + (find_quote(@quotes, pair) else 0)
}

// Adding a pair's next term to the sum of its earlier ones stays within the problem's bound.
pub proof fn sums_are_bounded(problem: Problem, pair: Pair, at: Int) {
  require pair.left < problem.left.size,
    pair.right < problem.right.size,
    0 <= at < problem.terms.size
  claim size_of(problem.terms[..at].sum(term => charge_of(problem.left, problem.right, term, pair)))
      + size_of(charge_of(problem.left, problem.right, problem.terms[at], pair))
    <= problem.cost_bound

  sum_le(
    problem.terms[..at],
    term => charge_of(problem.left, problem.right, term, pair),
    term => size_of(charge_of(problem.left, problem.right, term, pair)),
  )
  prove problem.terms[..at + 1].sum(
    term => size_of(charge_of(problem.left, problem.right, term, pair))
  ) <= problem.cost_bound
}

// The same for its next table.
pub proof fn entries_are_bounded(problem: Problem, pair: Pair, at: Int) {
  require pair.left < problem.left.size,
    pair.right < problem.right.size,
    0 <= at < problem.tables.size
  claim size_of(terms_cost_of(problem, pair))
      + size_of(tables_cost_of(problem, problem.tables[..at], pair))
      + size_of(problem.tables[at].weight * (entry_of(problem, problem.tables[at], pair) else 0))
    <= problem.cost_bound

  terms_are_bounded(problem, pair)
  tables_are_bounded(problem, problem.tables[..at], pair)
}

// And for its quote.
pub proof fn parts_are_bounded(problem: Problem, pair: Pair) {
  require pair.left < problem.left.size, pair.right < problem.right.size
  claim size_of(terms_cost_of(problem, pair))
      + size_of(tables_cost_of(problem, problem.tables, pair))
      + size_of(meaning.quote_of(problem.quotes, pair) else 0)
    <= problem.cost_bound

  terms_are_bounded(problem, pair)
  tables_are_bounded(problem, problem.tables, pair)
}

// The terms leave room in the bound for the tables and the quote.
proof fn terms_are_bounded(problem: Problem, pair: Pair) {
  require pair.left < problem.left.size, pair.right < problem.right.size
  claim size_of(terms_cost_of(problem, pair))
      + problem.entries_bound
      + largest_quote_of(problem.quotes)
    <= problem.cost_bound
}

proof fn tables_are_bounded(problem: Problem, tables: [Table], pair: Pair) {
  claim size_of(tables_cost_of(problem, tables, pair))
    <= picks_size_of(problem.left, problem.right, tables, pair)

  if not tables.is_empty() { tables_are_bounded(problem, tables[..tables.size - 1], pair) }
}

// Says whether this pair meets every requirement, has no blank, has a quote if it needs one,
// isn't listed as forbidden, and has no item that's pinned to another.
pub fn Problem.allows(self, pair: Pair) -> Bool {
  require pair.left < @left.size, pair.right < @right.size
  claim never panics
  claim result == meaning.is_allowed(self, pair)

  left = @left[pair.left].attributes
  right = @right[pair.right].attributes
  @requirements.all(rule => rule.relation.holds(left[rule.left], right[rule.right]))
    and @tables.all(table => table.rows[left[table.left]][right[table.right]] is not none)
    and (not @quoted_only or find_quote(@quotes, pair) is not none)
    and not @forbidden.has(pair)
    and @pin_of(:left, pair.left) == @pin_of(:right, pair.right)
}

// Tables, quotes and pins never bring in a pair that the problem wouldn't allow without them.
pub proof fn amounts_only_rule_out(problem: Problem, bare: Problem, pair: Pair) {
  require pair.left < problem.left.size, pair.right < problem.right.size
  require bare.left == problem.left,
    bare.right == problem.right,
    bare.requirements == problem.requirements,
    identical(bare.forbidden, problem.forbidden)
  require bare.tables.is_empty(),
    bare.quotes.is_empty(),
    not bare.quoted_only,
    bare.pinned.is_empty()
  claim if problem.allows(pair) { bare.allows(pair) }
}

fn largest_penalty(items: [Item]) -> Int { items.map(item => item.penalty).max() else 0 }

// The least and the greatest value that one attribute has in a list, or that some entries have.
pub data Span { low: Int, high: Int }

pub fn Span.largest_size(self) -> i128 { max(-i128(@low), i128(@high)) }

fn span_of(items: [Item], attribute: Size) -> Span? {
  require every item in items { attribute < item.attributes.size }
  claim never panics
  claim (result is none) == items.is_empty()
  claim if result is some(span) {
    every at in 0..items.size {
      span.low <= meaning.attribute_of(items, at, attribute) <= span.high
    }
  }

  claim if result is some(span) {
    (any at in 0..items.size { meaning.attribute_of(items, at, attribute) == span.low })
      and any at in 0..items.size { meaning.attribute_of(items, at, attribute) == span.high }
  }

  values = items.map(item => item.attributes[attribute])
  Span { low: try values.min(), high: try values.max() }
}

// The largest size that the measure can have for values in these spans, if an i128 can hold it.
fn measure_bound(measure: Measure, left: Span, right: Span) -> i128? {
  claim if result is some(largest) {
    every own: Int {
      every other: Int {
        if left.low <= own <= left.high and right.low <= other <= right.high {
          size_of(meaning.measured(own, measure, other)) <= largest
        }
      }
    }
  }

  // It's reached at the spans' ends.
  spec at_ends = max(
    max(
      size_of(meaning.measured(left.low, measure, right.low)),
      size_of(meaning.measured(left.low, measure, right.high)),
    ),
    max(
      size_of(meaning.measured(left.high, measure, right.low)),
      size_of(meaning.measured(left.high, measure, right.high)),
    ),
  )
  claim if left.low <= left.high and right.low <= right.high {
    if result is some(largest) { 0 <= largest <= at_ends } else { at_ends > max_amount }
  }

  above = max(i128(left.high) - right.low, 0)
  below = max(i128(right.high) - left.low, 0)
  match measure {
    :distance => max(above, below)
    :squared_distance => max(above, below).checked_mul(max(above, below))
    :excess => above
    :shortfall => below
    :mismatch => min(max(above, below), 1)
    :product => left.largest_size().checked_mul(right.largest_size())
  }
}

// The largest size that the term's measure has for any pair, or none if that's over `max_amount`.
fn largest_measure(left: [Item], right: [Item], term: Term) -> Int? {
  claim if result is some(largest) {
    0 <= largest <= max_amount and meaning.is_ceiling(left, right, term, largest)
  }

  claim every ceiling in 0..=max_amount {
    if meaning.is_ceiling(left, right, term, ceiling) {
      result is some(largest) and largest <= ceiling
    }
  }

  // If a list is empty, there are no pairs to have a cost.
  left_span = span_of(left, term.left) else return 0
  right_span = span_of(right, term.right) else return 0
  largest = try measure_bound(term.measure, left_span, right_span)
  if largest > max_amount { none } else { Int(largest) }
}

// Adds each term at its largest to `others`, or returns none if that or a measure is over
// `max_amount`.
fn cost_bound(left: [Item], right: [Item], terms: [Term], others: Int) -> Int? {
  proved require meaning.is_well_formed(left, right, terms, []), 0 <= others <= max_amount
  claim never panics
  claim if result is some(bound) {
    others <= bound <= max_amount
      and meaning.are_bounded(left, right, terms, bound - others)
      and meaning.are_measurable(left, right, terms)
  }

  claim every ceilings: List<Int> {
    if meaning.are_low_ceilings(left, right, terms, ceilings, others) { result is not none }
  }

  var total: i128 = 0
  for at, term in terms {
    invariant 0 <= total <= max_amount - others
    invariant meaning.are_bounded(left, right, terms[..at], total)
    invariant meaning.are_measurable(left, right, terms[..at])
    invariant every ceilings: List<Int> {
      if meaning.are_low_ceilings(left, right, terms, ceilings, others) {
        total <= meaning.weighted_sum(terms, ceilings, at)
      }
    }

    largest = try largest_measure(left, right, term)
    prove every ceilings: List<Int> {
      if meaning.are_low_ceilings(left, right, terms, ceilings, others) {
        largest <= ceilings[at]
          and total + size_of(term.weight) * largest
            <= meaning.weighted_sum(terms, ceilings, at + 1)
            <= max_amount - others
      }
    } by {
      adds_a_term(terms, ceilings, at, largest)
    }

    total += i128(term.weight).abs() * largest
    if total > max_amount - others { return none }
  }

  Int(total) + others
}

// A term that's within its ceiling keeps the running total within the ceilings' whole sum.
proof fn adds_a_term(terms: [Term], ceilings: [Int], at: Int, largest: Int) {
  require 0 <= at < terms.size, ceilings.size == terms.size, largest <= ceilings[at]
  require every ceiling in ceilings { ceiling >= 0 }
  claim meaning.weighted_sum(terms, ceilings, at) + size_of(terms[at].weight) * largest
    <= meaning.weighted_sum(terms, ceilings, at + 1)
  claim meaning.weighted_sum(terms, ceilings, at + 1)
    <= meaning.weighted_sum(terms, ceilings, terms.size)
}
