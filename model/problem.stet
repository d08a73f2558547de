// What a caller asks for: two lists of items, what a pair costs, and which pairs are allowed.

part one_pair

import ./bounds { check_cost_limit }
import ./formulas { Requirement, Term }
import ./items { Item, Pair, Side, check_items, max_amount }
import ./meaning {
  amounts_bound_of, charge_of, entry_of, largest_quote_of, picks_size_of, size_of, tables_cost_of,
  terms_cost_of,
}
import ./pins { PinIndex, check_pins_allowed }
import ./quotes { Quote, are_in_order, find_quote, put_in_order }
import ./refusal { InvalidProblem }
import ./tables { Picks, Table, check_tables, picked_entries_bound }

// A problem whose attributes all exist, whose costs and penalties are within `max_amount`, and
// whose pins can all be kept.
pub type Problem {
  pub readonly left: List<Item>,
  pub readonly right: List<Item>,
  pub readonly terms: List<Term>,
  pub readonly requirements: List<Requirement>,
  // There may be millions, so every copy of the problem shares them.
  pub readonly forbidden: Frozen<Set<Pair>>,
  pub readonly tables: List<Table>,
  // What the pairs pick in each table, and the most that those entries add to a cost, by size.
  picks: List<Picks>,
  entries_bound: Int,
  // They're in the order of their pairs, and every copy of the problem shares them.
  pub readonly quotes: Frozen<List<Quote>>,
  // A pair that has no quote isn't allowed.
  pub readonly quoted_only: Bool,
  // The pairs that every answer has to make, and each item's pin among them.
  pub readonly pinned: Set<Pair>,
  pin_index: PinIndex,
  // No pair's cost is further from 0 than this, and nor is any sum of its parts. Unlike the limit
  // on costs, it leaves out the entries that no item picks.
  pub readonly cost_bound: Int,
  // No pair saves more than this, compared with leaving both of its items unpaired.
  pub readonly saving_bound: Int,
}
  claim 0 <= meaning.tables_bound_of(@tables) and amounts_bound_of(@tables, @quotes) <= max_amount
  claim meaning.are_bounded(@left, @right, @terms, max_amount - amounts_bound_of(@tables, @quotes))
  claim 0 <= @entries_bound
    and @entries_bound + largest_quote_of(@quotes) <= @cost_bound <= max_amount
  claim meaning.are_picks_bounded(@left, @right, @tables, @entries_bound)
  claim meaning.are_bounded(
    @left,
    @right,
    @terms,
    @cost_bound - @entries_bound - largest_quote_of(@quotes),
  )
  claim meaning.are_entries_small(@tables) and are_in_order(@quotes)
  claim every table in @tables { meaning.is_table_for(@left, @right, table) }
  claim meaning.are_measurable(@left, @right, @terms)
  claim meaning.is_well_formed(@left, @right, @terms, @requirements)
  claim every pair in @forbidden { pair.left < @left.size and pair.right < @right.size }
  claim @pin_index.is_of(@left, @right, @pinned)

pub fn Problem.new(
  take left: List<Item>,
  take right: List<Item>,
  take terms: List<Term>,
  take requirements: List<Requirement> = [],
  forbidden: [Pair] = [],
  take tables: List<Table> = [],
  take quotes: List<Quote> = [],
  quoted_only: Bool = false,
  pinned: [Pair] = [],
) -> Problem fails InvalidProblem {
  // It keeps just what it's given.
  claim if succeeds {
    result.left == old left
      and result.right == old right
      and result.terms == old terms
      and result.requirements == old requirements
      and identical(result.tables, old tables)
      and is_permutation(result.quotes, old quotes)
      and result.quoted_only == quoted_only
      and every pair: Pair { result.forbidden.has(pair) == forbidden.has(pair) }
  }

  claim if succeeds {
    every pair: Pair { result.pinned.has(pair) == pinned.has(pair) }
  }

  claim if succeeds { meaning.are_quotes_for(old left, old right, old quotes) }

  // No pin is accepted that an answer couldn't keep.
  claim if succeeds {
    meaning.are_pins_for(old left, old right, pinned)
      and every pin in pinned { meaning.is_allowed(result, pin) }
  }

  // If nothing is missing, the penalties are within the limit and the pins can be kept, only its
  // costs can be refused.
  claim if meaning.is_well_formed(old left, old right, old terms, old requirements)
      and (every table in old tables { meaning.is_table_for(old left, old right, table) })
      and meaning.are_quotes_for(old left, old right, old quotes)
      and meaning.are_pins_for(old left, old right, pinned)
      and (every pin in pinned {
        not forbidden.has(pin)
          and (every rule in old requirements { meaning.meets(old left, old right, rule, pin) })
          and (every table in old tables {
            meaning.picked_entry(old left, old right, table, pin) is not none
          })
          and (not quoted_only or any quote in old quotes { quote.pair == pin })
      })
      and (every pair in forbidden {
        pair.left < (old left).size and pair.right < (old right).size
      }) {
    succeeds or fails :costs_too_large
  }

  // And they're only refused if their parts at their largest really are over the limit.
  claim every ceilings: List<Int> {
    others = amounts_bound_of(old tables, old quotes)
    if meaning.are_entries_small(old tables)
        and meaning.are_low_ceilings(old left, old right, old terms, ceilings, others) {
      never (fails :costs_too_large)
    }
  }

  claim never panics

  // If there are several faults, the order of these checks decides which one is named.
  check_items(left, :left, terms.map(term => term.left) + requirements.map(rule => rule.left))
  check_items(right, :right, terms.map(term => term.right) + requirements.map(rule => rule.right))
  check_tables(left, right, tables)
  put_in_order(left, right, edit quotes)
  largest = check_cost_limit(left, right, terms, tables, quotes)
  for pair in forbidden {
    if pair.left >= left.size or pair.right >= right.size { fail :no_such_pair(pair) }
  }

  distinct_pins = Set.of(pinned)
  prove meaning.are_pins_for(left, right, distinct_pins.keys())
    == meaning.are_pins_for(left, right, pinned)
  pin_index = PinIndex(left, right, distinct_pins)
  picks = tables.map(table => Picks(left, right, table))
  entries_bound = picked_entries_bound(left, right, tables, picks)
  cost_bound = largest.terms + entries_bound + largest.quote
  saving_bound = largest_penalty(left) + largest_penalty(right) + cost_bound
  problem = Problem {
    left,
    right,
    terms,
    requirements,
    forbidden: Frozen.of(Set.of(forbidden)),
    tables,
    picks,
    entries_bound,
    quotes: Frozen.of(quotes),
    quoted_only,
    pinned: distinct_pins,
    pin_index,
    cost_bound,
    saving_bound,
  }

  // No pin rules out another, and putting the quotes in order has lost none that a pin needs.
  prove every pin in pinned {
    not meaning.breaks_a_pin(problem, pin)
      and if any quote in old quotes { quote.pair == pin } {
        meaning.quote_of(problem.quotes, pin) is not none
      }
  }

  check_pins_allowed(problem, pinned)
  problem
}

pub fn Problem.items(self, side: Side) -> [Item] {
  if side is :left { @left } else { @right }
}

// The pinned pair that has this item, if there is one.
pub fn Problem.pin_of(self, side: Side, item: Size) -> Pair? {
  require item < @items(side).size
  claim never panics
  claim every pair: Pair {
    (result == pair) == (@pinned.has(pair) and meaning.item_of(pair, side) == item)
  }

  if side is :left { @pin_index.left[item] } else { @pin_index.right[item] }
}

// How many different entries the pairs pick in one of the tables.
pub fn Problem.pick_count(self, table: Size) -> i128 { @picks[table].count }

// The least that one of the tables adds to a pair's cost, or none if no pair picks more than a
// blank.
pub fn Problem.least_weighted_entry(self, table: Size) -> Int? {
  (weight, span) = (@tables[table].weight, try @picks[table].span)
  min(weight * span.low, weight * span.high)
}

// If not, no pair's cost or being allowed depends on the quotes.
pub inline fn Problem.uses_quotes(self) -> Bool { @quoted_only or not @quotes.is_empty() }

fn largest_penalty(items: [Item]) -> Int { items.map(item => item.penalty).max() else 0 }
