// What the claims mean by a pairing and its total. These are in exact arithmetic, and call none of
// the code that they judge.

import ./formulas { Measure, Relation, Requirement, Term }
import ./items { Item, Pair, Side, max_amount }
import ./problem { Problem }
import ./quotes { Quote }
import ./tables { Table }

// No item is used twice, every pin is kept, and every pair is allowed.
pub spec fn is_pairing(problem: Problem, pairs: [Pair]) -> Bool {
  uses_items_once(problem.left.size, pairs, :left)
    and uses_items_once(problem.right.size, pairs, :right)
    and keeps_pins(problem, pairs)
    and every pair in pairs { is_allowed(problem, pair) }
}

pub spec fn keeps_pins(problem: Problem, pairs: [Pair]) -> Bool {
  every pin in problem.pinned { pairs.has(pin) }
}

// The pairs' costs, plus the penalty of each item that's in none of them.
pub spec fn total_of(problem: Problem, pairs: [Pair]) -> Int {
  pairs.sum(pair => cost_of(problem, pair))
    + leftovers_of(problem.left.size, pairs, :left).sum(at => penalty_of(problem.left, at))
    + leftovers_of(problem.right.size, pairs, :right).sum(at => penalty_of(problem.right, at))
}

// If the pair is allowed, `extra` is how far the cheapest pairing that has it is above this total.
pub spec fn is_extra_cost(problem: Problem, total: Int, forced: Pair, extra: Int?) -> Bool {
  cost = extra else return not is_allowed(problem, forced)
  is_reached_with(problem, forced, total + cost) and is_floor_with(problem, forced, total + cost)
}

pub spec fn is_reached_with(problem: Problem, forced: Pair, total: Int) -> Bool {
  any pairs: List<Pair> {
    is_pairing(problem, pairs) and pairs.has(forced) and total_of(problem, pairs) == total
  }
}

pub spec fn is_floor_with(problem: Problem, forced: Pair, total: Int) -> Bool {
  every pairs: List<Pair> {
    if is_pairing(problem, pairs) and pairs.has(forced) { total <= total_of(problem, pairs) }
  }
}

pub spec fn uses_items_once(count: Int, pairs: [Pair], side: Side) -> Bool {
  (every pair in pairs { item_of(pair, side) < count }) and every j in 0..pairs.size {
    every i in 0..j { item_of(pairs[i], side) != item_of(pairs[j], side) }
  }
}

pub spec fn leftovers_of(count: Int, pairs: [Pair], side: Side) -> [Int] {
  range_list(0, count).filter(item => not is_paired(item, pairs, side))
}

pub spec fn is_paired(item: Int, pairs: [Pair], side: Side) -> Bool {
  any pair in pairs { item_of(pair, side) == item }
}

pub spec fn is_pinned(problem: Problem, side: Side, item: Int) -> Bool {
  any pin in problem.pinned { item_of(pin, side) == item }
}

pub spec fn items_of(problem: Problem, side: Side) -> [Item] {
  if side is :left { problem.left } else { problem.right }
}

pub spec fn item_of(pair: Pair, side: Side) -> Int {
  if side is :left { pair.left } else { pair.right }
}

pub spec fn is_allowed(problem: Problem, pair: Pair) -> Bool {
  not problem.forbidden.has(pair) and is_eligible(problem, pair)
}

// Nothing rules the pair out, unless it's the list of forbidden pairs.
pub spec fn is_eligible(problem: Problem, pair: Pair) -> Bool {
  opaque

  meets_requirements(problem, problem.requirements, pair)
    and has_entries(problem, problem.tables, pair)
    and (not problem.quoted_only or quote_of(problem.quotes, pair) is not none)
    and not breaks_a_pin(problem, pair)
}

// One of the pair's items is pinned to another partner.
pub spec fn breaks_a_pin(problem: Problem, pair: Pair) -> Bool {
  any pin in problem.pinned {
    pin != pair and (pin.left == pair.left or pin.right == pair.right)
  }
}

pub spec fn has_entries(problem: Problem, tables: [Table], pair: Pair) -> Bool {
  every table in tables { entry_of(problem, table, pair) is not none }
}

pub spec fn meets_requirements(problem: Problem, rules: [Requirement], pair: Pair) -> Bool {
  every rule in rules { meets(problem.left, problem.right, rule, pair) }
}

pub spec fn meets(lefts: [Item], rights: [Item], rule: Requirement, pair: Pair) -> Bool {
  is_related(
    attribute_of(lefts, pair.left, rule.left),
    rule.relation,
    attribute_of(rights, pair.right, rule.right),
  )
}

pub spec fn cost_of(problem: Problem, pair: Pair) -> Int {
  opaque

  terms_cost_of(problem, pair)
    + tables_cost_of(problem, problem.tables, pair)
    + (quote_of(problem.quotes, pair) else 0)
}

pub spec fn terms_cost_of(problem: Problem, pair: Pair) -> Int {
  problem.terms.sum(term => charge_of(problem.left, problem.right, term, pair))
}

pub spec fn tables_cost_of(problem: Problem, tables: [Table], pair: Pair) -> Int {
  tables.sum(table => table.weight * (entry_of(problem, table, pair) else 0))
}

pub spec fn entry_of(problem: Problem, table: Table, pair: Pair) -> Int? {
  picked_entry(problem.left, problem.right, table, pair)
}

// The left item picks the row, and the right item picks the column.
pub spec fn picked_entry(lefts: [Item], rights: [Item], table: Table, pair: Pair) -> Int? {
  row = table.rows.get(attribute_of(lefts, pair.left, table.left)) else return none
  entry = row.get(attribute_of(rights, pair.right, table.right)) else return none
  entry
}

pub spec fn quote_of(quotes: [Quote], pair: Pair) -> Int? {
  at = quotes.find_where(quote => quote.pair == pair) else return none
  quotes[at].amount
}

// What one term adds to a pair's cost.
pub spec fn charge_of(lefts: [Item], rights: [Item], term: Term, pair: Pair) -> Int {
  left = attribute_of(lefts, pair.left, term.left)
  right = attribute_of(rights, pair.right, term.right)
  term.weight * measured(left, term.measure, right)
}

// No pair's terms add up to more than the bound, even without their signs.
pub spec fn are_bounded(lefts: [Item], rights: [Item], terms: [Term], bound: Int) -> Bool {
  every pair: Pair {
    if pair.left < lefts.size and pair.right < rights.size {
      terms.sum(term => size_of(charge_of(lefts, rights, term, pair))) <= bound
    }
  }
}

// The same for its weighted entries.
pub spec fn are_picks_bounded(lefts: [Item], rights: [Item], tables: [Table], bound: Int) -> Bool {
  every pair: Pair {
    if pair.left < lefts.size and pair.right < rights.size {
      picks_size_of(lefts, rights, tables, pair) <= bound
    }
  }
}

pub spec fn picks_size_of(lefts: [Item], rights: [Item], tables: [Table], pair: Pair) -> Int {
  tables.sum(table => size_of(table.weight * (picked_entry(lefts, rights, table, pair) else 0)))
}

// No measure is over the limit, whatever its weight.
pub spec fn are_measurable(lefts: [Item], rights: [Item], terms: [Term]) -> Bool {
  every term in terms { is_ceiling(lefts, rights, term, max_amount) }
}

// Each term has a ceiling that its measure never passes. Those are within the limit, and so is
// their sum by the terms' weights, plus `others`.
pub spec fn are_low_ceilings(
  lefts: [Item],
  rights: [Item],
  terms: [Term],
  ceilings: [Int],
  others: Int,
) -> Bool {
  ceilings.size == terms.size
    and (every at, term in terms {
      0 <= ceilings[at] <= max_amount and is_ceiling(lefts, rights, term, ceilings[at])
    })
    and weighted_sum(terms, ceilings, terms.size) + others <= max_amount
}

pub spec fn is_ceiling(lefts: [Item], rights: [Item], term: Term, ceiling: Int) -> Bool {
  every left in 0..lefts.size {
    every right in 0..rights.size {
      size_of(
        measured(
          attribute_of(lefts, left, term.left),
          term.measure,
          attribute_of(rights, right, term.right),
        )
      ) <= ceiling
    }
  }
}

// Of the first `count` terms.
pub spec fn weighted_sum(terms: [Term], ceilings: [Int], count: Int) -> Int {
  range_list(0, count).sum(at => size_of(terms.get(at)?.weight else 0) * (ceilings.get(at) else 0))
}

// What the tables and the quotes add to the bound on costs.
pub spec fn amounts_bound_of(tables: [Table], quotes: [Quote]) -> Int {
  tables_bound_of(tables) + largest_quote_of(quotes)
}

pub spec fn largest_quote_of(quotes: [Quote]) -> Int {
  claim result >= 0 and every quote in quotes { size_of(quote.amount) <= result }
  claim result == 0 or any quote in quotes { size_of(quote.amount) == result }

  largest_size_of(quotes.map(quote => quote.amount))
}

// Adds up each table at its largest, whether or not that entry is picked.
pub spec fn tables_bound_of(tables: [Table]) -> Int {
  tables.sum(table => size_of(table.weight) * largest_entry_of(table))
}

// No entry is over the limit, whatever its weight.
pub spec fn are_entries_small(tables: [Table]) -> Bool {
  every table in tables { largest_entry_of(table) <= max_amount }
}

pub spec fn largest_entry_of(table: Table) -> Int {
  claim result >= 0 and every row in table.rows {
    every entry in row { size_of(entry else 0) <= result }
  }

  claim result == 0 or any row in table.rows {
    any entry in row { size_of(entry else 0) == result }
  }

  largest_size_of(table.rows.map(row => largest_size_of(row.map(entry => entry else 0))))
}

spec fn largest_size_of(numbers: [Int]) -> Int {
  claim result >= 0 and every number in numbers { size_of(number) <= result }
  claim result == 0 or any number in numbers { size_of(number) == result }

  last = numbers.last() else return 0
  max(largest_size_of(numbers[..numbers.size - 1]), size_of(last))
}

// The rows are of one length, each item has the table's attribute, and each pair picks an entry.
pub spec fn is_table_for(lefts: [Item], rights: [Item], table: Table) -> Bool {
  (every row in table.rows { row.size == table.rows[0].size })
    and (every item in lefts { table.left < item.attributes.size })
    and (every item in rights { table.right < item.attributes.size })
    and if lefts.size > 0 and rights.size > 0 {
      (every item in lefts { 0 <= item.attributes[table.left] < table.rows.size })
        and every item in rights { 0 <= item.attributes[table.right] < table.rows[0].size }
    }
}

// Each quote names items that exist, and no pair has two.
pub spec fn are_quotes_for(lefts: [Item], rights: [Item], quotes: [Quote]) -> Bool {
  (every quote in quotes {
    quote.pair.left < lefts.size and quote.pair.right < rights.size
  }) and quotes.all_distinct(quote => quote.pair)
}

// No two pins that differ have the same item on this side.
pub spec fn are_pins_apart(pinned: [Pair], side: Side) -> Bool {
  every pin in pinned {
    every other in pinned { pin == other or item_of(pin, side) != item_of(other, side) }
  }
}

// Each pin names items that exist, and no item has two.
pub spec fn are_pins_for(lefts: [Item], rights: [Item], pinned: [Pair]) -> Bool {
  (every pin in pinned { pin.left < lefts.size and pin.right < rights.size })
    and are_pins_apart(pinned, :left)
    and are_pins_apart(pinned, :right)
}

// Each item has every attribute that's asked of it, and a penalty that's within the limit.
pub spec fn is_well_formed(
  lefts: [Item],
  rights: [Item],
  terms: [Term],
  rules: [Requirement],
) -> Bool {
  (every item in lefts {
    size_of(item.penalty) <= max_amount
      and (every term in terms { term.left < item.attributes.size })
      and every rule in rules { rule.left < item.attributes.size }
  })
    and every item in rights {
      size_of(item.penalty) <= max_amount
        and (every term in terms { term.right < item.attributes.size })
        and every rule in rules { rule.right < item.attributes.size }
    }
}

pub spec fn size_of(n: Int) -> Int { max(n, -n) }

pub spec fn measured(left: Int, measure: Measure, right: Int) -> Int {
  match measure {
    :distance => max(left - right, right - left)
    :squared_distance => (left - right) * (left - right)
    :excess => max(left - right, 0)
    :shortfall => max(right - left, 0)
    :mismatch => if left == right { 0 } else { 1 }
    :product => left * right
  }
}

pub spec fn is_related(left: Int, relation: Relation, right: Int) -> Bool {
  match relation {
    :equal => left == right
    :different => left != right
    :at_least => left >= right
    :at_most => left <= right
    :within(limit) => right - limit <= left <= right + limit
    :has_bits_of => (left & right) == right
    :bits_are_in => (left & right) == left
  }
}

// A spec needs a value for every input, so these two give 0 for what's missing. No claim relies on
// that, since a pairing only names items that exist and a Problem has all of its attributes.
pub spec fn attribute_of(items: [Item], at: Int, attribute: Int) -> Int {
  item = items.get(at) else return 0
  item.attributes.get(attribute) else 0
}

pub spec fn penalty_of(items: [Item], at: Int) -> Int {
  item = items.get(at) else return 0
  item.penalty
}
