// The caller's own tables of costs, such as road times.

import ./bounds { Span }
import ./items { Item, Pair, Side, max_amount }
import ./meaning {
  are_entries_small, are_picks_bounded, is_table_for, largest_entry_of, picked_entry, size_of,
  tables_bound_of,
}
import ./refusal { InvalidProblem }

// One part of a pair's cost: the weight times an entry. `left` and `right` are positions in the
// items' attributes, whose values pick the row and the column. An entry that's none is a blank,
// which rules the pair out.
//
// The rows can be large, so every copy of a table shares them, and `Table(…)` looks them over just
// once. A table that's built without it has no overview, and each problem then makes its own.
pub data Table {
  rows: Frozen<List<List<Int?>>>,
  left: Size,
  right: Size,
  weight: Int,
  overview: Overview? = none,
} where overview is not some(known) or known == overview_of(rows), "new rows need a new `Table(…)`"

pub fn Table.new(take rows: List<List<Int?>>, left: Size, right: Size, weight: Int = 1) -> Table {
  overview = overview_of(rows)
  Table { rows: Frozen.of(rows), left, right, weight, overview }
}

// What every problem has to know about a whole table: the first row whose length isn't row 0's, and
// the largest size of an entry.
data Overview { uneven_row: Size?, largest_entry: i128 }

fn overview_of(rows: [List<Int?>]) -> Overview {
  claim never panics

  width = rows.first()?.size else 0
  Overview {
    uneven_row: rows.find_where(row => row.size != width),
    largest_entry: rows.map(row => row.map(entry => i128(entry else 0).abs()).max() else 0).max()
      else 0,
  }
}

fn Table.look_over(self) -> Overview {
  claim never panics
  claim (result.uneven_row is none) == every row in @rows { row.size == @rows[0].size }
  claim result.largest_entry == largest_entry_of(self)

  @overview else overview_of(@rows)
}

pub fn Table.on(self, side: Side) -> Size {
  if side is :left { @left } else { @right }
}

pub fn check_tables(left: [Item], right: [Item], tables: [Table]) fails InvalidProblem {
  claim never panics
  claim never (fails :costs_too_large)
  claim succeeds == every table in tables { is_table_for(left, right, table) }

  for at, table in tables {
    width = table.rows.first()?.size else 0
    if table.look_over().uneven_row is some(row) { fail :uneven_row(at, row) }

    // If a list is empty, there are no pairs to pick an entry.
    has_pairs = not left.is_empty() and not right.is_empty()
    check_picks(left, :left, at, table.left, if has_pairs { table.rows.size } else { none })
    check_picks(right, :right, at, table.right, if has_pairs { width } else { none })
  }
}

// Checks that each item has the attribute, and that it picks one of `count` rows or columns.
fn check_picks(items: [Item], side: Side, table: Size, attribute: Size, count: Size?)
    fails InvalidProblem {
  claim succeeds == every item in items {
    attribute < item.attributes.size
      and if count is some(limit) { 0 <= item.attributes[attribute] < limit }
  }

  for at, item in items {
    pick = item.attributes.get(attribute) else fail :missing_attribute(side, at, attribute)
    if count is some(limit) and not 0 <= pick < limit { fail :outside_table(table, side, at) }
  }
}

// Adds up each table at its largest entry, picked or not. It returns none if that sum or an entry
// is over `max_amount`.
pub fn whole_tables_bound(tables: [Table]) -> Int? {
  claim never panics
  claim (result is not none)
    == (are_entries_small(tables) and tables_bound_of(tables) <= max_amount)
  claim if result is some(bound) { bound == tables_bound_of(tables) and bound >= 0 }

  var total: i128 = 0
  for at, table in tables {
    invariant 0 <= total <= max_amount and total == tables_bound_of(tables[..at])

    largest = table.look_over().largest_entry
    if largest > max_amount { return none }
    total += i128(table.weight).abs() * largest
    if total > max_amount { return none }
  }

  Int(total)
}

// What one problem's pairs pick in a table: how many different entries, and the least and the
// greatest of those that aren't blanks.
pub data Picks { count: i128, span: Span? }

fn Picks.largest_size(self) -> i128 { @span?.largest_size() else 0 }

// No pair picks an entry that's larger, and the table has one that's as large.
pub spec fn Picks.are_of(self, left: [Item], right: [Item], table: Table) -> Bool {
  0 <= @largest_size() <= largest_entry_of(table) and every pair: Pair {
    if pair.left < left.size and pair.right < right.size {
      size_of(picked_entry(left, right, table, pair) else 0) <= @largest_size()
    }
  }
}

pub fn Picks.new(left: [Item], right: [Item], table: Table) -> Picks {
  proved require is_table_for(left, right, table)
  claim never panics
  claim result.are_of(left, right, table)

  if left.is_empty() or right.is_empty() { return Picks { count: 0, span: none } }
  (rows, columns) = (values_of(left, table.left), values_of(right, table.right))
  Picks { count: i128(rows.size) * columns.size, span: table.span_among(rows, columns) }
}

// The different values that one attribute has.
fn values_of(items: [Item], attribute: Size) -> List<Int> {
  proved require every item in items { attribute < item.attributes.size }
  claim never panics
  claim every item in items { result.has(item.attributes[attribute]) }
  claim every value in result {
    any item in items { item.attributes[attribute] == value }
  }

  Set.of(items.map(item => item.attributes[attribute])).keys()
}

// The span of the entries where these rows and columns cross, or none if those are all blanks.
fn Table.span_among(self, rows: [Int], columns: [Int]) -> Span? {
  proved require every row in rows {
    0 <= row < @rows.size and every column in columns { 0 <= column < @rows[row].size }
  }

  claim never panics
  claim every row in rows {
    are_between(@rows[row], columns, result?.low else 1, result?.high else 0)
  }

  claim if result is some(span) {
    -largest_entry_of(self) <= span.low <= span.high <= largest_entry_of(self)
  }

  var low = Int.max_value(), high = Int.min_value()
  for at, row in rows {
    // The span so far covers the earlier rows,
    invariant every done in rows[..at] { are_between(@rows[done], columns, low, high) }

    entries = @rows[row]
    for k, column in columns {
      // and this row as far as it has gone.
      invariant are_between(entries, columns[..k], low, high)

      if entries[column] is some(entry) { (low, high) = (min(low, entry), max(high, entry)) }
    }
  }

  if low <= high { Span { low, high } } else { none }
}

spec fn are_between(entries: [Int?], columns: [Int], low: Int, high: Int) -> Bool {
  every column in columns {
    if entries.get(column) is some(some(entry)) { low <= entry <= high }
  }
}

// Adds up each table at the largest of its entries that's picked.
pub fn picked_entries_bound(left: [Item], right: [Item], tables: [Table], picks: [Picks]) -> Int {
  proved require picks.size == tables.size
    and every at, table in tables { picks[at].are_of(left, right, table) }

  proved require tables_bound_of(tables) <= max_amount
  claim never panics
  claim 0 <= result <= tables_bound_of(tables) and are_picks_bounded(left, right, tables, result)

  var total: i128 = 0
  for at, table in tables {
    invariant 0 <= total <= tables_bound_of(tables[..at])
    invariant are_picks_bounded(left, right, tables[..at], total)

    total += i128(table.weight).abs() * picks[at].largest_size()
  }

  Int(total)
}
