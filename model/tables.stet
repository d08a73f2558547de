// The caller's own tables of costs, such as road times.

import ./meaning { are_entries_small, largest_entry_of, tables_bound_of }
import ./problem { InvalidProblem, Item, Side, max_amount }

// One part of a pair's cost: the weight times an entry. `left` and `right` are positions in the
// items' attributes, whose values pick the row and the column. An entry that's none is a blank,
// which rules the pair out.
//
// The rows can be large, so every copy of a table shares them, and `Table(…)` looks them over just
// once. A table that's built without it has no overview, and each problem then makes its own.
pub data Table {
  rows: Frozen<List<List<Int?>>>,
  left: Size,
  right: Size,
  weight: Int,
  overview: Overview? = none,
} where overview is not some(known) or known == overview_of(rows), "new rows need a new `Table(…)`"

pub fn Table.new(take rows: List<List<Int?>>, left: Size, right: Size, weight: Int = 1) -> Table {
  overview = overview_of(rows)
  Table { rows: Frozen.of(rows), left, right, weight, overview }
}

// What every problem has to know about a whole table: the first row whose length isn't row 0's, and
// the largest size of an entry.
data Overview { uneven_row: Size?, largest_entry: i128 }

fn overview_of(rows: [List<Int?>]) -> Overview {
  claim never panics

  width = rows.first()?.size else 0
  Overview {
    uneven_row: rows.find_where(row => row.size != width),
    largest_entry: rows.map(row => row.map(entry => i128(entry else 0).abs()).max() else 0).max()
      else 0,
  }
}

fn Table.look_over(self) -> Overview {
  claim never panics
  claim (result.uneven_row is none) == every row in @rows { row.size == @rows[0].size }
  claim result.largest_entry == largest_entry_of(self)

  @overview else overview_of(@rows)
}

pub fn Table.on(self, side: Side) -> Size {
  if side is :left { @left } else { @right }
}

pub fn check_tables(left: [Item], right: [Item], tables: [Table]) fails InvalidProblem {
  claim never panics
  claim never (fails :costs_too_large)
  claim succeeds == every table in tables { meaning.is_table_for(left, right, table) }

  for at, table in tables {
    width = table.rows.first()?.size else 0
    if table.look_over().uneven_row is some(row) { fail :uneven_row(at, row) }

    // If a list is empty, there are no pairs to pick an entry.
    has_pairs = not left.is_empty() and not right.is_empty()
    check_picks(left, :left, at, table.left, if has_pairs { table.rows.size } else { none })
    check_picks(right, :right, at, table.right, if has_pairs { width } else { none })
  }
}

// Checks that each item has the attribute, and that it picks one of `count` rows or columns.
fn check_picks(items: [Item], side: Side, table: Size, attribute: Size, count: Size?)
    fails InvalidProblem {
  claim succeeds == every item in items {
    attribute < item.attributes.size
      and if count is some(limit) { 0 <= item.attributes[attribute] < limit }
  }

  for at, item in items {
    pick = item.attributes.get(attribute) else fail :missing_attribute(side, at, attribute)
    if count is some(limit) and not 0 <= pick < limit { fail :outside_table(table, side, at) }
  }
}

// Adds up each table at its largest, or returns none if that or an entry is over `max_amount`.
pub fn tables_bound(tables: [Table]) -> Int? {
  claim never panics
  claim (result is not none)
    == (are_entries_small(tables) and tables_bound_of(tables) <= max_amount)
  claim if result is some(bound) { bound == tables_bound_of(tables) and bound >= 0 }

  var total: i128 = 0
  for at, table in tables {
    invariant 0 <= total <= max_amount and total == tables_bound_of(tables[..at])

    largest = table.look_over().largest_entry
    if largest > max_amount { return none }
    total += i128(table.weight).abs() * largest
    if total > max_amount { return none }
  }

  Int(total)
}
