// Works out costs in vector registers, for one row and one block of columns at a time. The rows are
// one side's items and the columns are the other's, each by its place in a lineup.

import parallel
import ../model/blocks {
  add_amounts, block_size, blocks_of, charge, enforce, greatest_of, keep, least_of, unquoted,
  weighted,
}
import ../model/formulas { Measure, Relation }
import ../model/items
import ../model/lane { Lane }
import ../model/problem { Problem }
import ../model/tables { Table }
import ./lineup { Lineup }

pub type Grid<N: Lane> {
  pub readonly height: Size,
  pub readonly width: Size,
  terms: List<RowTerm<N>>,
  requirements: List<RowRequirement<N>>,
  tables: List<RowTable<N>>,
  // It's none if the problem doesn't use quotes.
  quotes: RowQuotes<N>?,
  // The columns that each row is forbidden, by block.
  forbidden: List<Map<Size, BlockBits>>,
}

// A bit for each column in a block.
type BlockBits = [u32; block_size / 32]

// A term or a requirement as a row sees it, with the row's own attribute first.
data RowTerm<N: Lane> { measure: Measure, weight: N, values: Values<N> }
data RowRequirement<N: Lane> { relation: Relation, values: Values<N> }

// A table, with what each row and each column of the grid picks in it. It adds at least `floor` to
// any cost.
data RowTable<N: Lane> {
  table: Table,
  is_mirrored: Bool,
  own: List<Int>,
  others: List<[Int; block_size]>,
  floor: N,
}

// Each row's quotes, in the order of their columns.
data RowQuotes<N: Lane> { lists: List<List<RowQuote<N>>>, are_needed: Bool }
data RowQuote<N: Lane> { column: Size, amount: N }

// One attribute of every row, and one of every column. `lows` and `highs` have the least and the
// greatest value in each block of columns, and are in blocks themselves.
data Values<N: Lane> {
  own: List<N>,
  others: List<[N; block_size]>,
  lows: List<[N; block_size]>,
  highs: List<[N; block_size]>,
}

pub fn Grid.new(problem: Problem, rows: Lineup, columns: Lineup) -> Grid<N> {
  is_mirrored = rows.side is :right
  terms = problem.terms.map(term => RowTerm {
    measure: if is_mirrored { mirrored_measure(term.measure) } else { term.measure },
    weight: N.from_int(term.weight),
    values: Values<N>.new(problem, rows, term.on(rows.side), columns, term.on(columns.side)),
  })

  requirements = problem.requirements.map(rule => RowRequirement {
    relation: if is_mirrored { mirrored_relation(rule.relation) } else { rule.relation },
    values: Values<N>.new(problem, rows, rule.on(rows.side), columns, rule.on(columns.side)),
  })

  tables = List.filled_by(problem.tables.size, at => {
    table = problem.tables[at]
    RowTable {
      table,
      is_mirrored,
      own: rows.map(problem, item => item.attributes[table.on(rows.side)]),
      others: blocks_of(columns.map(problem, item => item.attributes[table.on(columns.side)])),
      floor: N.from_int(problem.least_weighted_entry(at) else N.barred.int()),
    }
  })

  var forbidden = List.filled(rows.items.size, Map<Size, BlockBits>())
  for pair in problem.forbidden {
    row = rows.places[pair.on(rows.side)] else continue
    column = columns.places[pair.on(columns.side)] else continue
    edit bits = forbidden[row].get_or_insert(column / block_size, [0; block_size / 32])
    bits[column % block_size / 32] |= 1 << (column % 32)
  }

  Grid {
    height: rows.items.size,
    width: columns.items.size,
    terms,
    requirements,
    tables,
    quotes: if problem.uses_quotes() { RowQuotes<N>.new(problem, rows, columns) } else { none },
    forbidden,
  }
}

// The grid, and then its mirror image.
pub fn Grid.both(problem: Problem, rows: Lineup, columns: Lineup) -> (Grid<N>, Grid<N>) {
  parallel.both_complete(
    () => Grid<N>.new(problem, rows, columns),
    () => Grid<N>.new(problem, columns, rows),
  )
}

fn Values.new(
  problem: Problem,
  rows: Lineup,
  own: Size,
  columns: Lineup,
  other: Size,
) -> Values<N> {
  others = blocks_of(columns.map(problem, item => N.from_int(item.attributes[other])))
  Values {
    own: rows.map(problem, item => N.from_int(item.attributes[own])),
    lows: blocks_of(others.map(block => least_of(block))),
    highs: blocks_of(others.map(block => greatest_of(block))),
    others,
  }
}

fn RowQuotes.new(problem: Problem, rows: Lineup, columns: Lineup) -> RowQuotes<N> {
  var lists = List.filled(rows.items.size, List<RowQuote<N>>())
  for quote in problem.quotes {
    column = columns.places[quote.pair.on(columns.side)] else continue
    row = rows.places[quote.pair.on(rows.side)] else continue
    lists[row].push(RowQuote { column, amount: N.from_int(quote.amount) })
  }

  for edit list in lists { list.sort_by_int(quote => quote.column) }
  RowQuotes { lists, are_needed: problem.quoted_only }
}

fn mirrored_measure(measure: Measure) -> Measure {
  match measure {
    :excess => :shortfall
    :shortfall => :excess
    :distance | :squared_distance | :mismatch | :product => measure
  }
}

fn mirrored_relation(relation: Relation) -> Relation {
  match relation {
    :at_least => :at_most
    :at_most => :at_least
    :has_bits_of => :bits_are_in
    :bits_are_in => :has_bits_of
    :equal | :different | :within(_) => relation
  }
}

pub fn Grid.block_count(self) -> Size { @width.ceil_div(block_size) }

// The row's costs in one block. A pair that isn't allowed has N.barred, and so do the places past
// the last column.
pub inline fn Grid.costs(self, row: Size, block: Size) -> [N; block_size] {
  var costs: [N; block_size] = [0; block_size]
  for term in @terms {
    charge(edit costs, term.weight, term.values.own[row], term.measure, term.values.others[block])
  }

  for rule in @requirements {
    enforce(edit costs, rule.values.own[row], rule.relation, rule.values.others[block])
  }

  for table in @tables { add_amounts(edit costs, table.amounts(row, block)) }
  if @quotes is some(quotes) { add_amounts(edit costs, quotes.amounts(row, block)) }

  if @forbidden[row].get(block) is some(bits) {
    keep(edit costs, k => ((bits[k / 32] >> (k % 32)) & 1) == 0)
  }

  start = block * block_size
  if @width - start < block_size {
    end = N.from_int(@width - start)
    keep(edit costs, k => N.from_int(k) < end)
  }

  costs
}

fn RowTable.amounts(self, row: Size, block: Size) -> [N; block_size] {
  (own, others, weight) = (@own[row], @others[block], @table.weight)
  var amounts = [N.barred; block_size]
  if @is_mirrored {
    for k in 0..block_size {
      amounts[k] = weighted<N>(weight, @table.rows[others[k]][own])
    }
  } else {
    entries = @table.rows[own]
    for k in 0..block_size { amounts[k] = weighted<N>(weight, entries[others[k]]) }
  }

  amounts
}

simd fn RowQuotes.amounts(self, row: Size, block: Size) -> [N; block_size] {
  (list, start) = (@lists[row], block * block_size)
  var amounts = unquoted<N>(@are_needed)
  for quote in list[list.partition_point(quote => quote.column < start)..] {
    if quote.column >= start + block_size { break }
    amounts[quote.column - start] = quote.amount
  }

  amounts
}

// The least that the quotes add to the row's costs, in each block of a group.
fn RowQuotes.floors(self, row: Size, group: Size) -> [N; block_size] {
  var floors = unquoted<N>(@are_needed)
  for quote in @lists[row] {
    at = quote.column / block_size - group * block_size
    if 0 <= at < block_size { floors[at] = min(floors[at], quote.amount) }
  }

  floors
}

// A floor under the row's costs in each block, from the least and greatest attributes there, and
// the least entries and quotes. It's N.barred if those show that the block has no allowed pair.
pub simd fn Grid.floors(self, row: Size) -> List<N> {
  var all = List<N>()
  for group in 0..@block_count().ceil_div(block_size) {
    var floors: [N; block_size] = [0; block_size]
    for term in @terms {
      own = term.values.own[row]
      if term.weight >= 0 and term.measure is not :product {
        charge(edit floors, term.weight, own, term.measure, term.values.nearest(own, group))
      } else {
        // Such a term is least at one end or the other.
        var at_highs = copy floors
        charge(edit floors, term.weight, own, term.measure, term.values.lows[group])
        charge(edit at_highs, term.weight, own, term.measure, term.values.highs[group])
        for k in 0..block_size { floors[k] = min(floors[k], at_highs[k]) }
      }
    }

    for rule in @requirements {
      own = rule.values.own[row]
      match rule.relation {
        :equal | :at_least | :at_most | :within(_) => {
          enforce(edit floors, own, rule.relation, rule.values.nearest(own, group))
        }
        :different | :has_bits_of | :bits_are_in => {}
      }
    }

    for table in @tables { add_amounts(edit floors, [table.floor; block_size]) }
    if @quotes is some(quotes) { add_amounts(edit floors, quotes.floors(row, group)) }
    all.extend(floors)
  }

  all.truncate(@block_count())
  all
}

// For each block of a group, the value in its range that's nearest to `own`.
inline fn Values.nearest(self, own: N, group: Size) -> [N; block_size] {
  var nearest = [own; block_size]
  lows = @lows[group]
  highs = @highs[group]
  for k in 0..block_size { nearest[k] = min(max(own, lows[k]), highs[k]) }
  nearest
}
