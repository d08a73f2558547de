// Works out costs in vector registers, for one row and one block of columns at a time. The rows are
// one side's items and the columns are the other's, each by its place in a lineup.

import ../model/blocks { block_of, block_size, charge, enforce, keep }
import ../model/problem { Item, Measure, Problem, Relation }
import ../model/lane { Lane }
import ./lineup { Lineup }

pub type Grid<N: Lane> {
  pub readonly height: Size,
  pub readonly width: Size,
  terms: List<RowTerm<N>>,
  requirements: List<RowRequirement<N>>,
  // The columns that each row is forbidden, in rising order.
  forbidden: List<List<Size>>,
}

// A term or a requirement as a row sees it, with the row's own attribute first.
data RowTerm<N: Lane> { measure: Measure, weight: N, values: Values<N> }
data RowRequirement<N: Lane> { relation: Relation, values: Values<N> }

// One attribute of every row, and one of every column.
data Values<N: Lane> { own: List<N>, others: List<[N; block_size]> }

pub fn Grid.new(problem: Problem, rows: Lineup, columns: Lineup) -> Grid<N> {
  is_mirrored = rows.side is :right
  terms = problem.terms.map(term => RowTerm {
    measure: if is_mirrored { mirrored_measure(term.measure) } else { term.measure },
    weight: N.from_int(term.weight),
    values: Values<N>.new(problem, rows, term.on(rows.side), columns, term.on(columns.side)),
  })

  requirements = problem.requirements.map(rule => RowRequirement {
    relation: if is_mirrored { mirrored_relation(rule.relation) } else { rule.relation },
    values: Values<N>.new(problem, rows, rule.on(rows.side), columns, rule.on(columns.side)),
  })

  var forbidden = List.filled(rows.items.size, List<Size>())
  for pair in problem.forbidden {
    forbidden[rows.places[pair.on(rows.side)]].push(columns.places[pair.on(columns.side)])
  }

  for edit listed in forbidden { listed.sort() }
  Grid { height: rows.items.size, width: columns.items.size, terms, requirements, forbidden }
}

fn Values.new(
  problem: Problem,
  rows: Lineup,
  own: Size,
  columns: Lineup,
  other: Size,
) -> Values<N> {
  others = columns.map(problem, item => N.from_int(item.attributes[other]))
  Values {
    own: rows.map(problem, item => N.from_int(item.attributes[own])),
    others: others.chunks(block_size).map(chunk => block_of(chunk)),
  }
}

fn mirrored_measure(measure: Measure) -> Measure {
  match measure {
    :excess => :shortfall
    :shortfall => :excess
    :distance | :squared_distance | :mismatch | :product => measure
  }
}

fn mirrored_relation(relation: Relation) -> Relation {
  match relation {
    :at_least => :at_most
    :at_most => :at_least
    :has_bits_of => :bits_are_in
    :bits_are_in => :has_bits_of
    :equal | :different | :within(_) => relation
  }
}

pub fn Grid.block_count(self) -> Size { @width.ceil_div(block_size) }

// Passes `visit` the row's costs in each block, in order. A pair that isn't allowed has N.barred,
// and so do the places past the last column.
pub inline fn Grid.each_block(self, row: Size, visit: fn(Size, [N; block_size])) {
  forbidden = @forbidden[row]
  var next: Size = 0
  for block in 0..@block_count() {
    var costs: [N; block_size] = [0; block_size]
    for term in @terms {
      charge(edit costs, term.weight, term.values.own[row], term.measure, term.values.others[block])
    }

    for rule in @requirements {
      enforce(edit costs, rule.values.own[row], rule.relation, rule.values.others[block])
    }

    start = block * block_size
    while next < forbidden.size and forbidden[next] < start + block_size {
      barred = N.from_int(forbidden[next] - start)
      keep(edit costs, k => N.from_int(k) != barred)
      next += 1
    }

    if @width - start < block_size {
      end = N.from_int(@width - start)
      keep(edit costs, k => N.from_int(k) < end)
    }

    visit(block, costs)
  }
}
