// Works out costs in vector registers, for one row and one block of columns at a time. The rows are
// one side's items and the columns are the other's, each by its place in a lineup.

import ../model/problem { Item, Measure, Problem, Relation }
import ./lane { Lane }
import ./lineup { Lineup, block_size }

pub type Grid<N: Lane> {
  pub readonly height: Size,
  pub readonly width: Size,
  terms: List<RowTerm<N>>,
  requirements: List<RowRequirement<N>>,
  // The columns that each row is forbidden, in rising order.
  forbidden: List<List<Size>>,
}

// A term or a requirement as a row sees it, with the row's own attribute first.
data RowTerm<N: Lane> { measure: Measure, weight: N, values: Values<N> }
data RowRequirement<N: Lane> { relation: Relation, values: Values<N> }

// One attribute of every row, and one of every column. The last column fills up its block.
data Values<N: Lane> { own: List<N>, others: List<[N; block_size]> }

pub fn Grid.new(problem: Problem, rows: Lineup, columns: Lineup) -> Grid<N> {
  is_mirrored = rows.side is :right
  terms = problem.terms.map(term => RowTerm {
    measure: if is_mirrored { mirrored_measure(term.measure) } else { term.measure },
    weight: N.from_int(term.weight),
    values: Values<N>.new(problem, rows, term.on(rows.side), columns, term.on(columns.side)),
  })

  requirements = problem.requirements.map(rule => RowRequirement {
    relation: if is_mirrored { mirrored_relation(rule.relation) } else { rule.relation },
    values: Values<N>.new(problem, rows, rule.on(rows.side), columns, rule.on(columns.side)),
  })

  var forbidden = List.filled(rows.items.size, List<Size>())
  for pair in problem.forbidden {
    forbidden[rows.places[pair.on(rows.side)]].push(columns.places[pair.on(columns.side)])
  }

  for edit listed in forbidden { listed.sort() }
  Grid { height: rows.items.size, width: columns.items.size, terms, requirements, forbidden }
}

fn Values.new(
  problem: Problem,
  rows: Lineup,
  own: Size,
  columns: Lineup,
  other: Size,
) -> Values<N> {
  others = columns.map(problem, item => N.from_int(item.attributes[other]))
  Values {
    own: rows.map(problem, item => N.from_int(item.attributes[own])),
    others: others.chunks(block_size).map(chunk => {
      var block = [chunk[chunk.size - 1]; block_size]
      block[..chunk.size].copy_from(chunk)
      block
    }),
  }
}

fn mirrored_measure(measure: Measure) -> Measure {
  match measure {
    :excess => :shortfall
    :shortfall => :excess
    :distance | :squared_distance | :mismatch | :product => measure
  }
}

fn mirrored_relation(relation: Relation) -> Relation {
  match relation {
    :at_least => :at_most
    :at_most => :at_least
    :has_bits_of => :bits_are_in
    :bits_are_in => :has_bits_of
    :equal | :different | :within(_) => relation
  }
}

pub fn Grid.block_count(self) -> Size { @width.ceil_div(block_size) }

// Passes `visit` the row's costs in each block, in order. A pair that isn't allowed has N.barred,
// and so do the places past the last column.
pub inline fn Grid.each_block(self, row: Size, visit: fn(Size, [N; block_size])) {
  forbidden = @forbidden[row]
  var next: Size = 0
  for block in 0..@block_count() {
    var costs: [N; block_size] = [0; block_size]
    for term in @terms { term.charge(row, block, edit costs) }
    for rule in @requirements { rule.enforce(row, block, edit costs) }

    start = block * block_size
    while next < forbidden.size and forbidden[next] < start + block_size {
      barred = N.from_int(forbidden[next] - start)
      keep(edit costs, k => N.from_int(k) != barred)
      next += 1
    }

    if @width - start < block_size {
      end = N.from_int(@width - start)
      keep(edit costs, k => N.from_int(k) < end)
    }

    visit(block, costs)
  }
}

// The arithmetic has no guards, since Problem.new has bounded every measure and sum.
inline fn RowTerm.charge(self, row: Size, block: Size, edit costs: [N; block_size]) {
  own = @values.own[row]
  others = @values.others[block]
  match @measure {
    :distance => @add(edit costs, k => max(own, others[k]).minus(min(own, others[k])))
    :squared_distance => @add(edit costs, k => own.minus(others[k]).times(own.minus(others[k])))
    :excess => @add(edit costs, k => own.minus(min(own, others[k])))
    :shortfall => @add(edit costs, k => max(own, others[k]).minus(own))
    :mismatch => @add(edit costs, k => if own == others[k] { 0 } else { N.from_int(1) })
    :product => @add(edit costs, k => own.times(others[k]))
  }
}

inline fn RowTerm.add(self, edit costs: [N; block_size], measure: fn(Size) -> N) {
  weight = @weight
  if weight == N.from_int(1) {
    for k in 0..block_size { costs[k] = costs[k].plus(measure(k)) }
  } else {
    for k in 0..block_size { costs[k] = costs[k].plus(weight.times(measure(k))) }
  }
}

inline fn RowRequirement.enforce(self, row: Size, block: Size, edit costs: [N; block_size]) {
  own = @values.own[row]
  others = @values.others[block]
  match @relation {
    :equal => keep(edit costs, k => own == others[k])
    :different => keep(edit costs, k => own != others[k])
    :at_least => keep(edit costs, k => own >= others[k])
    :at_most => keep(edit costs, k => own <= others[k])
    :within(limit) if limit < 0 => keep(edit costs, _ => false)
    :within(limit) => {
      (low, high) = window(own, limit)
      keep(edit costs, k => (low <= others[k]) & (others[k] <= high))
    }
    :has_bits_of => keep(edit costs, k => own.has_bits_of(others[k]))
    :bits_are_in => keep(edit costs, k => others[k].has_bits_of(own))
  }
}

// The values that are within this limit of `own`. No attribute lies beyond the ends of its lane, so
// stopping there loses none.
inline fn window<N: Lane>(own: N, limit: Int) -> (N, N) {
  low = max(own.int().saturating_sub(limit), -N.barred.int() - 1)
  high = min(own.int().saturating_add(limit), N.barred.int())
  (N.from_int(low), N.from_int(high))
}

inline fn keep<N: Lane>(edit costs: [N; block_size], is_allowed: fn(Size) -> Bool) {
  for k in 0..block_size {
    costs[k] = if is_allowed(k) { costs[k] } else { N.barred }
  }
}
