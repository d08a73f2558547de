// Builds the full cost table, in the form that the solver scans. Each cell is what a pair saves:
// its items' penalties, less its cost. A pair that's forbidden or saves nothing has 0, and the
// solver never makes such a pair.

import ../model/problem { Item, Measure, Problem, Relation, Side }
import ./lane { Lane, can_hold }

// A core builds about this many cells at a time, so that a small table stays on one core.
const band_cells = 1 << 16

pub type Savings<N: Lane> { pub readonly width: Size, cells: List<N> }

// The table has a row for each item of this side, and a column for each item of the other.
pub fn Savings.new(problem: Problem, side: Side) -> Savings<N> {
  require can_hold<N>(problem.saving_bound)

  rows = problem.items(side)
  columns = Columns(problem, side)
  width = columns.penalties.size
  var cells = List<N>.filled(rows.size * width, 0)
  if width == 0 { return Savings { width, cells } }

  cells.parallel_chunks(band_cells.ceil_div(width) * width, (start, edit band) => {
    var scratch = List.filled(width, 0)
    for at in 0..band.size / width {
      columns.write_row(rows[start / width + at], edit scratch)
      store_positive(scratch, edit band.chunk(at, width))
    }
  })

  for pair in problem.forbidden { cells[pair.on(side) * width + pair.on(side.other())] = 0 }
  Savings { width, cells }
}

pub fn Savings.row(self, at: Size) -> [N] { @cells.chunk(at, @width) }

pub simd fn Savings.largest(self) -> N {
  var largest: N = 0
  for saving in @cells { largest = max(largest, saving) }
  largest
}

// A term or a requirement as a row sees it, with the row's own attribute first. `values` has the
// other attribute of every column's item, side by side for vector loads.
data RowTerm { own: Size, measure: Measure, weight: Int, values: List<Int> }
data RowRequirement { own: Size, relation: Relation, values: List<Int> }

type Columns { penalties: List<Int>, terms: List<RowTerm>, requirements: List<RowRequirement> }

fn Columns.new(problem: Problem, row_side: Side) -> Columns {
  items = problem.items(row_side.other())
  is_mirrored = row_side is :right
  terms = problem.terms.map(term => {
    (own, other) = if is_mirrored { (term.right, term.left) } else { (term.left, term.right) }
    measure = if is_mirrored { mirrored_measure(term.measure) } else { term.measure }
    RowTerm { own, measure, weight: term.weight, values: items.map(item => item.attributes[other]) }
  })

  requirements = problem.requirements.map(rule => {
    (own, other) = if is_mirrored { (rule.right, rule.left) } else { (rule.left, rule.right) }
    relation = if is_mirrored { mirrored_relation(rule.relation) } else { rule.relation }
    RowRequirement { own, relation, values: items.map(item => item.attributes[other]) }
  })

  Columns { penalties: items.map(item => item.penalty), terms, requirements }
}

fn mirrored_measure(measure: Measure) -> Measure {
  match measure {
    :excess => :shortfall
    :shortfall => :excess
    :distance | :squared_distance | :mismatch | :product => measure
  }
}

fn mirrored_relation(relation: Relation) -> Relation {
  match relation {
    :at_least => :at_most
    :at_most => :at_least
    :has_bits_of => :bits_are_in
    :bits_are_in => :has_bits_of
    :equal | :different | :within(_) => relation
  }
}

// Works out what this item saves with each column, in one vector pass for each term and each
// requirement. The arithmetic has no guards, since Problem.new has bounded every measure and sum.
simd fn Columns.write_row(self, item: Item, edit row: [Int]) {
  require row.size == @penalties.size

  penalty = item.penalty
  for at, other in @penalties { row[at] = penalty +% other }

  for term in @terms {
    own = item.attributes[term.own]
    match term.measure {
      :distance => term.charge(edit row, other => max(own, other) -% min(own, other))
      :squared_distance => term.charge(edit row, other => (own -% other) *% (own -% other))
      :excess => term.charge(edit row, other => own -% min(own, other))
      :shortfall => term.charge(edit row, other => max(own, other) -% own)
      :mismatch => term.charge(edit row, other => Int(own != other))
      :product => term.charge(edit row, other => own *% other)
    }
  }

  for rule in @requirements {
    own = item.attributes[rule.own]
    match rule.relation {
      :equal => rule.keep(edit row, other => own == other)
      :different => rule.keep(edit row, other => own != other)
      :at_least => rule.keep(edit row, other => own >= other)
      :at_most => rule.keep(edit row, other => own <= other)
      :within(limit) if limit < 0 => row.fill(0)
      :within(limit) => {
        // No attribute lies beyond the ends of Int, so stopping there loses none.
        (low, high) = (own.saturating_sub(limit), own.saturating_add(limit))
        rule.keep(edit row, other => (low <= other) & (other <= high))
      }
      :has_bits_of => rule.keep(edit row, other => (other & ~own) == 0)
      :bits_are_in => rule.keep(edit row, other => (own & ~other) == 0)
    }
  }
}

inline fn RowTerm.charge(self, edit row: [Int], measure: fn(Int) -> Int) {
  require row.size == @values.size

  weight = @weight
  for at, other in @values { row[at] = row[at] -% weight *% measure(other) }
}

inline fn RowRequirement.keep(self, edit row: [Int], is_met: fn(Int) -> Bool) {
  require row.size == @values.size

  for at, other in @values {
    row[at] = if is_met(other) { row[at] } else { 0 }
  }
}

simd fn store_positive<N: Lane>(savings: [Int], edit row: [N]) {
  require row.size == savings.size

  for at, saving in savings { row[at] = N.narrowed(max(saving, 0)) }
}
