// The order that the solver keeps one list in. Items that are alike share a block, so that a scan
// can pass over a whole block that's too dear. Any order gives the same total.
//
// A pinned item has no place in it, so no scan or search ever meets one.

import parallel
import ../model/blocks { block_size }
import ../model/formulas { Measure, Term }
import ../model/items { Item, Side }
import ../model/problem { Problem }

pub type Lineup {
  pub readonly side: Side,
  // The item at each place, and the place of each item.
  pub readonly items: List<Size>,
  pub readonly places: List<Size?>,
}

pub fn Lineup.new(problem: Problem, side: Side) -> Lineup {
  Lineup.among(problem, side, unpinned(problem, side))
}

// A lineup of just these items, none of which is pinned.
pub fn Lineup.among(problem: Problem, side: Side, take items: List<Size>) -> Lineup {
  // Sorting a list takes about as long as scanning it for a few dozen items of the other.
  if items.size > block_size and problem.items(side.other()).size > block_size {
    arrange(edit items, problem.terms.map(term => Axis(problem, side, term)))
  }

  var places = List<Size?>.filled(problem.items(side).size, none)
  for place, item in items { places[item] = place }
  Lineup { side, items, places }
}

pub fn unpinned(problem: Problem, side: Side) -> List<Size> {
  items = List<Size>.filled_by(problem.items(side).size, item => item)
  items.filter(item => problem.pin_of(side, item) is none)
}

// This side's lineup, and then the other's.
pub fn Lineup.both(problem: Problem, side: Side) -> (Lineup, Lineup) {
  parallel.both_complete(() => Lineup(problem, side), () => Lineup(problem, side.other()))
}

pub inline fn Lineup.place_of(self, item: Size) -> Size {
  @places[item] else panic("a search only comes to the items in its lineup")
}

// Something about each item, by place.
pub fn Lineup.map<T>(self, problem: Problem, f: fn(Item) -> T) -> List<T> {
  listed = problem.items(@side)
  @items.map(item => f(listed[item]))
}

// Halves the items along the axis on which their costs differ most, as a k-d tree does.
fn arrange(edit items: [Size], axes: [Axis]) {
  decreases items.size

  if items.size <= block_size { return }
  widest = axes.max_by(axis => axis.spread(items)) else return
  items.sort_by_int(item => widest.values[item])
  middle = items.size.ceil_div(block_size) / 2 * block_size
  arrange(edit items[..middle], axes)
  arrange(edit items[middle..], axes)
}

// The attribute that one term reads, with the value that each item has.
type Axis { values: List<Int>, measure: Measure, weight: F64 }

fn Axis.new(problem: Problem, side: Side, term: Term) -> Axis {
  var weight = F64(term.weight).abs()
  if term.measure is :product {
    factors = problem.items(side.other()).map(item => item.attributes[term.on(side.other())])
    weight *= factors.sum(factor => F64(factor).abs()) / F64(factors.size)
  }

  values = problem.items(side).map(item => item.attributes[term.on(side)])
  Axis { values, measure: term.measure, weight }
}

// Roughly how much the term can differ between these items.
fn Axis.spread(self, items: [Size]) -> F64 {
  var low = Int.max_value(), high = Int.min_value()
  for item in items {
    (low, high) = (min(low, @values[item]), max(high, @values[item]))
  }

  width = F64(i128(high) - low)
  @weight * match @measure {
    :distance | :product => width
    :excess | :shortfall => width / 2.0
    :squared_distance => width * width
    :mismatch => min(width, 1.0)
  }
}
