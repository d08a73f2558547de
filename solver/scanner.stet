// Runs the solver's scans at an answer's prices, to find the pairs that have the least slack. Its
// rows may be from either list.

import ../model/items { Pair }
import ../model/lane { Lane }
import ../model/swaps { Swaps }
import ./costs { Costs }
import ./grid { Grid }
import ./lineup { Lineup }
import ./prices { Prices }
import ./shortlist { Shortlist }

// About this many of an item's pairs count as its nearest.
const nearest_count = 12

pub type Scanner<N: Lane> {
  pub readonly rows: Lineup,
  pub readonly columns: Lineup,
  // The answer's price for each column.
  pub readonly prices: Prices<N>,
  costs: Costs<N>,
}

pub fn Scanner.new(swaps: Swaps, take rows: Lineup, take columns: Lineup) -> Scanner<N> {
  prices = if columns.side is :left { swaps.answer.left_prices } else { swaps.answer.right_prices }
  Scanner {
    costs: :computed(Grid<N>.new(swaps.problem, rows, columns)),
    prices: Prices<N>.new(columns.items.map(item => N.from_int(prices[item]))),
    rows,
    columns,
  }
}

pub fn Scanner.nearest_pairs(self, item: Size) -> List<Pair> {
  list = @nearest_columns(item)
  List.filled_by(list.size, at => @pair_of(item, list.offer(at, @prices).column))
}

// It's none if the item has no allowed pair among the columns.
pub fn Scanner.nearest_pair(self, item: Size) -> Pair? {
  list = @nearest_columns(item)
  if list.size == 0 { none } else { @pair_of(item, list.choose(@prices).best.column) }
}

fn Scanner.nearest_columns(self, item: Size) -> Shortlist<N> {
  Shortlist<N>.scan(@costs, @rows.place_of(item), @prices, N.barred, wanted: nearest_count)
}

// Scans the item's row at other prices than the answer's.
pub fn Scanner.scan_at(self, item: Size, prices: Prices<N>, limit: Int) -> Shortlist<N> {
  Shortlist<N>.scan(@costs, @rows.place_of(item), prices, N.from_int(limit))
}

// The pair of a row's item and the item in one of the columns.
pub inline fn Scanner.pair_of(self, item: Size, column: Size) -> Pair {
  other = @columns.items[column]
  match @rows.side {
    :left => Pair { left: item, right: other }
    :right => Pair { left: other, right: item }
  }
}
