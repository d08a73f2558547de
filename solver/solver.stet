// Runs the solver's stages, and turns what they find into an Answer.

import ../model/checker { Answer }
import ../model/items { Pair, Side }
import ../model/lane { Lane, is_narrow }
import ../model/problem { Problem }
import ./auction
import ./costs { Costs }
import ./grid { Grid }
import ./hungarian
import ./lineup { Lineup, unpinned }
import ./matrix { CostMatrix }
import ./party { Party }

// With no more items than this in the shorter list, chains of swaps are too short for an auction to
// save time.
const few_items = 32

// An auction is given up after this many turns for each item. The longest that's been seen, among
// many thousands of hard problems, took about 400.
const most_turns_each = 10_000

pub fn find_answer(
  problem: Problem,
  most_without_auction: Size = few_items,
  turns_each: Size = most_turns_each,
) -> Answer {
  most_turns = turns_each * (problem.left.size + problem.right.size)
  has_auction =
    min(problem.left.size, problem.right.size) - problem.pinned.size > most_without_auction
  if is_narrow(problem) {
    solve_in<i32>(problem, has_auction, most_turns)
  } else {
    solve_in<Int>(problem, has_auction, most_turns)
  }
}

fn solve_in<N: Lane>(problem: Problem, has_auction: Bool, most_turns: Size) -> Answer {
  (down, across) = Lineup.both(problem, row_side(problem))

  // The columns seldom look for rows, so a second matrix wouldn't pay for itself, unless they'd
  // have to read a large table.
  (grid, by_column) = Grid<N>.both(problem, down, across)
  by_row = CostMatrix<N>.new(grid)
  var rows = Party<N>.new(:stored(by_row), down.map(problem, item => N.from_int(item.penalty)))
  column_costs: Costs<N> = if has_large_table(problem) {
    :stored(CostMatrix<N>.new(by_column))
  } else {
    :computed(by_column)
  }

  var columns = Party<N>.new(column_costs, across.map(problem, item => N.from_int(item.penalty)))

  if has_auction {
    auction.estimate_prices(problem, most_turns, edit rows, edit columns)
  }

  hungarian.finish(edit rows, edit columns)
  if down.side is :left {
    answer_of(problem, down, rows, across, columns)
  } else {
    answer_of(problem, across, columns, down, rows)
  }
}

// Reading down a column of such a table misses the cache at each entry. The part that's picked is
// at least a quarter of the size of a full one, so a second matrix doesn't take far more memory
// than it does.
fn has_large_table(problem: Problem) -> Bool {
  pair_count = problem.left.size * problem.right.size
  List
    .filled_by(problem.tables.size, at => problem.pick_count(at))
    .any(count => 4 * count >= pair_count)
}

fn row_side(problem: Problem) -> Side {
  if rank_as_rows(problem, :left) <= rank_as_rows(problem, :right) { :left } else { :right }
}

// The columns' prices start at their penalties. They move least if nearly every row ends up with a
// partner, and if the columns' penalties are alike. So the rows are the shorter list, or else the
// one whose penalties differ more, or else the one whose penalties are larger.
fn rank_as_rows(problem: Problem, side: Side) -> (Size, Int, Int) {
  penalties = unpinned(problem, side).map(item => problem.items(side)[item].penalty)
  (least, greatest) = (penalties.min() else 0, penalties.max() else 0)
  (penalties.size, least - greatest, -greatest)
}

fn answer_of<N: Lane>(
  problem: Problem,
  left: Lineup,
  lefts: Party<N>,
  right: Lineup,
  rights: Party<N>,
) -> Answer {
  var pairs = List<Pair>()
  for item, place in left.places {
    if problem.pin_of(:left, item) is some(pin) {
      pairs.push(pin)
    } else if place is some(at) and lefts.partners[at] is some(partner) {
      pairs.push(Pair { left: item, right: right.items[partner] })
    }
  }

  // A pin's two prices only have to add up to its cost, so the left item takes all of it.
  var left_prices = prices_of(left, lefts)
  right_prices = prices_of(right, rights)
  for pin in problem.pinned { left_prices[pin.left] = problem.cost(pin) }
  Answer {
    pairs,
    left_leftovers: leftovers_of(left, lefts),
    right_leftovers: leftovers_of(right, rights),
    total: left_prices.sum(price => i128(price)) + right_prices.sum(price => i128(price)),
    left_prices,
    right_prices,
  }
}

// A pinned item's is 0.
fn prices_of<N: Lane>(lineup: Lineup, party: Party<N>) -> List<Int> {
  lineup.places.map(place => if place is some(at) { party.prices.at(at) } else { 0 })
}

fn leftovers_of<N: Lane>(lineup: Lineup, party: Party<N>) -> List<Size> {
  var leftovers = List<Size>()
  for item, place in lineup.places {
    if place is some(at) and party.partners[at] is none { leftovers.push(item) }
  }

  leftovers
}
