// Runs the solver's stages, and turns what they find into an Answer.

import ../model/checker { Answer }
import ../model/problem { Item, Pair, Problem, Side }
import ./auction
import ./hungarian
import ./lane { Lane, can_hold }
import ./party { Party }
import ./savings { Savings }

// The auction takes some 30 to 80 scans for each row, and a second table. So it's only worth
// running once the Hungarian method has shown that it needs more than a few by itself.
const default_patience = 12

pub fn find_answer(problem: Problem, patience: Size = default_patience) -> Answer {
  if can_hold<i32>(problem.saving_bound) {
    solve_in<i32>(problem, patience)
  } else {
    solve_in<Int>(problem, patience)
  }
}

fn solve_in<N: Lane>(problem: Problem, patience: Size) -> Answer {
  // With the shorter list as the rows, most chains soon reach a free column.
  side: Side = if problem.left.size <= problem.right.size { :left } else { :right }
  by_row = Savings<N>.new(problem, side)
  var rows = Party<N>.new(problem.items(side).size), columns = Party<N>.new(by_row.width)

  if not hungarian.add_rows(by_row, edit rows, edit columns, patience) {
    by_column = Savings<N>.new(problem, side.other())
    auction.estimate_shares(by_row, by_column, edit rows, edit columns)
    _ = hungarian.add_rows(by_row, edit rows, edit columns)

    // The estimate may have given a share to a column that's now a leftover.
    hungarian.mend_rows(by_column, edit columns, edit rows)
  }

  if side is :left { answer_of(problem, rows, columns) } else { answer_of(problem, columns, rows) }
}

fn answer_of<N: Lane>(problem: Problem, lefts: Party<N>, rights: Party<N>) -> Answer {
  var pairs = List<Pair>()
  for left, partner in lefts.partners {
    if partner is some(right) { pairs.push(Pair { left, right }) }
  }

  left_prices = prices_of(problem.left, lefts)
  right_prices = prices_of(problem.right, rights)
  Answer {
    pairs,
    left_leftovers: leftovers_of(lefts),
    right_leftovers: leftovers_of(rights),
    total: left_prices.sum(price => i128(price)) + right_prices.sum(price => i128(price)),
    left_prices,
    right_prices,
  }
}

fn prices_of<N: Lane>(items: [Item], party: Party<N>) -> List<Int> {
  List.filled_by(items.size, at => items[at].penalty - party.shares[at].int())
}

fn leftovers_of<N: Lane>(party: Party<N>) -> List<Size> {
  var leftovers = List<Size>()
  for at, partner in party.partners {
    if partner is none { leftovers.push(at) }
  }

  leftovers
}
