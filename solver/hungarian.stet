// The Hungarian method. It takes in one row at a time, along the cheapest chain of swaps, and
// adjusts the shares so that the rows it has taken in are paired in the best way.

import ./lane { Lane }
import ./party { Party }
import ./paths { Paths }
import ./savings { Savings }

// Takes in every row, starting with no pairs and any shares. It gives up and returns false if the
// rows so far have needed more than `patience` scans each.
pub fn add_rows<N: Lane>(
  savings: Savings<N>,
  edit rows: Party<N>,
  edit columns: Party<N>,
  patience: Size? = none,
) -> Bool {
  var paths = Paths.new(columns), scans = 0
  for row in 0..rows.size() {
    add_row(row, savings, edit rows, edit columns, edit paths)
    scans += paths.settled.size
    if patience is some(limit) and scans > limit * (row + 1) { return false }
  }

  true
}

// Takes in again each row that has a share but no partner. The columns must have no such item.
pub fn mend_rows<N: Lane>(savings: Savings<N>, edit rows: Party<N>, edit columns: Party<N>) {
  var paths = Paths.new(columns)
  for row in 0..rows.size() {
    if rows.has_unearned_share(row) { add_row(row, savings, edit rows, edit columns, edit paths) }
  }
}

// Takes in a row that has no partner. Its chain of swaps ends either at a column that had no
// partner, or with a row that becomes a leftover, which may be this one.
fn add_row<N: Lane>(
  root: Size,
  savings: Savings<N>,
  edit rows: Party<N>,
  edit columns: Party<N>,
  edit paths: Paths<N>,
) {
  // The root starts with no share, so distances are negative until nothing is left to gain.
  rows.shares[root] = 0
  paths.restart()
  end = find_chain(root, savings, rows, columns, edit paths)

  rows.shares[root] -= end.distance
  for column in paths.settled {
    change = end.distance - paths.distances[column]
    columns.shares[column] += change
    if columns.partners[column] is some(row) { rows.shares[row] -= change }
  }

  var vacant = match end.kind {
    :free_column(column) => some(column)
    :leftover(row) => rows.partners[row].take()
  }

  while vacant is some(column) {
    row = paths.row_before(column)
    columns.partners[column] = row
    vacant = replace(edit rows.partners[row], column)
  }
}

type EndKind = free_column(Size) | leftover(Size)
data ChainEnd<N: Lane> { kind: EndKind, distance: N }

fn find_chain<N: Lane>(
  root: Size,
  savings: Savings<N>,
  rows: Party<N>,
  columns: Party<N>,
  edit paths: Paths<N>,
) -> ChainEnd<N> {
  var row = root, start: N = 0
  var exit = ChainEnd { kind: :leftover(root), distance: start }
  loop {
    column = paths.scan(row, start, savings.row(row), columns.shares) else return exit
    distance = paths.distances[column]

    // A cell of 0 is never nearer than leaving its row over. So by letting the leftover win a tie,
    // this keeps forbidden pairs out of every chain.
    if exit.distance <= distance { return exit }

    paths.settle(column)
    row = columns.partners[column] else return ChainEnd { kind: :free_column(column), distance }
    start = distance + rows.shares[row]
    if start < exit.distance { exit = ChainEnd { kind: :leftover(row), distance: start } }
  }
}
