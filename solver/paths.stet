// Dijkstra's search over a table's columns, with a vector scan for each row that it reaches.
//
// A step from a row to a column is as long as their two shares, less what they'd save together.
// From a column, the search moves on to its partner at no cost.

import ./lane { Lane }
import ./party { Party }

// The scan finds the nearest block of this many columns, and then looks for the column in it.
const block_size = 256

pub type Paths<N: Lane> {
  pub readonly distances: List<N>,
  // The row that each column's shortest path came from.
  via: List<N>,
  // What's added to twice a column's distance to rank it. It's 0 for a column with no partner and
  // 1 for one that has one, so that a tie ends the search. It's N.far once the column is settled.
  handicaps: List<N>,
  pub readonly settled: List<Size>,
}

pub fn Paths.new(columns: Party<N>) -> Paths<N> { Paths.with_free_handicap(columns, 0) }

// A search that finds every column's distance, but whose scans only return those with a partner.
pub fn Paths.among_paired(columns: Party<N>) -> Paths<N> {
  Paths.with_free_handicap(columns, N.far)
}

fn Paths.with_free_handicap(columns: Party<N>, free: N) -> Paths<N> {
  Paths {
    distances: List.filled(columns.size(), N.far),
    via: List<N>.filled(columns.size(), 0),
    handicaps: columns.partners.map(partner => if partner is none { free } else { N.from_int(1) }),
    settled: [],
  }
}

// Gets ready for another search. Each column that was settled must have a partner by now.
pub fn Paths.restart(edit self) {
  for column in @settled { @handicaps[column] = N.from_int(1) }
  @settled.clear()
  @distances.fill(N.far)
}

// Records that the column's distance is final, so that no scan returns it again.
pub fn Paths.settle(edit self, column: Size) {
  @handicaps[column] = N.far
  @settled.push(column)
}

pub fn Paths.row_before(self, column: Size) -> Size { @via[column].int() }

// Shortens the paths that can go through this row, and returns the nearest column that isn't
// settled. `start` is the row's distance plus its share, and `shares` are the columns'.
pub simd fn Paths.scan(edit self, row: Size, start: N, savings: [N], shares: [N]) -> Size? {
  label = N.from_int(row)
  var least = N.from_int(N.far.int() / 2), nearest_block: Size? = none
  for from in 0..savings.size by block_size {
    to = min(from + block_size, savings.size)
    rank = scan_block(
      label,
      start,
      savings[from..to],
      shares[from..to],
      @handicaps[from..to],
      edit @distances[from..to],
      edit @via[from..to],
    )

    if rank < least { (least, nearest_block) = (rank, from) }
  }

  from = try nearest_block
  to = min(from + block_size, savings.size)
  from + find_rank(least, @distances[from..to], @handicaps[from..to])
}

inline fn rank_of<N: Lane>(distance: N, handicap: N) -> N { distance.plus(distance).plus(handicap) }

// Returns the block's least rank.
inline fn scan_block<N: Lane>(
  label: N,
  start: N,
  savings: [N],
  shares: [N],
  handicaps: [N],
  edit distances: [N],
  edit via: [N],
) -> N {
  require shares.size == savings.size, handicaps.size == savings.size
  require distances.size == savings.size, via.size == savings.size

  var least = N.far
  for at, saving in savings {
    known = distances[at]
    offered = start.plus(shares[at]).minus(saving)
    via[at] = if offered < known { label } else { via[at] }
    distances[at] = min(offered, known)
    least = min(least, rank_of(min(offered, known), handicaps[at]))
  }

  least
}

inline fn find_rank<N: Lane>(rank: N, distances: [N], handicaps: [N]) -> Size {
  require handicaps.size == distances.size

  for at, distance in distances {
    if rank_of(distance, handicaps[at]) == rank { return at }
  }

  panic("a block's least rank belongs to one of its columns")
}
