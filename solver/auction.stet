// Estimates the shares by an auction, to give the Hungarian method a good start.
//
// When many items want the same partners, the Hungarian method scans most of the table for each
// row that it takes in. From nearly right shares it scans only a few rows. It finds the best
// pairing from any shares, so nothing here decides an answer's total.

import ./lane { Lane }
import ./party { Party }
import ./savings { Savings }

// Each round's step is this many times smaller than the last one's.
const step_ratio = 5

// A bid finds the best block of this many cells, and then looks for the cell in it.
const block_size = 256

// Leaves an estimate in every item's share, and nobody with a partner.
pub fn estimate_shares<N: Lane>(
  by_row: Savings<N>,
  by_column: Savings<N>,
  edit rows: Party<N>,
  edit columns: Party<N>,
) {
  var step = by_row.largest().int()
  loop {
    decreases step

    rows.partners.fill(none)
    columns.partners.fill(none)
    if step <= 1 { return }
    step = step.ceil_div(step_ratio)

    // Every row bids, which raises the columns' shares. Any share at all makes a row a bidder. Then
    // the columns that nobody took bid for rows, which brings down the shares that are too high.
    rows.shares.fill(N.from_int(1))
    run_bids(N.from_int(step), by_row, edit rows, edit columns)
    run_bids(N.from_int(step), by_column, edit columns, edit rows)
  }
}

// Lets the bidders outbid each other, until each has a partner or has given up its whole share.
fn run_bids<N: Lane>(step: N, savings: Savings<N>, edit bidders: Party<N>, edit lots: Party<N>) {
  for first in 0..bidders.size() {
    var bidder = first
    while bidders.has_unearned_share(bidder) {
      row = savings.row(bidder)
      choice = choose(row, lots.shares) else {
        bidders.shares[bidder] = 0
        break
      }

      // The bidder keeps a step less than it could get elsewhere, so that every bid makes progress.
      bidders.shares[bidder] = max(choice.second - step, 0)
      lots.shares[choice.lot] = row[choice.lot] - bidders.shares[bidder]
      bidders.partners[bidder] = choice.lot

      // Whoever has lost the lot bids next.
      bidder = replace(edit lots.partners[choice.lot], bidder) else break
      bidders.partners[bidder] = none
    }
  }
}

// The lot that leaves a bidder the most, and the most that it could keep without that lot.
data Choice<N: Lane> { lot: Size, second: N }

// Returns none if no lot would leave the bidder anything.
simd fn choose<N: Lane>(savings: [N], shares: [N]) -> Choice<N>? {
  var best: N = 0, second: N = 0, from: Size = 0
  for start in 0..savings.size by block_size {
    end = min(start + block_size, savings.size)
    most = most_kept(savings[start..end], shares[start..end])
    second = max(second, min(best, most))
    if most > best { (best, from) = (most, start) }
  }

  if best == 0 { return none }
  to = min(from + block_size, savings.size)
  lot = from + find_kept(best, savings[from..to], shares[from..to])
  before = most_kept(savings[from..lot], shares[from..lot])
  after = most_kept(savings[lot + 1..to], shares[lot + 1..to])
  Choice { lot, second: max(second, max(before, after)) }
}

// The most that a bidder could keep with one of these lots, or 0.
inline fn most_kept<N: Lane>(savings: [N], shares: [N]) -> N {
  require shares.size == savings.size

  var most: N = 0
  for at, saving in savings { most = max(most, saving.minus(shares[at])) }
  most
}

inline fn find_kept<N: Lane>(kept: N, savings: [N], shares: [N]) -> Size {
  require shares.size == savings.size

  for at, saving in savings {
    if saving.minus(shares[at]) == kept { return at }
  }

  panic("the most that a block leaves comes from one of its lots")
}
