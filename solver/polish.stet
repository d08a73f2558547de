// Looks for better prices for a pairing that's already the best, or nearly so.
//
// An auction needs a round for each step down to 1, however early it finds the best pairing. So a
// fine unit would cost many rounds that only refine the prices. This finds those at once.
//
// Each column starts at its penalty, and each row brings down the columns that it would prefer to
// its partner. That raises their partners' prices, so those rows go again, as in Bellman and Ford's
// search. The auction's prices only set the order: the row whose price is furthest above its
// estimate goes first, so most only go once.

import ../model/blocks { block_size }
import ../model/lane { Lane }
import ./party { Party }
import ./prices { Prices }

// If a swap would lower the total, the prices would go on falling. So a search is given up after
// this many scans for each row.
const most_scans_each = 3

// Tightening the prices takes as long as a scan, so it's only done once in this many.
const scans_per_tightening = 64

// Sets prices at which no row would gain more than `leeway` by changing its partner. If it finds
// none, it changes nothing and returns false. Partners' prices have to add up to their costs.
pub simd fn reprice<N: Lane>(leeway: Int, edit rows: Party<N>, edit columns: Party<N>) -> Bool {
  var prices = Prices<N>.new(columns.penalties), agenda = Agenda.new(rows.size())
  for row, partner in rows.partners {
    // A leftover's price is already known.
    agenda.add(
      row,
      if partner is some(column) { rise(column, columns, prices) } else { Int.min_value() },
    )
  }

  for scans in 0..most_scans_each * rows.size() {
    row = agenda.pop() else break
    price = price_at(row, rows, columns, prices)
    if price > rows.penalty(row) { return false }
    limit = price - leeway
    for offer in rows.costs.offers_below(row, prices, N.from_int(limit)) {
      partner = columns.partners[offer.column] else return false
      prices.set(offer.column, prices.at(offer.column) - (limit - offer.net))
      agenda.add(partner, rise(offer.column, columns, prices))
    }

    if scans % scans_per_tightening == 0 { prices.tighten() }
  }

  if agenda.pop() is not none { return false }
  for row in 0..rows.size() { rows.prices.set(row, price_at(row, rows, columns, prices)) }
  columns.prices = prices
  rows.forget_bounds()
  true
}

// How far a column's new price is above its estimate.
inline fn rise<N: Lane>(column: Size, columns: Party<N>, prices: Prices<N>) -> Int {
  prices.at(column) - columns.prices.at(column)
}

// The row's price, if the columns have these new ones.
inline fn price_at<N: Lane>(
  row: Size,
  rows: Party<N>,
  columns: Party<N>,
  prices: Prices<N>,
) -> Int {
  column = rows.partners[row] else return rows.penalty(row)
  rows.prices.at(row) - rise(column, columns, prices)
}

const absent = Int.max_value()

// The rank of each row that's waiting, and the least in each block of rows. A heap could come to
// hold an entry for every pair.
type Agenda { ranks: List<Int>, least: List<Int> }

fn Agenda.new(count: Size) -> Agenda {
  Agenda {
    ranks: List.filled(count, absent),
    least: List.filled(count.ceil_div(block_size), absent),
  }
}

// If the row is already waiting, its new rank has to be lower.
inline fn Agenda.add(edit self, row: Size, rank: Int) {
  @ranks[row] = rank
  @least[row / block_size] = min(@least[row / block_size], rank)
}

// Removes the row with the least rank.
inline fn Agenda.pop(edit self) -> Size? {
  rank = try @least.min()
  if rank == absent { return none }
  block = @least.find(rank) else panic("the least is one of them")
  at = @ranks.chunk_up_to(block, block_size).find(rank) else panic("a block has its least rank")
  row = block * block_size + at
  @ranks[row] = absent
  @least[block] = @ranks.chunk_up_to(block, block_size).min() else absent
  row
}
