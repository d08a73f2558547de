// What a scan of one row keeps: the few columns with the least nets, and a bound on all the rest.
// While prices only fall, the bound stays true, so most steps read the list and not the row.

import masks
import ../model/blocks { block_size, greatest_of, least_of }
import ../model/lane { Lane }
import ./below { count_below, each_below }
import ./costs { Costs, Offer }
import ./prices { Prices }

const capacity = 32

// A scan looks for a bound that about this many of its lanes are below. Some lanes have two such
// columns, so this leaves room in the list.
const usual_size = 25

// It settles for a bound that has up to this many more or fewer.
const size_margin = 3

pub type Shortlist<N: Lane> {
  pub readonly size: Size = 0,
  // No column that's off the list has a net below this. It's none if that isn't known.
  pub bound: Int? = none,
  // How many blocks the scan had to read.
  pub readonly blocks_read: Size = 0,
  columns: [u32; capacity] = [0; capacity],
  costs: [N; capacity] = [N.barred; capacity],
}

pub fn Shortlist.new() -> Shortlist<N> { Shortlist {} }

// Lists about `wanted` columns with the least nets, of those that are below the limit.
pub simd fn Shortlist.scan(
  source: Costs<N>,
  row: Size,
  prices: Prices<N>,
  limit: N,
  wanted: Size = usual_size,
) -> Shortlist<N> {
  nets = RowNets<N>.new(source, row, prices, limit)
  nets.best_below(choose_bound(nets.least, limit, wanted)).shortlist(prices, nets.blocks.size)
}

// The same, unless more than enough columns are within `tolerance` of the least net. Then it lists
// the first of those that it finds.
pub simd fn Shortlist.scan_roughly(
  source: Costs<N>,
  row: Size,
  prices: Prices<N>,
  limit: N,
  tolerance: Int,
) -> Shortlist<N> {
  nets = RowNets<N>.new(source, row, prices, limit)
  bound = choose_bound(nets.least, limit, usual_size)
  near = N.from_int(min(least_of(nets.least).int().saturating_add(tolerance), limit.int()))
  found = if bound < near { nets.first_below(near) } else { nets.best_below(bound) }
  found.shortlist(prices, nets.blocks.size)
}

pub inline fn Shortlist.offer(self, at: Size, prices: Prices<N>) -> Offer {
  Offer { column: @columns[at], net: @costs[at].int() - prices.at(@columns[at]) }
}

// A limit for the row's next scan that still lets it fill a list, if this list shows one.
pub inline fn Shortlist.next_limit(self, prices: Prices<N>) -> Int? {
  if @size < capacity / 2 { return none }
  var nets = @nets(prices)
  first = nets[0]
  for k in 0..capacity {
    nets[k] = if nets[k] == N.barred { first } else { nets[k] }
  }

  greatest_of(nets).int() + 1
}

// The listed column with the least net, and the least net of the others.
pub data Choice { best: Offer, second: Int }

// A net that's missing, because the list is too short, is N.barred.
pub inline fn Shortlist.choose(self, prices: Prices<N>) -> Choice {
  var nets = @nets(prices)
  best = least_of(nets)
  at = masks.first_set_bit(masks.bitmask_x32(k => nets[k] == best))
  chosen = N.from_int(at)
  for k in 0..capacity {
    nets[k] = if N.from_int(k) == chosen { N.barred } else { nets[k] }
  }

  Choice { best: Offer { column: @columns[at], net: best.int() }, second: least_of(nets).int() }
}

inline fn Shortlist.nets(self, prices: Prices<N>) -> [N; capacity] {
  var nets: [N; capacity] = [0; capacity]
  lanes = prices.lanes
  for k in 0..capacity { nets[k] = lanes[@columns[k]] }
  for k in 0..capacity {
    net = @costs[k].minus(nets[k])
    nets[k] = if @costs[k] == N.barred { N.barred } else { net }
  }

  nets
}

// A row's nets in each block that a scan has to read, and the least of them in each lane.
data RowNets<N: Lane> {
  row: Size,
  blocks: List<Size>,
  by_block: List<[N; block_size]>,
  least: [N; block_size],
}

inline fn RowNets.new(source: Costs<N>, row: Size, prices: Prices<N>, limit: N) -> RowNets<N> {
  blocks = source.blocks_below(row, prices, limit)
  var by_block = List<[N; block_size]>.filled(blocks.size, [0; block_size])
  var least = [N.barred; block_size]
  source.each_block(row, prices, blocks, (at, nets) => {
    for k in 0..block_size { least[k] = min(least[k], nets[k]) }
    by_block[at] = nets
  })

  RowNets { row, blocks, by_block, least }
}

// The columns that are below the bound, or the best of them if they don't all fit.
inline fn RowNets.best_below(self, bound: N) -> Candidates<N> {
  var found = Candidates<N> { bound }, at = @first_block()
  for _ in 0..@blocks.size {
    @each_column_below(copy found.bound, at, (column, net) => found.add_or_displace(column, net))
    at = @block_after(at)
  }

  found
}

// The first columns that are below the limit. The best may be left out, so its net is the bound.
inline fn RowNets.first_below(self, limit: N) -> Candidates<N> {
  var found = Candidates<N> { bound: least_of(@least) }, at = @first_block()
  for _ in 0..@blocks.size {
    @each_column_below(limit, at, (column, net) => {
      if found.size < capacity { found.add(column, net) }
    })

    if found.size == capacity { break }
    at = @block_after(at)
  }

  found
}

// Each row starts at a different block, so that rows which tie don't all list the same columns.
inline fn RowNets.first_block(self) -> Size {
  if @blocks.is_empty() { 0 } else { @row % @blocks.size }
}

inline fn RowNets.block_after(self, at: Size) -> Size {
  if at + 1 == @blocks.size { 0 } else { at + 1 }
}

// It starts at a different lane of the block too. The stride is odd, so that every lane is used.
inline fn RowNets.each_column_below(self, limit: N, at: Size, visit: fn(Size, N)) {
  start = @blocks[at] * block_size
  nets = @by_block[at]
  each_below(nets, limit, @row * 29 % 64, k => visit(start + k, nets[k]))
}

// Bisects for a bound that enough lanes are below, or returns the limit if too few are below that.
inline fn choose_bound<N: Lane>(least: [N; block_size], limit: N, wanted: Size) -> N {
  if count_below(least, limit) <= wanted + size_margin { return limit }
  lowest = least_of(least)
  var highest = lowest
  for k in 0..block_size {
    highest = max(highest, if least[k] < limit { least[k] } else { lowest })
  }

  var low = lowest.int(), high = highest.int() + 1
  while high - low > 1 {
    middle = low + (high - low) / 2
    count = count_below(least, N.from_int(middle))
    if wanted - size_margin <= count <= wanted + size_margin { return N.from_int(middle) }
    (low, high) = if count < wanted { (middle, high) } else { (low, middle) }
  }

  N.from_int(high)
}

// The columns that a scan has kept so far. None that it has passed over has a net below the bound.
data Candidates<N: Lane> {
  bound: N,
  size: Size = 0,
  columns: [u32; capacity] = [0; capacity],
  nets: [N; capacity] = [N.barred; capacity],
}

inline fn Candidates.add(edit self, column: Size, net: N) {
  @columns[@size] = u32(column)
  @nets[@size] = net
  @size += 1
}

// If there's no room, the worst column drops out, and the bound comes down to match.
inline fn Candidates.add_or_displace(edit self, column: Size, net: N) {
  if @size < capacity { return @add(column, net) }
  if net >= @bound { return }
  worst = greatest_of(@nets)
  @bound = max(worst, net)
  if net >= worst { return }
  at = masks.first_set_bit(masks.bitmask_x32(k => @nets[k] == worst))
  @columns[at] = u32(column)
  @nets[at] = net
}

// A list keeps costs in place of nets, since the prices will change.
inline fn Candidates.shortlist(self, prices: Prices<N>, blocks_read: Size) -> Shortlist<N> {
  var costs = [N.barred; capacity]
  for k in 0..@size {
    costs[k] = N.from_int(@nets[k].int() + prices.at(@columns[k]))
  }

  Shortlist { size: @size, bound: @bound.int(), blocks_read, columns: @columns, costs }
}
