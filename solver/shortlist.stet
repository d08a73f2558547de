// What a scan of one row keeps: the few columns with the least nets, and a bound on all the rest.
// While prices only fall, the bound stays true, so most steps read the list and not the row.

import masks
import ../model/blocks { block_size, greatest_of, least_of }
import ../model/lane { Lane }
import ./below { count_below, each_below }
import ./costs { Costs, Offer }
import ./prices { Prices }

const capacity = 32

// A scan looks for a bound that about this many of its lanes are below. Some lanes have two such
// columns, so this leaves room in the list.
const usual_size = 25

// It settles for a bound that has up to this many more or fewer.
const size_margin = 3

pub type Shortlist<N: Lane> {
  pub readonly size: Size = 0,
  // No column that's off the list has a net below this. It's none if that isn't known.
  pub bound: Int? = none,
  // How many blocks the scan had to read.
  pub readonly blocks_read: Size = 0,
  columns: [u32; capacity] = [0; capacity],
  costs: [N; capacity] = [N.barred; capacity],
}

pub fn Shortlist.new() -> Shortlist<N> { Shortlist {} }

// Lists the columns with the least nets, of those that are below the limit. But if more than it
// wants are within `tolerance` of the least, any of those will do.
pub simd fn Shortlist.scan(
  source: Costs<N>,
  row: Size,
  prices: Prices<N>,
  limit: N,
  wanted: Size = usual_size,
  tolerance: Int = 0,
) -> Shortlist<N> {
  blocks = source.blocks_below(row, prices, limit)
  var nets = List<[N; block_size]>.filled(blocks.size, [0; block_size])
  var least = [N.barred; block_size]
  source.each_block(row, prices, blocks, (at, found) => {
    for k in 0..block_size { least[k] = min(least[k], found[k]) }
    nets[at] = found
  })

  var list = Shortlist<N> { blocks_read: blocks.size }, bound = choose_bound(least, limit, wanted)
  lowest = least_of(least)
  near = N.from_int(min(lowest.int().saturating_add(tolerance), limit.int()))
  takes_any = bound < near
  if takes_any { bound = lowest }

  // Each row starts at a different place, so that rows which tie don't all list the same columns.
  var at = if blocks.is_empty() { 0 } else { row % blocks.size }
  for _ in 0..blocks.size {
    start = blocks[at] * block_size
    below = if takes_any { near } else { copy bound }
    each_below(nets[at], below, row * 29 % 64, k => list.add(start + k, nets[at][k], edit bound))
    if takes_any and list.size == capacity { break }
    at = if at + 1 == blocks.size { 0 } else { at + 1 }
  }

  for k in 0..list.size {
    list.costs[k] = N.from_int(list.costs[k].int() + prices.at(list.columns[k]))
  }

  list.bound = bound.int()
  list
}

// While a scan runs, `costs` holds nets. If the list is full, its worst column drops off it, and
// the bound comes down to match.
inline fn Shortlist.add(edit self, column: Size, net: N, edit bound: N) {
  var at = @size
  if at < capacity {
    @size += 1
  } else {
    if net >= bound { return }
    worst = greatest_of(@costs)
    bound = max(worst, net)
    if net >= worst { return }
    at = masks.first_set_bit(masks.bitmask_x32(k => @costs[k] == worst))
  }

  @columns[at] = u32(column)
  @costs[at] = net
}

// Bisects for a bound that enough lanes are below, or returns the limit if too few are below that.
inline fn choose_bound<N: Lane>(least: [N; block_size], limit: N, wanted: Size) -> N {
  if count_below(least, limit) <= wanted + size_margin { return limit }
  lowest = least_of(least)
  var highest = lowest
  for k in 0..block_size {
    highest = max(highest, if least[k] < limit { least[k] } else { lowest })
  }

  var low = lowest.int(), high = highest.int() + 1
  while high - low > 1 {
    middle = low + (high - low) / 2
    count = count_below(least, N.from_int(middle))
    if wanted - size_margin <= count <= wanted + size_margin { return N.from_int(middle) }
    (low, high) = if count < wanted { (middle, high) } else { (low, middle) }
  }

  N.from_int(high)
}

pub inline fn Shortlist.offer(self, at: Size, prices: Prices<N>) -> Offer {
  Offer { column: @columns[at], net: @costs[at].int() - prices.at(@columns[at]) }
}

// A limit for the row's next scan that still lets it fill a list, if this list shows one.
pub inline fn Shortlist.next_limit(self, prices: Prices<N>) -> Int? {
  if @size < capacity / 2 { return none }
  var nets = @nets(prices)
  first = nets[0]
  for k in 0..capacity {
    nets[k] = if nets[k] == N.barred { first } else { nets[k] }
  }

  greatest_of(nets).int() + 1
}

// The listed column with the least net, and the least net of the others.
pub data Choice { best: Offer, second: Int }

// A net that's missing, because the list is too short, is N.barred.
pub inline fn Shortlist.choose(self, prices: Prices<N>) -> Choice {
  var nets = @nets(prices)
  best = least_of(nets)
  at = masks.first_set_bit(masks.bitmask_x32(k => nets[k] == best))
  chosen = N.from_int(at)
  for k in 0..capacity {
    nets[k] = if N.from_int(k) == chosen { N.barred } else { nets[k] }
  }

  Choice { best: Offer { column: @columns[at], net: best.int() }, second: least_of(nets).int() }
}

inline fn Shortlist.nets(self, prices: Prices<N>) -> [N; capacity] {
  var nets: [N; capacity] = [0; capacity]
  lanes = prices.lanes
  for k in 0..capacity { nets[k] = lanes[@columns[k]] }
  for k in 0..capacity {
    net = @costs[k].minus(nets[k])
    nets[k] = if @costs[k] == N.barred { N.barred } else { net }
  }

  nets
}
