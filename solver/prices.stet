// One side's prices, by place, laid out for a scan.
//
// A row's *net* with a column is what the pair costs, less the column's price. A row's own price
// can be as high as its least net, so that's the column that it wants most.

import ../model/blocks { block_size }
import ../model/lane { Lane }

pub type Prices<N: Lane> {
  pub readonly size: Size,
  // Zeros fill up the last block, and there's always one of them.
  pub readonly lanes: List<N>,
  // No price in a block is above its top.
  tops: List<N>,
}

pub fn Prices.new(take lanes: List<N>) -> Prices<N> {
  size = lanes.size
  lanes.grow_to((size + 1).round_up(block_size), 0)
  var prices = Prices { size, lanes, tops: List<N>.filled(size.ceil_div(block_size), 0) }
  prices.tighten()
  prices
}

pub inline fn Prices.at(self, place: Size) -> Int { @lanes[place].int() }

pub inline fn Prices.set(edit self, place: Size, price: Int) {
  @lanes[place] = N.from_int(price)
  @tops[place / block_size] = max(@tops[place / block_size], N.from_int(price))
}

// Brings each top down to its block's highest price, so that scans pass over more blocks.
pub simd fn Prices.tighten(edit self) {
  for block, edit top in @tops {
    prices = @lanes[..@size].chunk_up_to(block, block_size)
    var highest = prices[0]
    for price in prices { highest = max(highest, price) }
    top = highest
  }
}

// The nets that a block's costs come to. A pair that's barred stays so.
pub inline fn Prices.nets(self, block: Size, costs: [N; block_size]) -> [N; block_size] {
  prices = @lanes.chunk(block, block_size)
  var nets = costs
  for k in 0..block_size {
    net = costs[k].minus(prices[k])
    nets[k] = if costs[k] == N.barred { N.barred } else { net }
  }

  nets
}

// The blocks where costs with these floors could come to a net that's below the limit.
pub inline fn Prices.blocks_below(self, floors: [N], limit: N) -> List<Size> {
  var blocks = List<Size>.filled(floors.size, 0), count = 0
  for block, floor in floors {
    blocks[count] = block
    count += Int((floor != N.barred) & (floor.minus(@tops[block]) < limit))
  }

  blocks.truncate(count)
  blocks
}
