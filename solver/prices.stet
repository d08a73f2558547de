// One side's prices, by place, laid out for a scan.
//
// A row's *net* with a column is what the pair costs, less the column's price. A row's own price
// can be as high as its least net, so that's the column that it wants most.

import ../model/lane { Lane }
import ../model/blocks { block_size, blocks_of, greatest_of }

pub type Prices<N: Lane> {
  pub readonly size: Size,
  blocks: List<[N; block_size]>,
  // No price in a block is above its top.
  pub readonly tops: List<N>,
}

pub fn Prices.new(values: [N]) -> Prices<N> {
  blocks = blocks_of(values)
  Prices { size: values.size, tops: blocks.map(block => greatest_of(block)), blocks }
}

pub inline fn Prices.at(self, place: Size) -> Int {
  @blocks[place / block_size][place % block_size].int()
}

pub inline fn Prices.set(edit self, place: Size, price: Int) {
  block = place / block_size
  @blocks[block][place % block_size] = N.from_int(price)
  if price > @tops[block].int() { @tops[block] = N.from_int(price) }
}

// Brings each top down to its block's highest price, so that scans pass over more blocks.
pub simd fn Prices.tighten(edit self) {
  for block, edit top in @tops {
    count = @size - block * block_size
    if count < block_size {
      first = @blocks[block][0]
      @blocks[block][count..].fill(first)
    }

    top = greatest_of(@blocks[block])
  }
}

// The nets that a block's costs come to. A pair that's barred stays so.
pub inline fn Prices.nets(self, block: Size, costs: [N; block_size]) -> [N; block_size] {
  prices = @blocks[block]
  var nets = costs
  for k in 0..block_size {
    net = costs[k].minus(prices[k])
    nets[k] = if costs[k] == N.barred { N.barred } else { net }
  }

  nets
}

// The blocks where costs with these floors could come to a net that's below the limit.
pub inline fn Prices.blocks_below(self, floors: [N], limit: N) -> List<Size> {
  var blocks = List<Size>.filled(floors.size, 0), count = 0
  for block, floor in floors {
    blocks[count] = block
    count += Int((floor != N.barred) & (floor.minus(@tops[block]) < limit))
  }

  blocks.truncate(count)
  blocks
}
