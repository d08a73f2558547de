// One side's prices, by place, laid out for a scan.
//
// A row's *net* with a column is what the pair costs, less the column's price. A row's own price
// can be as high as its least net, so that's the column that it wants most.

import ../model/lane { Lane }
import ../model/blocks { block_size }

pub type Prices<N: Lane> {
  pub readonly size: Size,
  // Zeros fill up the last block.
  pub readonly values: List<N>,
  // No price in a block is above its top.
  pub readonly tops: List<N>,
}

pub fn Prices.new(take values: List<N>) -> Prices<N> {
  size = values.size
  values.grow_to(size.round_up(block_size), 0)
  var prices = Prices { size, tops: List<N>.filled(values.size / block_size, 0), values }
  prices.tighten()
  prices
}

pub inline fn Prices.at(self, place: Size) -> Int { @values[place].int() }

pub inline fn Prices.set(edit self, place: Size, price: Int) {
  @values[place] = N.from_int(price)
  @tops[place / block_size] = max(@tops[place / block_size], @values[place])
}

// Brings each top down to its block's highest price, so that scans pass over more blocks.
pub simd fn Prices.tighten(edit self) {
  for block, edit top in @tops {
    prices = @values[..@size].chunk_up_to(block, block_size)
    var highest = prices[0]
    for price in prices { highest = max(highest, price) }
    top = highest
  }
}

// The nets that a block's costs come to. A pair that's barred stays so.
pub inline fn Prices.nets(self, block: Size, costs: [N; block_size]) -> [N; block_size] {
  prices = @values.chunk(block, block_size)
  var nets = costs
  for k in 0..block_size {
    nets[k] = if costs[k] == N.barred { N.barred } else { costs[k].minus(prices[k]) }
  }

  nets
}
