// Where a scan gets a row's costs from. They're either read from a matrix or worked out again.

import ../model/blocks { block_size }
import ../model/lane { Lane }
import ./below { each_below }
import ./grid { Grid }
import ./matrix { CostMatrix }
import ./prices { Prices }

pub type Costs<N: Lane> = stored(CostMatrix<N>) | computed(Grid<N>)

// The blocks where the row could have a net that's below the limit.
pub inline fn Costs.blocks_below(self, row: Size, prices: Prices<N>, limit: N) -> List<Size> {
  match self {
    :computed(grid) => prices.blocks_below(grid.floors(row), limit)
    :stored(matrix) => {
      blocks = prices.blocks_below(matrix.floors(row), limit)
      for block in blocks { matrix.prefetch(row, block) }
      blocks
    }
  }
}

// Passes `visit` the row's nets in each of these blocks, and the block's position among them.
pub inline fn Costs.each_block(
  self,
  row: Size,
  prices: Prices<N>,
  blocks: [Size],
  visit: fn(Size, [N; block_size]),
) {
  match self {
    :computed(grid) => for at, block in blocks {
      visit(at, prices.nets(block, grid.costs(row, block)))
    }
    :stored(matrix) => for at, block in blocks {
      visit(at, prices.nets(block, matrix.costs(row, block)))
    }
  }
}

pub data Offer { column: Size, net: Int }

// Every column whose net is below the limit, in order.
pub simd fn Costs.offers_below(self, row: Size, prices: Prices<N>, limit: N) -> List<Offer> {
  var offers = List<Offer>()
  blocks = @blocks_below(row, prices, limit)
  @each_block(row, prices, blocks, (at, nets) => {
    start = blocks[at] * block_size
    each_below(nets, limit, 0, k => offers.push(Offer { column: start + k, net: nets[k].int() }))
  })

  offers
}
