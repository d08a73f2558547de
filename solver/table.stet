// The full cost table, which vector loops build and scan.
//
// A block holds items that are alike, so a row's costs in it are usually close together. They're
// then kept in 16 bits each, as offsets from the least. A block with no allowed pair takes no room.

import parallel
import ./grid { Grid }
import ../model/lane { Lane }
import ../model/blocks { block_size }

const barred_offset = u16.max_value()

pub type Table<N: Lane> { rows: List<Row<N>> }

type Row<N: Lane> { heads: List<Head<N>>, cells: Cells<N> }

// A block's floor is its least cost.
data Head<N: Lane> { block: u32, floor: N }

type Cells<N: Lane> = offsets(List<[u16; block_size]>) | whole(List<[N; block_size]>)

pub fn Table.new(grid: Grid<N>) -> Table<N> {
  Table { rows: parallel.filled_by(grid.height, row => Row<N>.new(grid, row)) }
}

simd fn Row.new(grid: Grid<N>, row: Size) -> Row<N> {
  var heads = List<Head<N>>(), offsets = List<[u16; block_size]>(), widest: N = 0
  heads.reserve(grid.block_count())
  offsets.reserve(grid.block_count())
  grid.each_block(row, (block, costs) => {
    floor = least_of(costs)
    if floor == N.barred { return }
    var packed = [barred_offset; block_size]
    for k in 0..block_size {
      offset = if costs[k] == N.barred { 0 } else { costs[k].minus(floor) }
      widest = max(widest, offset)
      packed[k] = if costs[k] == N.barred { barred_offset } else { offset.low_bits() }
    }

    heads.push(Head { block: u32(block), floor })
    offsets.push(packed)
  })

  if widest.int() < barred_offset { return Row { heads, cells: :offsets(copy offsets[..]) } }

  var whole = List<[N; block_size]>()
  whole.reserve(heads.size)
  grid.each_block(row, (block, costs) => {
    if heads.get(whole.size) is some(head) and head.block == block { whole.push(costs) }
  })

  Row { heads, cells: :whole(whole) }
}

pub inline fn least_of<N: Lane>(numbers: [N; block_size]) -> N {
  var least = N.barred
  for k in 0..block_size { least = min(least, numbers[k]) }
  least
}

// Passes `visit` the row's costs in each block that could have a net below the limit, in order.
// `tops` has the highest price in each block.
pub inline fn Table.each_block(
  self,
  row: Size,
  tops: [N],
  limit: N,
  visit: fn(Size, [N; block_size]),
) {
  stored = @rows[row]
  for at, head in stored.heads {
    if head.floor.minus(tops[head.block]) >= limit { continue }
    var costs: [N; block_size] = [0; block_size]
    match stored.cells {
      :whole(blocks) => costs = blocks[at]
      :offsets(blocks) => {
        offsets = blocks[at]
        for k in 0..block_size {
          cost = head.floor.plus(N.from_offset(offsets[k]))
          costs[k] = if offsets[k] == barred_offset { N.barred } else { cost }
        }
      }
    }

    visit(head.block, costs)
  }
}
