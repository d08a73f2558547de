// The full cost table, which vector loops build and scan.
//
// A block holds items that are alike, so a row's costs in it are usually close together. They're
// then kept in 16 bits each, as offsets from the least. A block with no allowed pair takes no room.

import parallel
import ./grid { Grid }
import ../model/lane { Lane }
import ../model/blocks { block_size, least_of }

const barred_offset = u16.max_value()

pub type Table<N: Lane> { rows: List<Row<N>> }

// For each block, `floors` has its least cost, and `slots` has its position among the cells.
type Row<N: Lane> { floors: List<N>, slots: List<u32>, cells: Cells<N> }

type Cells<N: Lane> = offsets(List<[u16; block_size]>) | whole(List<[N; block_size]>)

pub fn Table.new(grid: Grid<N>) -> Table<N> {
  Table { rows: parallel.filled_by(grid.height, row => Row<N>.new(grid, row)) }
}

simd fn Row.new(grid: Grid<N>, row: Size) -> Row<N> {
  var floors = grid.floors(row), slots = List<u32>.filled(floors.size, 0), count: u32 = 0
  for block, floor in floors {
    slots[block] = count
    count += u32(floor != N.barred)
  }

  var offsets = List.filled(count, [u16(0); block_size]), widest: N = 0
  for block, edit floor in floors {
    if floor == N.barred { continue }
    costs = grid.costs(row, block)
    least = least_of(costs)
    edit packed = offsets[slots[block]]
    for k in 0..block_size {
      offset = if costs[k] == N.barred { 0 } else { costs[k].minus(least) }
      widest = max(widest, offset)
      packed[k] = if costs[k] == N.barred { barred_offset } else { offset.low_bits() }
    }

    floor = least
  }

  if widest.int() < barred_offset { return Row { floors, slots, cells: :offsets(offsets) } }

  var whole = List.filled(count, [N.barred; block_size])
  for block, floor in floors {
    if floor != N.barred { whole[slots[block]] = grid.costs(row, block) }
  }

  Row { floors, slots, cells: :whole(whole) }
}

// The row's least cost in each block, which is N.barred if it has no allowed pair there.
pub fn Table.floors(self, row: Size) -> [N] { @rows[row].floors }

pub inline fn Table.prefetch(self, row: Size, block: Size) {
  match @rows[row].cells {
    :offsets(blocks) => blocks.prefetch(@rows[row].slots[block])
    :whole(blocks) => blocks.prefetch(@rows[row].slots[block])
  }
}

// The row's costs in a block whose floor isn't N.barred.
pub inline fn Table.costs(self, row: Size, block: Size) -> [N; block_size] {
  stored = @rows[row]
  match stored.cells {
    :whole(blocks) => blocks[stored.slots[block]]
    :offsets(blocks) => {
      offsets = blocks[stored.slots[block]]
      floor = stored.floors[block]
      var costs = [floor; block_size]
      for k in 0..block_size {
        cost = floor.plus(N.from_offset(offsets[k]))
        costs[k] = if offsets[k] == barred_offset { N.barred } else { cost }
      }

      costs
    }
  }
}
