// Every pair's cost, which vector loops work out and scan. In this code, a *table* is always one of
// the caller's.
//
// A block holds items that are alike, so a row's costs in it are usually close together. They're
// then kept in 16 bits each, as offsets from the least. A block with no allowed pair takes no room.

import parallel
import ../model/blocks { block_size, greatest_of, least_of }
import ../model/lane { Lane }
import ./grid { Grid }

const barred_offset = u16.max_value()

// `least` and `slots` have an entry for each block of each row: its least cost, and where it is
// among the cells.
pub type CostMatrix<N: Lane> {
  block_count: Size,
  least: List<N>,
  slots: List<u32>,
  cells: Cells<N>,
}

type Cells<N: Lane> = offsets(List<[u16; block_size]>) | whole(List<[N; block_size]>)

type TooFarApart {}

pub fn CostMatrix.new(grid: Grid<N>) -> CostMatrix<N> {
  // The grid's floors show most of the blocks that have no allowed pair.
  rough = parallel.filled_by(grid.height, row => grid.floors(row))
  var slots = List<u32>(), bounds: List<Int> = [0], count = 0
  slots.reserve(grid.height * grid.block_count())
  for floors in rough {
    for floor in floors {
      slots.push(u32(count))
      count += Int(floor != N.barred)
    }

    bounds.push(count)
  }

  (floors, cells) = offset_cells(grid, rough, bounds) catch TooFarApart {
    whole_cells(grid, rough, bounds)
  }

  CostMatrix { block_count: grid.block_count(), least: floors, slots, cells }
}

// Each row's cells go between two of the bounds.
fn offset_cells<N: Lane>(grid: Grid<N>, rough: [List<N>], bounds: [Int]) -> (List<N>, Cells<N>)
    fails TooFarApart {
  var cells = List.filled(bounds[grid.height], [u16(0); block_size])
  floors = parallel.map_parts(
    edit cells,
    bounds,
    (row, edit part) => write_offsets(grid, row, rough[row], edit part),
  )
  (floors.flatten(), :offsets(cells))
}

fn whole_cells<N: Lane>(grid: Grid<N>, rough: [List<N>], bounds: [Int]) -> (List<N>, Cells<N>) {
  var cells = List<[N; block_size]>.filled(bounds[grid.height], [0; block_size])
  floors = parallel.map_parts(
    edit cells,
    bounds,
    (row, edit part) => write_whole(grid, row, rough[row], edit part),
  )
  (floors.flatten(), :whole(cells))
}

simd fn write_offsets<N: Lane>(
  grid: Grid<N>,
  row: Size,
  rough: [N],
  edit cells: [[u16; block_size]],
) -> List<N> fails TooFarApart {
  var widest: [N; block_size] = [0; block_size]
  floors = each_block(grid, row, rough, (slot, floor, costs) => {
    var offsets = [barred_offset; block_size]
    for k in 0..block_size {
      offset = costs[k].minus(floor)
      widest[k] = max(widest[k], if costs[k] == N.barred { 0 } else { offset })
      offsets[k] = if costs[k] == N.barred { barred_offset } else { offset.low_bits() }
    }

    cells[slot] = offsets
  })

  if greatest_of(widest).int() >= barred_offset { fail TooFarApart {} }
  floors
}

simd fn write_whole<N: Lane>(
  grid: Grid<N>,
  row: Size,
  rough: [N],
  edit cells: [[N; block_size]],
) -> List<N> {
  each_block(grid, row, rough, (slot, _, costs) => { cells[slot] = costs })
}

// Passes `store` the slot, the floor and the costs of each block that may have an allowed pair, and
// returns the exact floors.
inline fn each_block<N: Lane>(
  grid: Grid<N>,
  row: Size,
  rough: [N],
  store: fn(Size, N, [N; block_size]),
) -> List<N> {
  var floors = copy rough, slot: Size = 0
  for block, edit floor in floors {
    if floor == N.barred { continue }
    costs = grid.costs(row, block)
    floor = least_of(costs)
    store(slot, floor, costs)
    slot += 1
  }

  floors
}

// The row's least cost in each block, which is N.barred if it has no allowed pair there.
pub inline fn CostMatrix.floors(self, row: Size) -> [N] { @least.chunk(row, @block_count) }

pub inline fn CostMatrix.prefetch(self, row: Size, block: Size) {
  slot = @slots[row * @block_count + block]
  match @cells {
    :offsets(blocks) => blocks.prefetch(slot)
    :whole(blocks) => blocks.prefetch(slot)
  }
}

// The row's costs in a block whose floor isn't N.barred.
pub inline fn CostMatrix.costs(self, row: Size, block: Size) -> [N; block_size] {
  at = row * @block_count + block
  match @cells {
    :whole(blocks) => blocks[@slots[at]]
    :offsets(blocks) => {
      offsets = blocks[@slots[at]]
      floor = @least[at]
      var costs = [floor; block_size]
      for k in 0..block_size {
        cost = floor.plus(N.from_offset(offsets[k]))
        costs[k] = if offsets[k] == barred_offset { N.barred } else { cost }
      }

      costs
    }
  }
}
