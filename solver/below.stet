// The vector loops that find which numbers in a block are below a limit.

import masks
import ../model/blocks { block_size }
import ../model/lane { Lane }

pub inline fn count_below<N: Lane>(numbers: [N; block_size], limit: N) -> Int {
  mask_below(numbers, 0, limit).count_ones() + mask_below(numbers, 1, limit).count_ones()
}

// A bit for each number in one half of a block.
inline fn mask_below<N: Lane>(numbers: [N; block_size], half: Int, limit: N) -> u64 {
  var mask: u64 = 0
  for part in 0..4 {
    mask |= u64(masks.bitmask_x16(k => numbers[64 * half + 16 * part + k] < limit)) << (16 * part)
  }

  mask
}

// Passes `visit` each position whose number is below the limit. Each half starts at `first`.
pub inline fn each_below<N: Lane>(numbers: [N; block_size], limit: N, first: Int, visit: fn(Size)) {
  for half in 0..block_size / 64 {
    var mask = mask_below(numbers, half, limit).rotate_right(first)
    while mask != 0 {
      visit(64 * half + (masks.first_set_bit(mask) + first) % 64)
      mask = masks.clear_first_set_bit(mask)
    }
  }
}
