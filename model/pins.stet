// The pairs that are settled before solving, and the checks that an answer can keep them.

import ./items { Item, Pair, Side }
import ./meaning { are_pins_apart, are_pins_for, is_allowed, item_of }
import ./problem { Problem }
import ./refusal { InvalidProblem }

// Each item's pin, so that a problem needn't search them all to see whether an item is taken.
pub data PinIndex { left: List<Pair?>, right: List<Pair?> }

pub spec fn PinIndex.is_of(self, left: [Item], right: [Item], pinned: Set<Pair>) -> Bool {
  @left.size == left.size
    and @right.size == right.size
    and are_pins_by_item(@left, pinned, :left)
    and are_pins_by_item(@right, pinned, :right)
}

// Refuses a pin that names a missing item, and then two that share one.
pub fn PinIndex.new(left: [Item], right: [Item], pinned: Set<Pair>) -> PinIndex
    fails InvalidProblem {
  claim never panics
  claim never (fails :costs_too_large)
  claim succeeds == are_pins_for(left, right, pinned.keys())
  claim if succeeds { result.is_of(left, right, pinned) }

  for pin in pinned {
    if pin.left >= left.size or pin.right >= right.size { fail :no_such_pinned_pair(pin) }
  }

  PinIndex {
    left: pins_by_item(left.size, pinned, :left),
    right: pins_by_item(right.size, pinned, :right),
  }
}

// Any other part of a problem can rule a pin out, so this check has to wait for all of them.
pub fn check_pins_allowed(problem: Problem, pinned: [Pair]) fails InvalidProblem {
  proved require every pin in pinned { problem.pinned.has(pin) }
  claim never panics
  claim never (fails :costs_too_large)
  claim succeeds == every pin in pinned { is_allowed(problem, pin) }

  for pin in pinned {
    if not problem.allows(pin) { fail :pin_ruled_out(pin) }
  }
}

// The list has the pin of each of one side's items, or none if that item has no pin.
spec fn are_pins_by_item(by_item: [Pair?], pinned: Set<Pair>, side: Side) -> Bool {
  (every pin in pinned {
    item_of(pin, side) < by_item.size and by_item[item_of(pin, side)] == pin
  })
    and every item, listed in by_item {
      if listed is some(pin) { pinned.has(pin) and item_of(pin, side) == item }
    }
}

fn pins_by_item(count: Size, pinned: Set<Pair>, side: Side) -> List<Pair?> fails InvalidProblem {
  proved require every pin in pinned { item_of(pin, side) < count }
  claim never panics
  claim if are_pins_apart(pinned.keys(), side) { succeeds } else { fails :pins_share_item(_, _) }
  claim if succeeds {
    result.size == count and are_pins_by_item(result, pinned, side)
  }

  var by_item = List<Pair?>.filled(count, none)
  for pin in pinned {
    invariant by_item.size == count and every item, listed in by_item {
      if listed is some(done) {
        pinned.has(done) and not _rest.has(done) and item_of(done, side) == item
      }
    }

    invariant every done in pinned { _rest.has(done) or by_item[item_of(done, side)] == done }

    if by_item[pin.on(side)] is some(earlier) { fail :pins_share_item(earlier, pin) }
    by_item[pin.on(side)] = pin
  }

  by_item
}
