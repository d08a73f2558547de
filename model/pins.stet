// The pairs that are settled before solving. A problem keeps each item's pin, so that it needn't
// search them all to see whether an item is taken.

import ./items { Pair, Side }
import ./meaning { are_pins_apart, item_of }
import ./refusal { InvalidProblem }

// The list has the pin of each of one side's items, or none if that item has no pin.
pub spec fn are_pins_by_item(by_item: [Pair?], pinned: Set<Pair>, side: Side) -> Bool {
  (every pin in pinned {
    item_of(pin, side) < by_item.size and by_item[item_of(pin, side)] == pin
  })
    and every item, listed in by_item {
      if listed is some(pin) { pinned.has(pin) and item_of(pin, side) == item }
    }
}

pub fn pins_by_item(count: Size, pinned: Set<Pair>, side: Side) -> List<Pair?>
    fails InvalidProblem {
  proved require every pin in pinned { item_of(pin, side) < count }
  claim never panics
  claim if are_pins_apart(pinned.keys(), side) { succeeds } else { fails :pins_share_item(_, _) }
  claim if succeeds {
    result.size == count and are_pins_by_item(result, pinned, side)
  }

  var by_item = List<Pair?>.filled(count, none)
  for pin in pinned {
    invariant by_item.size == count and every item, listed in by_item {
      if listed is some(done) {
        pinned.has(done) and not _rest.has(done) and item_of(done, side) == item
      }
    }

    invariant every done in pinned { _rest.has(done) or by_item[item_of(done, side)] == done }

    if by_item[pin.on(side)] is some(earlier) { fail :pins_share_item(earlier, pin) }
    by_item[pin.on(side)] = pin
  }

  by_item
}
