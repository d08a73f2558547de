// One side of a pairing, as the solver works on it. Each item goes by its place in a lineup.
//
// The pairing is the best one once:
// 1. no price is above its item's penalty, and no two items' prices are above their cost;
// 2. the prices of two partners add up to just their cost; and
// 3. an item with no partner has its penalty as its price.

import parallel
import ../model/lane { Lane }
import ./costs { Costs }
import ./prices { Prices }
import ./shortlist { Shortlist }

pub data Party<N: Lane> {
  // This side's items are the rows.
  costs: Costs<N>,
  penalties: List<N>,
  prices: Prices<N>,
  partners: List<u32?>,
  // A side's first scans make these. Each takes hundreds of bytes, and the columns, which may be a
  // far longer list, often never scan.
  lists: List<Shortlist<N>>,
}

pub fn Party.new(take costs: Costs<N>, take penalties: List<N>) -> Party<N> {
  Party {
    costs,
    prices: Prices<N>.new(penalties),
    partners: List<u32?>.filled(penalties.size, none),
    lists: [],
    penalties,
  }
}

pub fn Party.size(self) -> Size { @penalties.size }

pub inline fn Party.penalty(self, item: Size) -> Int { @penalties[item].int() }

pub fn Party.price_sum(self) -> i128 { @prices.lanes.sum(price => i128(price.int())) }

// Says whether the item breaks the third rule.
pub inline fn Party.is_underpriced(self, item: Size) -> Bool {
  @partners[item] is none and @prices.at(item) < @penalty(item)
}

pub fn Party.underpriced(self) -> List<Size> {
  List<Size>.filled_by(@size(), item => item).filter(item => @is_underpriced(item))
}

// The bound of the item's shortlist. If it's none, the item has to scan before it can choose.
pub inline fn Party.bound(self, item: Size) -> Int? { @lists.get(item)?.bound }

// Call this before using the lists, if any of the other side's prices may have risen.
pub fn Party.forget_bounds(edit self) {
  for edit list in @lists { list.bound = none }
}

// Drops the pairs, and puts each price back at its penalty.
pub fn Party.start_over(edit self) {
  @prices = Prices<N>.new(@penalties)
  @partners.fill(none)
  @forget_bounds()
}

// Makes a new shortlist for each of these items, on all cores.
pub fn Party.rescan_all(edit self, items: [Size], others: Prices<N>, tolerance: Int = 0) {
  @lists.grow_to(@size(), Shortlist<N>.new())
  lists = parallel.map(items, item => @scan(item, others, tolerance))
  for at, item in items { @lists[item] = lists[at] }
}

// Renews a shortlist that the item already has.
pub fn Party.rescan(edit self, item: Size, others: Prices<N>) { @lists[item] = @scan(item, others) }

// A net that reaches the item's penalty is no better than being left over.
simd fn Party.scan(self, item: Size, others: Prices<N>, tolerance: Int = 0) -> Shortlist<N> {
  limit = min(@lists[item].next_limit(others) else @penalty(item), @penalty(item))
  Shortlist<N>.scan_roughly(@costs, item, others, N.from_int(limit), tolerance)
}
