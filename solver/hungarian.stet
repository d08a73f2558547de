// The Hungarian method. It takes in one row at a time, along the cheapest chain of swaps, and
// adjusts the prices so that the rows it has taken in are paired in the best way.
//
// It finds each chain by Dijkstra's search. A step from a row to a column is as long as their cost
// is above their two prices, and from a column the search moves on to its partner for nothing. A
// row offers its shortlist first, and is scanned in full if the search gets as far as its bound.

import ../model/lane { Lane }
import ./costs { Costs, Offer }
import ./party { Party }
import ./prices { Prices }
import ./shortlist { Shortlist }

// Finds the best pairing, from any prices that are at most their penalties, and any pairs whose
// prices add up to their costs.
pub fn finish<N: Lane>(edit rows: Party<N>, edit columns: Party<N>) {
  renew_lists(edit rows, edit columns)
  add_rows(keep_best_pairs(edit rows, edit columns), edit rows, edit columns)

  // The estimate may have lowered the price of a column that's now a leftover.
  underpriced = columns.underpriced()
  if underpriced.is_empty() { return }
  rows.prices.tighten()
  columns.forget_bounds()
  columns.rescan_all(underpriced, rows.prices)
  add_rows(underpriced, edit columns, edit rows)
}

// Scans each row whose list might not have its least net.
fn renew_lists<N: Lane>(edit rows: Party<N>, edit columns: Party<N>) {
  columns.prices.tighten()
  unsure = List<Size>.filled_by(rows.size(), row => row).filter(row => {
    bound = rows.bound(row) else return true
    bound < least_net(row, rows, columns)
  })

  rows.rescan_all(unsure, columns.prices)
}

// The least net on the row's list, or its penalty if that's less.
fn least_net<N: Lane>(row: Size, rows: Party<N>, columns: Party<N>) -> Int {
  min(rows.lists[row].choose(columns.prices).best.net, rows.penalty(row))
}

// Breaks up each pair that saves nothing, or whose row would do better elsewhere, and returns the
// rows that are in none. Each row's list has to include its least net.
fn keep_best_pairs<N: Lane>(edit rows: Party<N>, edit columns: Party<N>) -> List<Size> {
  var unpaired = List<Size>()
  for row in 0..rows.size() {
    if rows.partners[row] is some(column) {
      // A paired row's price is its net with its partner.
      price = rows.prices.at(row)
      saves = price < rows.penalty(row) or columns.prices.at(column) < columns.penalty(column)
      if price <= least_net(row, rows, columns) and saves { continue }
      rows.partners[row] = none
      columns.partners[column] = none
    }

    unpaired.push(row)
  }

  unpaired
}

// Takes in rows from the queue, until that has visited as many rows as there are. It counts each
// pair as its row's best, so it only gives an estimate, but it leaves no row further from its best.
pub fn add_roughly<N: Lane>(edit queue: Deque<Size>, edit rows: Party<N>, edit columns: Party<N>) {
  renew_lists(edit rows, edit columns)
  var search = Search<N>.new(rows.size(), columns.size()), visits = 0
  for row, partner in rows.partners {
    if partner is not none {
      search.gaps[row] = rows.prices.at(row) - least_net(row, rows, columns)
    }
  }

  while visits < rows.size() and queue.pop_front() is some(root) {
    search.run(root, edit rows, columns)
    visits += search.settled.size
    search.apply(root, edit rows, edit columns)
  }
}

// Takes in these rows, which have no partners.
fn add_rows<N: Lane>(roots: [Size], edit rows: Party<N>, edit columns: Party<N>) {
  var search = Search<N>.new(rows.size(), columns.size())
  for root in roots {
    search.run(root, edit rows, columns)
    search.apply(root, edit rows, edit columns)
  }
}

// A chain of swaps ends either at a column that had no partner, or with a row that becomes a
// leftover, which may be its root.
type End = free_column(Size) | leftover(Size)

// Something for the search to do once it has gone this far: to settle a column, or to scan a row.
data Event { distance: Int, place: u32, is_scan: Bool }

// A scan wins a tie, since it finds a free column among many equal ones sooner than the lists do.
fn is_sooner(a: Event, b: Event) -> Bool {
  a.distance < b.distance or (a.distance == b.distance and a.is_scan and not b.is_scan)
}

const unreached = Int.max_value()

type Search<N: Lane> {
  // How far each paired row's price is above its least net. Only a rough search has any.
  gaps: List<Int>,
  // For each column, the shortest path so far, and the row that it came from.
  distances: List<Int>,
  via: List<u32>,
  reached: List<Size> = [],
  settled: List<Size> = [],
  events: Heap<Event> = Heap(),
  // The nearest end so far.
  end: End = :leftover(0),
  end_distance: Int = unreached,
  // It's none until a row has more offers that matter than a list holds.
  best_offers: BestOffers<N>? = none,
}

fn Search.new(row_count: Size, column_count: Size) -> Search<N> {
  Search {
    gaps: List.filled(row_count, 0),
    distances: List.filled(column_count, unreached),
    via: List<u32>.filled(column_count, 0),
  }
}

fn Search.run(edit self, root: Size, edit rows: Party<N>, columns: Party<N>) {
  @end_distance = unreached
  @visit(root, rows, columns)
  while @events.pop(is_sooner) is some(event) and event.distance < @end_distance {
    // Each event settles a column, or is a row's last scan, or raises a row's bound, or is stale.
    decreases (columns.size() - @settled.size, @scans_due(), headroom(rows.lists), @events.size)

    if event.is_scan {
      @scan(event.place, edit rows, columns)
    } else if event.distance == @distances[event.place] {
      if @settled.size >= columns.size() { panic("a column is only settled once") }
      @settled.push(event.place)
      row = columns.partners[event.place] else panic("a free column is an end, and not an event")
      @visit(row, rows, columns)
    }
  }
}

spec fn Search.scans_due(self) -> Int { @events.items().count(event => event.is_scan) }

// How much further the rows' bounds could rise.
spec fn headroom<N: Lane>(lists: [Shortlist<N>]) -> Int {
  claim result >= 0

  lists.sum(list => Int.max_value() - (list.bound else Int.min_value()))
}

// What the search adds to a row's net to get a column's distance. The root counts its own price as
// 0, so the distance to the end is the price that it should have.
fn Search.start_of(self, row: Size, rows: Party<N>) -> Int {
  column = rows.partners[row] else return 0
  @distances[column] - (rows.prices.at(row) - @gaps[row])
}

fn Search.visit(edit self, row: Size, rows: Party<N>, columns: Party<N>) {
  claim @settled == old @settled and @scans_due() <= (old self).scans_due() + 1

  start = @start_of(row, rows)

  // The leftover wins a tie with this row's offers, so no pair is made that saves nothing. Its
  // distance leaves out the gap, so no price rises above its penalty.
  left_over = start - @gaps[row] + rows.penalty(row)
  if left_over < @end_distance { (@end, @end_distance) = (:leftover(row), left_over) }

  list = rows.lists[row]
  for at in 0..list.size { @follow(row, start, list.offer(at, columns.prices), columns) }
  due = if list.bound is some(bound) { start + bound } else { Int.min_value() }
  if due < @end_distance {
    @events.push(Event { distance: due, place: u32(row), is_scan: true }, is_sooner)
  }
}

// Renews the row's list. If that doesn't raise its bound, this follows every offer that could
// matter. Other rows are then likely to be as crowded, so the rest of the search goes straight to
// that.
fn Search.scan(edit self, row: Size, edit rows: Party<N>, columns: Party<N>) {
  claim @settled == old @settled
  claim @scans_due()
    <= (old self).scans_due() + Int(headroom(rows.lists) < headroom(old rows.lists))

  if @best_offers is none {
    stale = rows.lists[row].bound else Int.min_value()
    rows.rescan(row, columns.prices)
    if rows.lists[row].bound is some(bound) and bound > stale { return @visit(row, rows, columns) }
  }

  var best = @best_offers.take() else BestOffers<N>.new(columns.prices, @end_distance)
  if best.horizon != @end_distance { best = BestOffers<N>.new(columns.prices, @end_distance) }
  start = @start_of(row, rows)
  for offer in best.improve(rows.costs, row, start, columns.prices) {
    @follow(row, start, offer, columns)
  }

  @best_offers = best
}

// Each column's price, less how far short of the horizon a full scan has reached it. Among many
// ties, every row offers nearly every column. A scan at these prices only finds the better offers.
type BestOffers<N: Lane> { horizon: Int, prices: Prices<N> }

fn BestOffers.new(take prices: Prices<N>, horizon: Int) -> BestOffers<N> {
  BestOffers { horizon, prices }
}

// Returns the row's offers that beat the earlier ones, with their nets at the real prices.
fn BestOffers.improve(
  edit self,
  costs: Costs<N>,
  row: Size,
  start: Int,
  real: Prices<N>,
) -> List<Offer> {
  limit = @horizon - start
  var offers = costs.offers_below(row, @prices, N.from_int(limit))
  for edit offer in offers {
    cost = offer.net + @prices.at(offer.column)
    offer.net = cost - real.at(offer.column)

    // A net has to fit in a lane, and a price that's too high only lets more offers through.
    @prices.set(offer.column, max(cost - limit, -N.barred.int() / 2))
  }

  offers
}

inline fn Search.follow(edit self, row: Size, start: Int, offer: Offer, columns: Party<N>) {
  claim @settled == old @settled and @scans_due() == (old self).scans_due()

  distance = start + offer.net
  if distance >= @end_distance or distance >= @distances[offer.column] { return }
  if @distances[offer.column] == unreached { @reached.push(offer.column) }
  @distances[offer.column] = distance
  @via[offer.column] = u32(row)
  if columns.partners[offer.column] is none {
    (@end, @end_distance) = (:free_column(offer.column), distance)
  } else {
    @events.push(Event { distance, place: u32(offer.column), is_scan: false }, is_sooner)
  }
}

// Moves the prices so that each step of the chain has no length, makes its swaps, and gets ready
// for the next search.
fn Search.apply(edit self, root: Size, edit rows: Party<N>, edit columns: Party<N>) {
  rows.prices.set(root, @end_distance)
  for column in @settled {
    change = @end_distance - @distances[column]
    columns.prices.set(column, columns.prices.at(column) - change)
    if columns.partners[column] is some(row) { rows.prices.set(row, rows.prices.at(row) + change) }
  }

  var vacant = match @end {
    :free_column(column) => some(u32(column))
    :leftover(row) => rows.partners[row].take()
  }

  for _ in 0..=@settled.size {
    column = vacant else break
    row = @via[column]
    columns.partners[column] = row
    vacant = replace(edit rows.partners[row], column)

    // Its new partner is its best.
    rows.prices.set(row, rows.prices.at(row) - replace(edit @gaps[row], 0))
  }

  if vacant is not none {
    panic("a chain only goes through settled columns, once each")
  }

  for column in @reached { @distances[column] = unreached }
  @reached.clear()
  @settled.clear()
  @events.clear()
  @best_offers = none
}
