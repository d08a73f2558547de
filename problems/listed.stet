// Large problems whose costs are listed, in a table or in quotes.

import pairing { Item, Pair, Problem, Quote, Table }
import random

pub type Listed =
  | scattered  // A full table whose entries have no pattern.
  | river  // A full table of road times, in a town with one bridge and fewer orders than couriers.
  | wages  // A full table in which every item likes the same partner best, in 64-bit lanes.
  | twins  // A full table in which every item has one clearly best partner.
  | skills  // A full table of road times, with a blank wherever the left item's level is too low.
  | zones  // A small table, whose rows and columns many items share.
  | bids  // Ten quotes for each left item, and quoted pairs only.
  | crowded_bids  // The same, but most are for the same right items, which all have to be paired.
  | dense_bids  // A quote for every pair, at a smaller size.
  | pinned  // The scattered table, with every tenth item pinned.
  | mostly_pinned  // The same, with all of the other items pinned instead.

const full_count = 5000
const bid_count = 20_000

pub fn Listed.problem(self) -> Problem {
  var rng = random.new(1)
  match self {
    :scattered => full_table(full_count, 10_000, scattered_amount)
    :river => {
      places = List.filled_by(2 * full_count, _ => (rng.below(2000), rng.below(2000)))
      full_table(full_count - 100, 1_000_000, (left, right) => {
        road_time(places[left], places[full_count + right])
      })
    }
    :wages => {
      sizes = List.filled_by(2 * full_count, _ => rng.below(1_000_000))
      full_table(full_count, 1 << 50, (left, right) => sizes[left] * sizes[full_count + right])
    }
    :twins => full_table(full_count - 1, 10_000, (left, right) => 1000 * Int(left != right))
    :skills => {
      places = List.filled_by(2 * full_count, _ => (rng.below(2000), rng.below(2000)))
      levels = List.filled_by(2 * full_count, _ => rng.below(10_000))
      full_table(full_count, 20_000_000, (left, right) => {
        time = road_time(places[left], places[full_count + right])
        if levels[left] >= levels[full_count + right] { some(time) } else { none }
      })
    }
    :zones => {
      places = List.filled_by(100, _ => (rng.below(2000), rng.below(2000)))
      rows = places.map(from => places.map(to => some(road_time(from, to))))
      (left, right) = (in_zones(edit rng, places.size), in_zones(edit rng, places.size))
      Problem(left, right, [], tables: [Table(rows, 0, 0)])
    }
    :bids => quoted(bid_count, 10, 3000, (left, k) => (left + 37 * k * k) % bid_count)
    :crowded_bids => quoted(bid_count, 10, 1_000_000_000, (left, k) => {
      10 * (rng.below(bid_count / 10) * rng.below(left + 1) / bid_count) + k
    })
    :dense_bids => quoted(2000, 2000, 10_000, (_, k) => k)
    :pinned => scattered_with_pins(at => at % 10 == 0)
    :mostly_pinned => scattered_with_pins(at => at % 10 != 0)
  }
}

// Each pin is of the two items at one position.
fn scattered_with_pins(is_pinned: fn(Size) -> Bool) -> Problem {
  problem = full_table(full_count, 10_000, scattered_amount)
  pairs = List.filled_by(full_count, at => Pair { left: at, right: at })
  pinned = pairs.filter(pair => is_pinned(pair.left))
  Problem(problem.left, problem.right, [], tables: problem.tables, pinned: pinned)
}

// An entry or a quote that shows no pattern from one pair to the next.
pub fn scattered_amount(i: Int, j: Int) -> Int { (31 * i * j + 7 * i * i + 13 * j * j) % 10_007 }

// The river runs down the middle, and its bridge is at the top.
fn road_time(from: (Int, Int), to: (Int, Int)) -> Int {
  is_across = (from.0 < 1000) != (to.0 < 1000)
  (from.0 - to.0).abs() + if is_across { from.1 + to.1 } else { (from.1 - to.1).abs() }
}

fn in_zones(edit rng: random.Rng, zone_count: Size) -> List<Item> {
  List.filled_by(2 * full_count, _ => Item { attributes: [rng.below(zone_count)], penalty: 10_000 })
}

fn full_table(right_count: Size, penalty: Int, entry: fn(Size, Size) -> Int?) -> Problem {
  rows =
    List.filled_by(full_count, left => { List.filled_by(right_count, right => entry(left, right)) })

  Problem(
    List.filled_by(full_count, at => Item { attributes: [at], penalty }),
    List.filled_by(right_count, at => Item { attributes: [at], penalty }),
    [],
    tables: [Table(rows, 0, 0)],
  )
}

fn quoted(count: Size, quotes_each: Size, penalty: Int, partner: fn(Size, Size) -> Int) -> Problem {
  quotes = List.filled_by(count * quotes_each, at => {
    left = at / quotes_each
    right = partner(left, at % quotes_each)
    Quote { pair: Pair { left, right }, amount: scattered_amount(left, right) }
  })

  items = List.filled(count, Item { attributes: [], penalty })
  Problem(items, items, [], quotes: quotes, quoted_only: true)
}
