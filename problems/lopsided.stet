// Problems in which one list may be far longer than the other, and many pairs may be forbidden.

import pairing { Item, Measure, Pair, Problem, Term }
import random

// These are larger than any that's drawn.
pub type Extreme = long_right | long_left | half_forbidden

pub fn Extreme.problem(self) -> Problem {
  match self {
    :long_right => Problem(in_line(100, 1_000_000_000), in_line(200_000, 0), distances(1))
    :long_left => {
      left = List.filled_by(1_000_000, at => {
        Item { attributes: [7919 * at % 10_007, 4001 * at % 10_009], penalty: 1_000_000_000 }
      })

      Problem(
        left,
        List.filled(32, Item { attributes: [0, 0], penalty: 1_000_000_000 }),
        distances(2),
      )
    }
    :half_forbidden => {
      (left, right) = (scattered(7919), scattered(4001))
      forbidden = List.filled_by(4000 * 2000, at => {
        Pair { left: at / 2000, right: 2 * (at % 2000) + at / 2000 % 2 }
      })

      Problem(left, right, distances(1), forbidden: forbidden)
    }
  }
}

fn in_line(count: Size, penalty: Int) -> List<Item> {
  List.filled_by(count, at => Item { attributes: [at], penalty })
}

fn scattered(stride: Int) -> List<Item> {
  List.filled_by(4000, at => Item { attributes: [stride * at % 10_007], penalty: 10_000 })
}

fn distances(axis_count: Size) -> List<Term> {
  List.filled_by(axis_count, axis => Term { measure: :distance, left: axis, right: axis })
}

const lengths: List<(Size, Size)> = [
  (2, 100_000),
  (16, 100_000),
  (40, 60_000),
  (100, 30_000),
  (300, 10_000),
  (2000, 2000),
]

// How a list's items lie. Two that are in line match closely, so each item has one best partner.
type Layout = in_line | scattered | alike

// Returns the list of forbidden pairs too, so that a test of memory can keep it.
pub fn drawn(seed: u64) -> (Problem, List<Pair>) {
  var rng = random.new(seed)
  (short, long) = lengths[Int(seed) / 2 % lengths.size]
  (lefts, rights) = if seed % 2 == 0 { (short, long) } else { (long, short) }
  penalties = [(1_000_000_000, 0), (0, 1_000_000_000), (1_000_000_000, 1_000_000_000), (20, 20)]
  (left_penalty, right_penalty) = penalties[rng.below(penalties.size)]
  (left, right) = (items(edit rng, lefts, left_penalty), items(edit rng, rights, right_penalty))
  measure = [Measure.distance, :distance, :squared_distance, :mismatch, :product][rng.below(5)]
  terms = List.filled_by(1 + rng.below(2), axis => Term { measure, left: axis, right: axis })

  sixteenths = [0, 0, 8, 15, 16][rng.below(5)]
  var forbidden = List<Pair>()
  forbidden.reserve(lefts * rights * sixteenths / 15)
  for at in 0..lefts * rights {
    if rng.below(16) < sixteenths {
      forbidden.push(Pair { left: at / rights, right: at % rights })
    }
  }

  (Problem(left, right, terms, forbidden: forbidden), forbidden)
}

fn items(edit rng: random.Rng, count: Size, penalty: Int) -> List<Item> {
  layout = [Layout.in_line, :in_line, :scattered, :alike][rng.below(4)]
  List.filled_by(count, at => Item {
    attributes: match layout {
      :in_line => [at % 10_000, at * 7 % 100]
      :scattered => [rng.below(10_000), rng.below(10_000)]
      :alike => [0, 0]
    },
    penalty,
  })
}
