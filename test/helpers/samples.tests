// Random problems for the tests.

import random
import ../../model/checker { Answer, check }
import ../../model/formulas { Measure, Relation, Requirement, Term }
import ../../model/items { Item, Pair, max_amount }
import ../../model/lane { is_narrow }
import ../../model/problem { Problem }
import ../../model/quotes { Quote }
import ../../model/tables { Table }
import ./basics { rebuilt }

// The size of a problem's numbers. Small ones make many ties. The last two go right up to what the
// solver's 32-bit and 64-bit lanes can hold.
pub table Scale | spread: Int | max_weight: Int | max_penalty: Int {
  tiny          | 2           | 1               | 4
  small         | 20          | 5               | 300
  must_pair     | 50          | 5               | 1_000_000
  large         | 1000        | 3               | 49_000_000
  narrow_limit  | 3000        | 3               | 374_000_000
  wide_limit    | 50_000_000  | 3               | max_amount
}

const attribute_count = 3

// A problem with any mix of measures, requirements and forbidden pairs.
pub fn random_problem(
  seed: u64,
  scale: Scale,
  left_count: Size,
  right_count: Size,
  most_forbidden: Size? = none,
) -> Problem {
  var rng = random.new(seed)
  left = random_items(edit rng, scale, left_count)
  right = random_items(edit rng, scale, right_count)
  terms = List.filled_by(rng.below(4), _ => Term {
    measure: Measure.all[rng.below(Measure.all.size)],
    left: rng.below(attribute_count),
    right: rng.below(attribute_count),
    weight: around_zero(edit rng, scale.max_weight),
  })

  relations: List<Relation> = [
    :equal,
    :different,
    :at_least,
    :at_most,
    :within(scale.spread / 2),
    :has_bits_of,
    :bits_are_in,
  ]

  requirements = List.filled_by(rng.below(5) / 2, _ => Requirement {
    left: rng.below(attribute_count),
    relation: relations[rng.below(relations.size)],
    right: rng.below(attribute_count),
  })

  forbidden_count = rng.below((most_forbidden else (left_count * right_count / 3)) + 1)
  forbidden = List.filled_by(forbidden_count, _ => {
    Pair { left: rng.below(left_count), right: rng.below(right_count) }
  })

  Problem(left, right, terms, requirements, forbidden)
}

fn random_items(edit rng: random.Rng, scale: Scale, count: Size) -> List<Item> {
  has_one_penalty = rng.below(2) == 0
  List.filled_by(count, _ => Item {
    attributes: List.filled_by(attribute_count, _ => around_zero(edit rng, scale.spread)),
    penalty: scale.max_penalty
      - if has_one_penalty { 0 } else { rng.below(scale.max_penalty * 5 / 4) },
  })
}

fn around_zero(edit rng: random.Rng, limit: Int) -> Int { rng.below(2 * limit + 1) - limit }

// A problem like a city's dispatch, with many items that want the same partners. The fewer places
// that there are, the more pairings tie.
pub fn clustered_problem(seed: u64, scale: Scale, left_count: Size, right_count: Size) -> Problem {
  var rng = random.new(seed)
  hubs = List.filled_by(1 + rng.below(6), _ => around_zero(edit rng, scale.spread))
  reach = scale.spread / 8 + 1
  left = List.filled_by(left_count, _ => near_a_hub(edit rng, hubs, reach * 2, 0))
  right = List.filled_by(right_count, _ => near_a_hub(edit rng, hubs, reach, scale.max_penalty))
  measure = [Measure.distance, :squared_distance, :product][rng.below(3)]
  terms = [0, 1].map(axis => Term { measure, left: axis, right: axis })
  is_skilled = Requirement { left: 2, relation: :at_least, right: 2 }
  forbidden = List.filled_by(left_count, at => Pair { left: at, right: rng.below(right_count) })
  Problem(left, right, terms, if rng.below(2) == 0 { [is_skilled] } else { [] }, forbidden)
}

fn near_a_hub(edit rng: random.Rng, hubs: [Int], reach: Int, penalty: Int) -> Item {
  hub = hubs[rng.below(hubs.size)]
  Item {
    attributes: [hub + around_zero(edit rng, reach), around_zero(edit rng, reach), rng.below(9)],
    penalty,
  }
}

// The largest sum of amounts that gets 32-bit lanes. It's found by asking `is_narrow`, so that the
// tests go on pressing on that limit if it's moved.
pub fn narrow_limit() -> Int {
  var fits = 0, too_large = 1 << 40
  while too_large - fits > 1 {
    middle = (fits + too_large) / 2
    if is_narrow(Problem([Item { attributes: [], penalty: middle }], [], [])) {
      fits = middle
    } else {
      too_large = middle
    }
  }

  fits
}

// A problem whose largest cost and two largest penalties add up to nearly `amounts`. They share
// it in any proportion, and many values are at one end of their range.
pub fn extreme_problem(seed: u64, amounts: Int, left_count: Size, right_count: Size) -> Problem {
  var rng = random.new(seed)
  shares = List.filled_by(3, _ => [1, 30, 1000, 100_000][rng.below(4)])
  limits = shares.map(share => min(Int(i128(amounts) * share / shares.sum()), max_amount))
  spread = [1, 4, 30][rng.below(3)]
  left = extreme_items(edit rng, left_count, spread, limits[0])
  right = extreme_items(edit rng, right_count, spread, limits[1])
  (measure, largest) =
    [(Measure.product, spread * spread), (Measure.distance, 2 * spread)][rng.below(2)]
  term = Term { measure, left: 0, right: 0, weight: [1, -1][rng.below(2)] * (limits[2] / largest) }
  relations: List<Relation> = [:within(8), :at_least, :within(1), :has_bits_of]
  Problem(
    left,
    right,
    [term],
    [Requirement { left: 1, relation: relations[rng.below(4)], right: 1 }],
  )
}

fn extreme_items(edit rng: random.Rng, count: Size, spread: Int, limit: Int) -> List<Item> {
  kinds = 1 + rng.below(4)
  List.filled_by(count, _ => Item {
    attributes: [around_zero(edit rng, spread), rng.below(8)],
    penalty: [limit, limit - rng.below(limit + 1), around_zero(edit rng, limit), -limit][rng.below(
      kinds
    )],
  })
}

// Adds one or two tables of any shape, and the attributes that pick from them.
pub fn with_tables(problem: Problem, seed: u64, scale: Scale) -> Problem {
  var rng = random.new(~seed), left = copy problem.left, right = copy problem.right
  var tables = List<Table>()
  for at in 0..1 + rng.below(2) {
    (height, width) = (1 + rng.below(left.size + 2), 1 + rng.below(right.size + 2))
    for edit item in left { item.attributes.push(rng.below(height)) }
    for edit item in right { item.attributes.extend([-1, rng.below(width)]) }
    blanks_in_ten = [0, 1, 6][rng.below(3)]
    rows = List.filled_by(height, _ => List<Int?>.filled_by(width, _ => {
      if rng.below(10) < blanks_in_ten { none } else { some(random_amount(edit rng, scale)) }
    }))

    weight = around_zero(edit rng, scale.max_weight)
    tables.push(Table(rows, attribute_count + at, attribute_count + 2 * at + 1, weight))
  }

  rebuilt(problem, left: left, right: right, tables: tables)
}

// Quotes up to `most` pairs, in no order. It may ask for quoted pairs only.
pub fn with_quotes(problem: Problem, seed: u64, scale: Scale, most: Size? = none) -> Problem {
  var rng = random.new(seed ^ 1)
  (lefts, rights) = (problem.left.size, problem.right.size)
  pairs = List.filled_by(rng.below((most else (2 * lefts * rights)) + 1), _ => {
    Pair { left: rng.below(lefts), right: rng.below(rights) }
  })

  quotes = Set.of(pairs).map(pair => Quote { pair, amount: random_amount(edit rng, scale) })
  rebuilt(problem, quotes: quotes, quoted_only: rng.below(2) == 0)
}

// A random problem with quotes, and half of the time with tables too.
pub fn quoted_problem(seed: u64, scale: Scale, left_count: Size, right_count: Size) -> Problem {
  problem = random_problem(seed, scale, left_count, right_count)
  with_quotes(if seed % 2 == 0 { problem } else { with_tables(problem, seed, scale) }, seed, scale)
}

// Pins a few of the items, or as many as it can, in no order and whatever they cost.
pub fn with_pins(problem: Problem, seed: u64) -> Problem {
  var rng = random.new(seed ^ 2), pinned = List<Pair>()
  (lefts, rights) = (problem.left.size, problem.right.size)
  for _ in 0..(min(lefts, rights) * [1, 4, 10, 100][rng.below(4)]).ceil_div(10) {
    pair = Pair { left: rng.below(lefts), right: rng.below(rights) }
    is_free = pinned.all(pin => pin.left != pair.left and pin.right != pair.right)
    if is_free and problem.allows(pair) { pinned.push(pair) }
  }

  rebuilt(problem, pinned: pinned)
}

// A random problem with pins, and often with tables or quotes too.
pub fn pinned_problem(seed: u64, scale: Scale, left_count: Size, right_count: Size) -> Problem {
  problem = if seed % 3 == 0 {
    random_problem(seed, scale, left_count, right_count)
  } else {
    quoted_problem(seed, scale, left_count, right_count)
  }

  with_pins(problem, seed)
}

// At the largest scale, this is as much as the terms leave room for.
fn random_amount(edit rng: random.Rng, scale: Scale) -> Int {
  around_zero(edit rng, scale.spread * scale.spread / 2)
}

// The same costs and allowed pairs, from one full table.
pub fn as_table(problem: Problem) -> Problem {
  rows = List.filled_by(problem.left.size, left => List.filled_by(problem.right.size, right => {
    pair = Pair { left, right }
    if problem.allows(pair) { some(problem.cost(pair)) } else { none }
  }))

  Problem(numbered(problem.left), numbered(problem.right), [], tables: [Table(rows, 0, 0)])
}

// The same costs and allowed pairs, from quotes alone.
pub fn as_quotes(problem: Problem) -> Problem {
  var quotes = List<Quote>()
  for right in 0..problem.right.size {
    for left in 0..problem.left.size {
      pair = Pair { left, right }
      if problem.allows(pair) { quotes.push(Quote { pair, amount: problem.cost(pair) }) }
    }
  }

  Problem(problem.left, problem.right, [], quotes: quotes, quoted_only: true)
}

fn numbered(items: [Item]) -> List<Item> {
  List.filled_by(items.size, at => Item { attributes: [at], penalty: items[at].penalty })
}

// Moves as much as the checker allows from one side's paired items to their partners.
pub fn with_prices_shifted(problem: Problem, answer: Answer, sign: Int) -> Answer {
  var furthest = copy answer
  for bit in reverse 0..60 {
    var shifted = copy furthest
    for made in answer.pairs {
      shifted.left_prices[made.left] += sign * (1 << bit)
      shifted.right_prices[made.right] -= sign * (1 << bit)
    }

    check(problem, shifted) catch _ { continue }
    furthest = shifted
  }

  furthest
}
