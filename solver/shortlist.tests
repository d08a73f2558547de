import random
import ../model/formulas { Term }
import ../model/items { Item, Pair }
import ../model/problem { Problem }
import ../test/helpers/samples { Scale, random_problem }
import ./grid { Grid }
import ./lineup { Lineup }
import ./matrix { CostMatrix }

type Count = Int where 0 <= it <= 400

test "a scan lists the least nets, and bounds the rest" (seed: u64, scale: Scale, count: Count) {
  problem = random_problem(seed, scale, 2, count)
  grid = Grid<Int>.new(problem, Lineup(problem, :left), Lineup(problem, :right))
  source: Costs<Int> = if each(true, false) {
    :stored(CostMatrix<Int>.new(grid))
  } else {
    :computed(grid)
  }

  var rng = random.new(seed)
  prices = Prices<Int>.new(List.filled_by(count, _ => rng.below(scale.spread)))
  limit = each(0, scale.max_penalty, Int.max_value())

  var plain = List<Offer>()
  for right in 0..count {
    net = problem.cost(Pair { left: 1, right }) - prices.at(right)
    if problem.allows(Pair { left: 1, right }) and net < limit {
      plain.push(Offer { column: right, net })
    }
  }

  expect source.offers_below(1, prices, limit) == plain

  list = Shortlist<Int>.scan(source, 1, prices, limit)
  expect Shortlist<Int>.scan_roughly(source, 1, prices, limit, tolerance: 0) == list
  listed = List.filled_by(list.size, at => list.offer(at, prices))
  bound = list.bound else panic("a scan gives a bound")
  expect listed.all(offer => plain.has(offer) and offer.net <= bound)
  expect plain.all(offer => listed.count(other => other == offer) == 1 or offer.net >= bound)
  expect bound <= limit and list.size >= min(plain.size, usual_size - size_margin)

  // A poor choice would only slow the auction down, so no test of its answers would notice one.
  nets = plain.map(offer => offer.net).sorted() + [Int.max_value(), Int.max_value()]
  choice = list.choose(prices)
  expect choice.best.net == nets[0] and choice.second == nets[1]
  expect plain.is_empty() or plain.has(choice.best)
}

// Listing the same columns would only slow the auction down, so no test of its answers would
// notice.
test "rows that are alike list different columns, of those that are near the best" {
  left = List.filled(4, Item { attributes: [0], penalty: 0 })
  right = List.filled_by(400, at => Item { attributes: [5 + at * 7 % 400], penalty: 0 })
  problem = Problem(left, right, [Term { measure: :distance, left: 0, right: 0 }])
  grid = Grid<Int>.new(problem, Lineup(problem, :left), Lineup(problem, :right))
  prices = Prices<Int>.new(List.filled(400, 0))
  limit = each(150, Int.max_value())

  var listed = Set<Size>()
  for row in 0..4 {
    list = Shortlist<Int>.scan_roughly(:computed(grid), row, prices, limit, tolerance: 200)
    expect list.size == capacity and list.bound == 5
    for at in 0..list.size {
      expect list.offer(at, prices).net < min(limit, 205)
      listed.add(list.offer(at, prices).column)
    }
  }

  expect listed.size > 2 * capacity
}
