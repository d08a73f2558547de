// An answer, and the checker that confirms that it's the cheapest. It only shares the vector
// loops in blocks.stet with the solver, and those are proved.
//
// Say that no item's price is above its penalty, and that no two items that may be paired have
// prices that add up to more than their cost. Then any pairing costs at least the sum of all the
// prices, since it pays for each item once. So one that costs exactly that sum is the cheapest.
// A pairing has to keep the pins, so a pinned item's penalty is never paid, and limits no price.

import ./duality { are_within_costs, are_within_penalties, prices_are_a_floor }
import ./items { Item, Pair, Side }
import ./meaning {
  cost_of, is_allowed, is_paired, is_pairing, keeps_pins, leftovers_of, penalty_of, total_of,
  uses_items_once,
}
import ./problem { Problem }
import ./sieve { find_cheaper_pair }

pub data Answer {
  pairs: List<Pair>,
  // The positions of the items that are in no pair, in rising order.
  left_leftovers: List<Size>,
  right_leftovers: List<Size>,
  // The pairs' costs plus the leftovers' penalties. Many large ones may not fit in an Int.
  total: i128,
  // A price for each item, which together show that no pairing has a lower total.
  left_prices: List<Int>,
  right_prices: List<Int>,
}

// Why an answer was rejected.
pub type Flaw =
  | no_such_item(side: Side, item: Size)
  | used_twice(side: Side, item: Size)
  | wrong_leftovers(Side)
  | forbidden_pair(Pair)
  | wrong_total
  | wrong_price_count(Side)
  | price_above_penalty(side: Side, item: Size)
  | prices_miss_total
  | prices_above_cost(Pair)
  | dropped_pin(Pair)

Flaw is Shown {
  fn text(self) -> Text {
    match self {
      :no_such_item(side, item) => "there's no {side} item {item}"
      :used_twice(side, item) => "{side} item {item} is in two pairs"
      :wrong_leftovers(side) => "the {side} leftovers aren't the unpaired items, in order"
      :forbidden_pair(pair) => "the pair ({pair.left}, {pair.right}) isn't allowed"
      :wrong_total => "the total isn't what the pairs and the leftovers cost"
      :wrong_price_count(side) => "there isn't one price for each {side} item"
      :price_above_penalty(side, item) => "the price of {side} item {item} is above its penalty"
      :prices_miss_total => "the prices don't add up to the total"
      :prices_above_cost(pair) => "the pair ({pair.left}, {pair.right}) costs less than its prices"
      :dropped_pin(pin) => "the pin ({pin.left}, {pin.right}) isn't among the pairs"
    }
  }
}

// The answer's pairs are a pairing, and its leftovers and its total are that pairing's.
pub spec fn is_truthful(problem: Problem, answer: Answer) -> Bool {
  is_pairing(problem, answer.pairs)
    and answer.left_leftovers == leftovers_of(problem.left.size, answer.pairs, :left)
    and answer.right_leftovers == leftovers_of(problem.right.size, answer.pairs, :right)
    and answer.total == total_of(problem, answer.pairs)
}

// The prices add up to the total. Only a pinned item's may be above its penalty, and no allowed
// pair costs less than its two prices.
pub spec fn has_fair_prices(problem: Problem, answer: Answer) -> Bool {
  are_within_penalties(problem, :left, answer.left_prices)
    and are_within_penalties(problem, :right, answer.right_prices)
    and answer.left_prices.sum() + answer.right_prices.sum() == answer.total
    and are_within_costs(problem, answer.left_prices, answer.right_prices)
}

pub spec fn nothing_is_cheaper(problem: Problem, total: Int) -> Bool {
  every pairs: List<Pair> {
    if is_pairing(problem, pairs) { total <= total_of(problem, pairs) }
  }
}

// Succeeds if the answer is a pairing with the total that it states, and its prices show that
// nothing is cheaper. It looks at every possible pair once, and stores no costs.
pub fn check(problem: Problem, answer: Answer) fails Flaw {
  claim never panics
  claim terminates
  claim succeeds == (is_truthful(problem, answer) and has_fair_prices(problem, answer))
  claim if succeeds { nothing_is_cheaper(problem, answer.total) }

  check_pairing(problem, answer)
  check_prices(problem, answer)
}

fn check_pairing(problem: Problem, answer: Answer) fails Flaw {
  claim succeeds == is_truthful(problem, answer)

  check_use(problem.left.size, answer.pairs, answer.left_leftovers, :left)
  check_use(problem.right.size, answer.pairs, answer.right_leftovers, :right)
  check_pins(problem, answer.pairs)

  var total: i128 = 0
  for at, pair in answer.pairs {
    invariant every earlier in answer.pairs[..at] { is_allowed(problem, earlier) }
    invariant total == answer.pairs[..at].sum(earlier => cost_of(problem, earlier))

    if not problem.allows(pair) { fail :forbidden_pair(pair) }
    total += problem.cost(pair)
  }

  total += penalty_sum(problem.left, answer.left_leftovers)
  total += penalty_sum(problem.right, answer.right_leftovers)
  if total != answer.total { fail :wrong_total }
}

fn check_pins(problem: Problem, pairs: [Pair]) fails Flaw {
  claim succeeds == keeps_pins(problem, pairs)

  if problem.pinned.is_empty() { return }
  made = Set.of(pairs)
  for pin in problem.pinned {
    if not made.has(pin) { fail :dropped_pin(pin) }
  }
}

fn penalty_sum(items: [Item], leftovers: [Size]) -> i128 {
  claim result == leftovers.sum(at => penalty_of(items, at))

  var sum: i128 = 0
  for at in leftovers { sum += items[at].penalty }
  sum
}

// Checks that each of one side's items is either in exactly one pair or a leftover.
fn check_use(count: Size, pairs: [Pair], leftovers: [Size], side: Side) fails Flaw {
  claim succeeds
    == (uses_items_once(count, pairs, side) and leftovers == leftovers_of(count, pairs, side))

  var is_used = List.filled(count, false)
  for at, pair in pairs {
    invariant is_used.size == count and uses_items_once(count, pairs[..at], side)
    invariant every item in 0..count { is_used[item] == is_paired(item, pairs[..at], side) }

    item = pair.on(side)
    if item >= count { fail :no_such_item(side, item) }
    if is_used[item] { fail :used_twice(side, item) }
    is_used[item] = true
  }

  var unused = List<Size>()
  for item in 0..count {
    invariant unused == leftovers_of(item, pairs, side)

    if not is_used[item] { unused.push(item) }
  }

  if leftovers != unused { fail :wrong_leftovers(side) }
}

fn check_prices(problem: Problem, answer: Answer) fails Flaw {
  claim succeeds == has_fair_prices(problem, answer)
  claim if succeeds { nothing_is_cheaper(problem, answer.total) }

  check_price_sums(problem, answer)
  if find_cheaper_pair(problem, answer.left_prices, answer.right_prices) is some(pair) {
    fail :prices_above_cost(pair)
  }

  // With no such pair, the prices are a floor under every pairing's total.
  prove are_within_costs(problem, answer.left_prices, answer.right_prices)
  prove every pairs: List<Pair> {
    if is_pairing(problem, pairs) { answer.total <= total_of(problem, pairs) }
  } by {
    prices_are_a_floor(problem, answer.left_prices, answer.right_prices, pairs)
  }
}

fn check_price_sums(problem: Problem, answer: Answer) fails Flaw {
  claim succeeds
    == (are_within_penalties(problem, :left, answer.left_prices)
      and are_within_penalties(problem, :right, answer.right_prices)
      and answer.left_prices.sum() + answer.right_prices.sum() == answer.total)

  left_sum = checked_price_sum(problem, answer.left_prices, :left)
  right_sum = checked_price_sum(problem, answer.right_prices, :right)
  if left_sum + right_sum != answer.total { fail :prices_miss_total }
}

// Adds up one side's prices, and checks that each item has one that its penalty allows.
fn checked_price_sum(problem: Problem, prices: [Int], side: Side) -> i128 fails Flaw {
  claim succeeds == are_within_penalties(problem, side, prices)
  claim if succeeds { result == prices.sum() }

  items = problem.items(side)
  if prices.size != items.size { fail :wrong_price_count(side) }

  var sum: i128 = 0
  for at, price in prices {
    if price > items[at].penalty and problem.pin_of(side, at) is none {
      fail :price_above_penalty(side, at)
    }

    sum += price
  }

  sum
}
