// One side of a pairing, as the solver works on it.
//
// The solver looks for the pairs that save most, and gives each item a share of what's saved. An
// item's price is its penalty less its share. The pairing is the best one once:
// 1. no share is negative, and no two items would save more together than their shares add up to;
// 2. the shares of two partners add up to just what they save; and
// 3. an item with no partner has no share.

import ../model/checker { Answer }
import ../model/problem { Problem, Side }
import ./lane { Lane }

pub data Party<N: Lane> { shares: List<N>, partners: List<Size?> }

pub fn Party.new(count: Size) -> Party<N> {
  Party { shares: List<N>.filled(count, 0), partners: List<Size?>.filled(count, none) }
}

// The answer has to be one that the checker accepts.
pub fn Party.of_answer(problem: Problem, answer: Answer, side: Side) -> Party<N> {
  prices = if side is :left { answer.left_prices } else { answer.right_prices }
  var party = Party<N>.new(prices.size)
  for at, item in problem.items(side) { party.shares[at] = N.from_int(item.penalty - prices[at]) }
  for pair in answer.pairs { party.partners[pair.on(side)] = pair.on(side.other()) }
  party
}

pub fn Party.size(self) -> Size { @shares.size }

// Says whether the item breaks the third rule, by having a share and no partner.
pub fn Party.has_unearned_share(self, item: Size) -> Bool {
  @partners[item] is none and @shares[item] > 0
}
