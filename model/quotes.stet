// Amounts for single pairs, such as bids. A problem keeps them in order, so that one left item's
// quotes with a run of right items are side by side.

import ./items { Item, Pair }
import ./meaning { are_quotes_for, largest_quote_of, quote_of }
import ./refusal { InvalidProblem }

// An amount that's added to one pair's cost.
pub data Quote { pair: Pair, amount: Int }

inline fn is_before(a: Pair, b: Pair) -> Bool {
  a.left < b.left or (a.left == b.left and a.right < b.right)
}

// They go by left item and then by right item, and no pair comes twice.
pub spec fn are_in_order(quotes: [Quote]) -> Bool {
  every j in 0..quotes.size {
    every i in 0..j { is_before(quotes[i].pair, quotes[j].pair) }
  }
}

pub fn put_in_order(left: [Item], right: [Item], edit quotes: [Quote]) fails InvalidProblem {
  claim never panics
  claim never (fails :costs_too_large)
  claim succeeds == are_quotes_for(left, right, old quotes)
  claim if succeeds { are_in_order(quotes) and is_permutation(quotes, old quotes) }
  claim largest_quote_of(quotes) == largest_quote_of(old quotes)

  for at, quote in quotes {
    invariant every done in quotes[..at] {
      done.pair.left < left.size and done.pair.right < right.size
    }

    if quote.pair.left >= left.size or quote.pair.right >= right.size {
      fail :no_such_quoted_pair(quote.pair)
    }
  }

  quotes.sort_with((a, b) => is_before(a.pair, b.pair))
  for at in 1..quotes.size {
    invariant are_in_order(quotes[..min(at, quotes.size)])

    if quotes[at - 1].pair == quotes[at].pair { fail :quoted_twice(quotes[at].pair) }
  }
}

pub fn largest_quote(quotes: [Quote]) -> i128 {
  claim never panics
  claim result == largest_quote_of(quotes)

  quotes.map(quote => i128(quote.amount).abs()).max() else 0
}

// The left item's quotes with the right items in `from..to`.
pub fn quotes_between(quotes: [Quote], left: Size, from: Size, to: Size) -> [Quote] {
  proved require are_in_order(quotes)
  claim never panics
  claim every quote in result {
    quote.pair.left == left
      and from <= quote.pair.right < to
      and quote_of(quotes, quote.pair) == some(quote.amount)
  }

  claim every right in from..to {
    pair = Pair { left, right }
    quote_of(quotes, pair) is none or any quote in result { quote.pair == pair }
  }

  later = quotes_from(quotes, Pair { left, right: from })
  end = later.find_where(quote => not is_before(quote.pair, Pair { left, right: to }))
  later[..end else later.size]
}

// The quotes for this pair and those after it.
fn quotes_from(quotes: [Quote], pair: Pair) -> [Quote] {
  quotes[quotes.partition_point(quote => is_before(quote.pair, pair))..]
}

pub fn find_quote(quotes: [Quote], pair: Pair) -> Int? {
  proved require are_in_order(quotes)
  claim never panics
  claim result == quote_of(quotes, pair)

  next = try quotes_from(quotes, pair).first()
  if next.pair == pair { next.amount } else { none }
}
