// The extra cost of forcing a pair: how much the best total rises if that pair has to be made.
//
// It has two parts. One is the amount by which the pair costs more than its two prices. The other
// is the repair, which looks after the two partners that the pair has left behind. Either one chain
// of swaps leads from one of them to the other, or each has a chain of its own.

import parallel
import ../model/checker { Answer, Flaw, check }
import ../model/problem { Pair, Problem }
import ./lane { Lane, can_hold }
import ./party { Party }
import ./paths { Paths }
import ./savings { Savings }

// It holds a full cost table, so drop it when you've asked what you need.
pub type ExtraCosts { problem: Problem, answer: Answer, repairs: AnyRepairs }

type AnyRepairs = narrow(Repairs<i32>) | wide(Repairs<Int>)

// Fails unless the answer passes the checker, since the extra costs are worked out from its prices.
pub fn ExtraCosts.new(take problem: Problem, take answer: Answer) -> ExtraCosts fails Flaw {
  check(problem, answer)
  repairs: AnyRepairs = if can_hold<i32>(problem.saving_bound) {
    :narrow(Repairs<i32>.new(problem, answer))
  } else {
    :wide(Repairs<Int>.new(problem, answer))
  }

  ExtraCosts { problem, answer, repairs }
}

// Returns none if the pair isn't allowed, and 0 if some cheapest pairing has it. This takes as long
// as `of_left`, so use that to ask about several partners for one item.
pub fn ExtraCosts.of_pair(self, pair: Pair) -> Int? {
  require pair.left < @problem.left.size, pair.right < @problem.right.size

  @of_left(pair.left)[pair.right]
}

// The extra cost of giving this left item each of the right items. It scans the table at most once.
pub fn ExtraCosts.of_left(self, left: Size) -> List<Int?> {
  require left < @problem.left.size

  repairs = match @repairs {
    :narrow(narrow) => narrow.of_left(left)
    :wide(wide) => wide.of_left(left)
  }

  List.filled_by(repairs.size, right => {
    pair = Pair { left, right }
    if not @problem.allows(pair) { return none }
    prices = @answer.left_prices[left] + @answer.right_prices[right]
    some(@problem.cost(pair) - prices + repairs[right])
  })
}

// The extra cost of every pair, as a row for each left item.
pub fn ExtraCosts.all(self) -> List<List<Int?>> {
  parallel.filled_by(@problem.left.size, left => @of_left(left))
}

// The rows are the right items. So one search, from a left item's old partner, finds the repair for
// every new partner that it could be given.
type Repairs<N: Lane> {
  savings: Savings<N>,
  rights: Party<N>,
  lefts: Party<N>,
  // For each paired left item, the cheapest chain of its own if it loses its partner. That chain
  // brings in a right leftover, or ends by making a left one.
  refills: List<N>,
}

fn Repairs.new(problem: Problem, answer: Answer) -> Repairs<N> {
  var repairs = Repairs {
    savings: Savings<N>.new(problem, :right),
    rights: Party<N>.of_answer(problem, answer, :right),
    lefts: Party<N>.of_answer(problem, answer, :left),
    refills: [],
  }

  repairs.refills = repairs.find_refills()
  repairs
}

// Follows all of those chains backward at once, from every place where one can end.
fn Repairs.find_refills(self) -> List<N> {
  var paths = Paths.among_paired(@lefts)

  // Making a left item a leftover costs its share, as would pairing it with a row of zeros.
  var nearest = paths.scan(0, 0, List<N>.filled(@lefts.size(), 0), @lefts.shares)
  for right, partner in @rights.partners {
    if partner is none {
      nearest = paths.scan(right, 0, @savings.row(right), @lefts.shares)
    }
  }

  _ = @settle_all(edit paths, nearest)
  copy paths.distances
}

// The repair for forcing this left item on each of the right items.
fn Repairs.of_left(self, left: Size) -> List<Int> {
  root = @lefts.partners[left]
    else return @rights.partners.map(partner => if partner is some(other) {
      @refills[other].int()
    } else {
      0
    })

  // The search leaves out the root's share, as the Hungarian method's does, to fit in a lane.
  var paths = Paths.among_paired(@lefts)
  first = paths.scan(root, 0, @savings.row(root), @lefts.shares)
  var exit = @settle_all(edit paths, first)
  for other, partner in @lefts.partners {
    if partner is none { exit = min(exit, paths.distances[other]) }
  }

  @rights.partners.map(partner => {
    chains = if partner is some(other) {
      min(paths.distances[other], exit + @refills[other])
    } else {
      exit
    }

    @rights.shares[root].int() + chains.int()
  })
}

// Runs a search to its end. It returns the least distance at which a row that it passed could
// become a leftover, or 0 if that's less, which stands for the root becoming one.
fn Repairs.settle_all(self, edit paths: Paths<N>, first: Size?) -> N {
  var nearest = first, exit: N = 0
  while nearest is some(left) {
    paths.settle(left)
    right = @lefts.partners[left] else panic("the search only returns paired columns")
    start = paths.distances[left] + @rights.shares[right]
    exit = min(exit, start)
    nearest = paths.scan(right, start, @savings.row(right), @lefts.shares)
  }

  exit
}
