// Estimates the prices by an auction, to give the Hungarian method a good start.
//
// When many items want the same partners, the Hungarian method visits most of the rows for each one
// that it takes in. From nearly right prices it visits only a few. It finds the best pairing from
// any prices, so nothing here decides an answer's total.

import ../model/blocks { block_size }
import ../model/lane { Lane }
import ../model/problem { Problem }
import ./hungarian
import ./party { Party }
import ./polish

// The first step is this many times smaller than the largest cost. A larger one would tell little
// about the prices, and a smaller one would take more bids to move them that far.
const first_step_ratio = 8

// Each round's step is this many times smaller than the last one's.
const step_ratio = 6

// A round leaves prices up to a few steps too low, so the next one starts this many steps higher.
const rebound_steps = 2

// Bidders whose lists have run out wait until there are this many, and then scan on all cores.
const batch_size = 256

// Tightening the prices takes as long as a scan, so it only pays before a batch of this many.
const least_batch_to_tighten = 8

// Bidders that are alike would all list the same few best lots, and most would find them gone. So a
// scan may list any that are near the best, by this many times less than a step.
const tolerance_ratio = 4

// The first round takes this many bids for each item, unless its step is too small.
const usual_bids = 12

// How many times the first round turns to the Hungarian method, and how many bids it allows each
// item after one of those.
const most_wars = 6
const bids_after_war = 2

// Reading one block is a unit of work, and so is a bid. Apart from the blocks that they read, a
// scan and a search's visit to a row take about this many.
const scan_work = 2
const visit_work = 8

// How many more turns the auction may take. A bidding war with a small step could otherwise go on
// for as many turns as the penalties are large.
type Budget { turns: Size }

type OutOfTurns {}

inline fn Budget.spend(edit self) fails OutOfTurns {
  if @turns == 0 { fail OutOfTurns {} }
  @turns -= 1
}

// Leaves an estimate in every column's price, and a pairing that's nearly the best. If that takes
// more than `most_turns`, it leaves the Hungarian method to start from nothing.
pub fn estimate_prices<N: Lane>(
  problem: Problem,
  most_turns: Size,
  edit rows: Party<N>,
  edit columns: Party<N>,
) {
  var budget = Budget { turns: most_turns }
  run_rounds(problem, edit budget, edit rows, edit columns) catch OutOfTurns {
    rows.start_over()
    columns.start_over()
  }
}

fn run_rounds<N: Lane>(
  problem: Problem,
  edit budget: Budget,
  edit rows: Party<N>,
  edit columns: Party<N>,
) fails OutOfTurns {
  var step = run_first_round(problem, edit budget, edit rows, edit columns)
  while step > 1 {
    decreases step

    total_before = rows.price_sum() + columns.price_sum()
    rebound(rebound_steps * step, edit rows, edit columns)
    step = step.ceil_div(step_ratio)

    // Every row bids, which lowers the columns' prices. Then the columns that nobody took bid for
    // rows, which brings up the prices that are too low.
    var bidders = everyone(rows)
    place_all(step, edit budget, edit bidders, edit rows, edit columns)
    for column in columns.underpriced() { bidders.push_back(column) }
    if not bidders.is_empty() {
      columns.forget_bounds()
      place_all(step, edit budget, edit bidders, edit columns, edit rows)
      rows.forget_bounds()
    }

    // If a round hardly changed the total, the pairing is likely to be about that near the best. So
    // if prices can be found that show it, the rounds down to that step aren't needed.
    change = (rows.price_sum() + columns.price_sum() - total_before).abs()
    if step > 1 and change * step_ratio < step {
      if polish.reprice(Int(change), edit rows, edit columns) { step = Int(change) }
    }
  }
}

// Goes on until each of those in the queue has a partner or would rather be left over.
//
// Each round's errors add up along a chain of ties, so the next one may have to move thousands of
// prices by thousands of steps. A search of the Hungarian method does that at once. So it takes
// over whenever the bids have done as much work as it could, and have placed nobody.
fn place_all<N: Lane>(
  step: Int,
  edit budget: Budget,
  edit queue: Deque<Size>,
  edit bidders: Party<N>,
  edit lots: Party<N>,
) fails OutOfTurns {
  patience = bidders.size() * (lots.size() / block_size + visit_work)
  while not queue.is_empty() {
    decreases budget.turns

    budget.spend()
    run_bids(
      step,
      edit budget,
      edit queue,
      edit bidders,
      edit lots,
      done => done.idle_work < patience,
    )
    if not queue.is_empty() { hungarian.add_roughly(edit queue, edit bidders, edit lots) }
  }
}

// Returns the step that it ended with. Prices usually move about as far as costs differ. But if
// some items with large penalties have to be left over, their bidding war has much further to go.
fn run_first_round<N: Lane>(
  problem: Problem,
  edit budget: Budget,
  edit rows: Party<N>,
  edit columns: Party<N>,
) -> Int fails OutOfTurns {
  longest_step = max(problem.saving_bound, 2)
  var step = max(min(problem.cost_bound, longest_step) / first_step_ratio, 2)
  var bidders = everyone(rows)
  bid_up_to(usual_bids, step, edit budget, edit bidders, edit rows, edit columns)

  // One search of the Hungarian method takes a whole war to its end. That pays when the costs are
  // this much smaller than the penalties.
  if problem.cost_bound < problem.saving_bound / 4 {
    for _ in 0..most_wars {
      if bidders.is_empty() { break }
      hungarian.add_roughly(edit bidders, edit rows, edit columns)
      bid_up_to(bids_after_war, step, edit budget, edit bidders, edit rows, edit columns)
    }
  }

  // With many different penalties, there are too many wars for that, so the step grows.
  while not bidders.is_empty() {
    decreases budget.turns

    budget.spend()
    step = min(step * step_ratio, longest_step)
    bid_up_to(1, step, edit budget, edit bidders, edit rows, edit columns)
  }

  step
}

// Neighbors want the same partners, so this goes in strides, to keep them in separate batches.
fn everyone<N: Lane>(party: Party<N>) -> Deque<Size> {
  var bidders = Deque<Size>()
  stride = party.size().ceil_div(batch_size)
  for first in 0..stride {
    for bidder in first..party.size() by stride { bidders.push_back(bidder) }
  }

  bidders
}

// Breaks up the pairs, and raises each column's price by this much or up to its penalty.
fn rebound<N: Lane>(rise: Int, edit rows: Party<N>, edit columns: Party<N>) {
  rows.partners.fill(none)
  columns.partners.fill(none)
  for column in 0..columns.size() {
    columns.prices.set(column, min(columns.prices.at(column) + rise, columns.penalty(column)))
  }

  for edit list in rows.lists { list.bound = list.bound.map(bound => bound - rise) }
}

// What a run of bids has done so far: how many have pushed a rival back into the queue, and how
// much work there has been since the queue last got shorter.
data Tally { outbids: Int = 0, idle_work: Int = 0 }

// Lets those in the queue outbid each other, until each has a partner or would rather be left over.
// If `may_go_on` says to stop sooner, the rest stay in the queue.
simd fn run_bids<N: Lane>(
  step: Int,
  edit budget: Budget,
  edit queue: Deque<Size>,
  edit bidders: Party<N>,
  edit lots: Party<N>,
  may_go_on: fn(Tally) -> Bool,
) fails OutOfTurns {
  claim budget.turns <= old budget.turns

  var waiting = List<Size>(), tally = Tally {}
  while not queue.is_empty() and may_go_on(tally) {
    decreases budget.turns

    budget.spend()
    while waiting.size < batch_size and may_go_on(tally) and queue.pop_front() is some(bidder) {
      decreases budget.turns

      budget.spend()
      if queue.get(2) is some(soon) { bidders.lists.prefetch(soon) }
      match bid(bidder, step, edit bidders, edit lots) {
        :done => tally.idle_work = 0
        :outbid(loser) => {
          queue.push_back(loser)
          tally.outbids += 1
          tally.idle_work += 1
        }
        :needs_scan => waiting.push(bidder)
      }
    }

    if waiting.size >= least_batch_to_tighten { lots.prices.tighten() }
    bidders.rescan_all(waiting, lots.prices, step / tolerance_ratio)
    for bidder in waiting {
      queue.push_front(bidder)
      tally.idle_work += bidders.lists[bidder].blocks_read + scan_work
    }

    waiting.clear()
  }
}

// Runs the bids until there have been this many for each item of the bidders' side.
fn bid_up_to<N: Lane>(
  bids_each: Size,
  step: Int,
  edit budget: Budget,
  edit queue: Deque<Size>,
  edit bidders: Party<N>,
  edit lots: Party<N>,
) fails OutOfTurns {
  claim budget.turns <= old budget.turns

  most = bids_each * bidders.size()
  run_bids(step, edit budget, edit queue, edit bidders, edit lots, done => done.outbids < most)
}

type Outcome = done | outbid(Size) | needs_scan

inline fn bid<N: Lane>(
  bidder: Size,
  step: Int,
  edit bidders: Party<N>,
  edit lots: Party<N>,
) -> Outcome {
  bound = bidders.bound(bidder) else return :needs_scan
  choice = bidders.lists[bidder].choose(lots.prices)
  penalty = bidders.penalty(bidder)
  if choice.best.net >= penalty {
    if bound < penalty { return :needs_scan }
    bidders.prices.set(bidder, penalty)
    return :done
  }

  if choice.best.net >= bound + step { return :needs_scan }

  // The bidder takes on a step more than it would elsewhere, so that every bid makes progress.
  price = min(min(choice.second, bound) + step, penalty)
  lot = choice.best.column
  bidders.prices.set(bidder, price)
  lots.prices.set(lot, lots.prices.at(lot) - (price - choice.best.net))
  bidders.partners[bidder] = u32(lot)
  loser = replace(edit lots.partners[lot], u32(bidder)) else return :done
  bidders.partners[loser] = none
  if bidders.is_underpriced(loser) { :outbid(loser) } else { :done }
}
