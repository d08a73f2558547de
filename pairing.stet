// Pairs the items of two lists at the lowest total cost.

pub module

// No call may run forever, so every loop that this package reaches is proved to end.
must terminate

import ./model/checker
import ./model/formulas
import ./model/items
import ./model/problem
import ./model/quotes
import ./model/refusal
import ./model/tables
import ./solver/forcing
import ./solver/solver

pub const max_amount = items.max_amount

pub type Problem = problem.Problem
pub type InvalidProblem = refusal.InvalidProblem
pub type Item = items.Item
pub type Side = items.Side
pub type Pair = items.Pair
pub type Term = formulas.Term
pub type Measure = formulas.Measure
pub type Requirement = formulas.Requirement
pub type Relation = formulas.Relation
pub type Table = tables.Table
pub type Quote = quotes.Quote
pub type Answer = checker.Answer
pub type Flaw = checker.Flaw
pub type ExtraCosts = forcing.ExtraCosts

// Returns the cheapest pairing that keeps the pins, and the prices that show it. The pairs are in
// the order of their left items.
pub fn solve(problem: Problem) -> Answer uses nothing {
  claim checker.is_truthful(problem, result) and checker.has_fair_prices(problem, result)
  claim checker.nothing_is_cheaper(problem, result.total)

  // An item that was promised a partner gets that one, and is never listed as left over.
  claim every pin in problem.pinned {
    result.pairs.has(pin)
      and not result.left_leftovers.has(pin.left)
      and not result.right_leftovers.has(pin.right)
  }

  // The solver isn't proved, so its answer only leaves once the proved checker has accepted it.
  answer = solver.find_answer(problem)
  checker.check(problem, answer) catch flaw { panic("the solver has a bug: {flaw}") }
  answer
}

// Confirms that an answer is a pairing with every pin and the total that it states, and that no
// other such pairing is cheaper. The answer may come from anywhere.
pub fn check(problem: Problem, answer: Answer) fails Flaw {
  claim if succeeds {
    checker.is_truthful(problem, answer) and checker.nothing_is_cheaper(problem, answer.total)
  }

  // It gives a verdict on any answer at all, and never rejects a good one.
  claim never panics
  claim terminates
  claim succeeds
    == (checker.is_truthful(problem, answer) and checker.has_fair_prices(problem, answer))

  checker.check(problem, answer)
}
