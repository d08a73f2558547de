// Pairs the items of two lists at the lowest total cost.

pub module

import ./model/checker
import ./model/problem

pub const max_amount = problem.max_amount

pub type Problem = problem.Problem
pub type InvalidProblem = problem.InvalidProblem
pub type Item = problem.Item
pub type Side = problem.Side
pub type Pair = problem.Pair
pub type Term = problem.Term
pub type Measure = problem.Measure
pub type Requirement = problem.Requirement
pub type Relation = problem.Relation
pub type Answer = checker.Answer
pub type Flaw = checker.Flaw

// Confirms that an answer is a pairing with the total that it states, and that nothing is cheaper.
// The answer may come from anywhere.
pub fn check(problem: Problem, answer: Answer) fails Flaw { checker.check(problem, answer) }
