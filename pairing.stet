// Pairs the items of two lists at the lowest total cost.

pub module

import ./model/problem

pub const max_amount = problem.max_amount

pub type Problem = problem.Problem
pub type InvalidProblem = problem.InvalidProblem
pub type Item = problem.Item
pub type Side = problem.Side
pub type Pair = problem.Pair
pub type Term = problem.Term
pub type Measure = problem.Measure
pub type Requirement = problem.Requirement
pub type Relation = problem.Relation
