// One block of the right list, laid out so that vector loops can work out a left item's costs with
// all of it. Unlike the solver's grid, it's proved exact.

import ./blocks { add_amounts, block_of, block_size, charge, enforce, unquoted, weighted }
import ./items { Item, Pair }
import ./lane { Lane, column_fits, fits_lanes }
import ./meaning {
  attribute_of, breaks_a_pin, charge_of, cost_of, entry_of, has_entries, is_eligible, is_pinned,
  meets_requirements, quote_of, size_of, tables_cost_of, terms_cost_of,
}
import ./problem { Problem, entries_are_bounded, parts_are_bounded, sums_are_bounded }
import ./quotes { quotes_between }

// The right items in `from..to`, with their attributes for each term, requirement and table.
pub type Stripe<N: Lane> {
  pub readonly from: Size,
  pub readonly to: Size,
  measured: List<[N; block_size]>,
  compared: List<[N; block_size]>,
  picks: List<[Int; block_size]>,
  // N.barred for each item that's pinned, and 0 for the others.
  taken: [N; block_size],
}

pub spec fn Stripe.is_of(self, problem: Problem) -> Bool {
  fits_lanes<N>(problem)
    and @from < @to == min(@from + block_size, problem.right.size)
    and @measured.size == problem.terms.size
    and @compared.size == problem.requirements.size
    and @picks.size == problem.tables.size
    and bars_pinned(@taken, problem, @from, @to)
    and (every at, table in problem.tables {
      holds_attributes(@picks[at], problem.right, @from, @to, table.right)
    })
    and (every at, term in problem.terms {
      holds_attributes(@measured[at], problem.right, @from, @to, term.right)
    })
    and every at, rule in problem.requirements {
      holds_attributes(@compared[at], problem.right, @from, @to, rule.right)
    }
}

pub fn Stripe.new(problem: Problem, from: Size) -> Stripe<N> {
  proved require fits_lanes<N>(problem), from < problem.right.size
  claim never panics
  claim result.from == from and result.is_of(problem)

  to = min(from + block_size, problem.right.size)
  Stripe {
    from,
    to,
    measured: problem.terms.map(term => attributes_of<N>(problem.right, from, to, term.right)),
    compared: problem.requirements.map(
      rule => attributes_of<N>(problem.right, from, to, rule.right)
    ),
    picks: problem.tables.map(table => attributes_of<Int>(problem.right, from, to, table.right)),
    taken: taken_among<N>(problem, from, to),
  }
}

spec fn bars_pinned<N: Lane>(block: [N; block_size], problem: Problem, from: Int, to: Int) -> Bool {
  every k in 0..min(to - from, block_size) {
    block[k].int() == if is_pinned(problem, :right, from + k) { N.barred.int() } else { 0 }
  }
}

fn taken_among<N: Lane>(problem: Problem, from: Size, to: Size) -> [N; block_size] {
  proved require from < to <= min(problem.right.size, from + block_size)
  claim never panics
  claim bars_pinned(result, problem, from, to)

  var taken: [N; block_size] = [0; block_size]
  for k in 0..to - from {
    taken[k] = if problem.pin_of(:right, from + k) is none { 0 } else { N.barred }
  }

  taken
}

spec fn holds_attributes<N: Lane>(
  block: [N; block_size],
  items: [Item],
  from: Int,
  to: Int,
  attribute: Int,
) -> Bool {
  every k in 0..min(to - from, block_size) {
    block[k].int() == attribute_of(items, from + k, attribute)
  }
}

fn attributes_of<N: Lane>(items: [Item], from: Size, to: Size, attribute: Size) -> [N; block_size] {
  proved require column_fits<N>(items, attribute), from < to <= min(items.size, from + block_size)
  claim never panics
  claim holds_attributes(result, items, from, to, attribute)

  block_of(items[from..to].map(item => N.from_int(item.attributes[attribute])))
}

// What the left item costs with each of these items, or N.barred if they aren't eligible. It
// doesn't look at the list of forbidden pairs.
pub inline fn Stripe.costs(self, problem: Problem, left: Size) -> [N; block_size] {
  proved require @is_of(problem), left < problem.left.size
  claim never panics
  claim every k in 0..@to - @from {
    pair = Pair { left, right: @from + k }
    result[k].int()
      == if is_eligible(problem, pair) { cost_of(problem, pair) } else { N.barred.int() }
  }

  claim every k in 0..@to - @from {
    (result[k] != N.barred) == is_eligible(problem, Pair { left, right: @from + k })
  }

  attributes = problem.left[left].attributes
  var costs: [N; block_size] = [0; block_size]
  for at, term in problem.terms {
    invariant every k in 0..@to - @from {
      pair = Pair { left, right: @from + k }
      costs[k].int()
        == problem.terms[..at].sum(done => charge_of(problem.left, problem.right, done, pair))
    }

    prove every k in 0..@to - @from {
      pair = Pair { left, right: @from + k }
      size_of(costs[k].int()) + size_of(charge_of(problem.left, problem.right, term, pair))
        <= problem.cost_bound
    } by {
      sums_are_bounded(problem, Pair { left, right: @from + k }, at)
    }

    own = N.from_int(attributes[term.left])
    charge(edit costs, N.from_int(term.weight), own, term.measure, @measured[at])
  }

  for at, rule in problem.requirements {
    invariant every k in 0..@to - @from {
      pair = Pair { left, right: @from + k }
      costs[k].int()
        == if meets_requirements(problem, problem.requirements[..at], pair) {
          terms_cost_of(problem, pair)
        } else {
          N.barred.int()
        }
    }

    enforce(edit costs, N.from_int(attributes[rule.left]), rule.relation, @compared[at])
  }

  for at in 0..problem.tables.size {
    invariant every k in 0..@to - @from {
      pair = Pair { left, right: @from + k }
      costs[k].int()
        == if meets_requirements(problem, problem.requirements, pair)
            and has_entries(problem, problem.tables[..at], pair) {
              terms_cost_of(problem, pair) + tables_cost_of(problem, problem.tables[..at], pair)
            } else {
              N.barred.int()
            }
    }

    prove every k in 0..@to - @from {
      pair = Pair { left, right: @from + k }
      size_of(terms_cost_of(problem, pair))
          + size_of(tables_cost_of(problem, problem.tables[..at], pair))
          + size_of(
            problem.tables[at].weight * (entry_of(problem, problem.tables[at], pair) else 0)
          )
        <= problem.cost_bound
    } by {
      entries_are_bounded(problem, Pair { left, right: @from + k }, at)
    }

    add_amounts(edit costs, @entries(problem, at, left))
  }

  // Adding the quote overflows no lane, and gives no cost that could be taken for N.barred.
  prove every k in 0..@to - @from {
    pair = Pair { left, right: @from + k }
    size_of(terms_cost_of(problem, pair))
        + size_of(tables_cost_of(problem, problem.tables, pair))
        + size_of(quote_of(problem.quotes, pair) else 0)
      <= problem.cost_bound
  } by {
    // The problem's bound has room for each of the three at its largest.
    parts_are_bounded(problem, Pair { left, right: @from + k })
  }

  if problem.uses_quotes() { add_amounts(edit costs, @quotes(problem, left)) }
  if not problem.pinned.is_empty() { add_amounts(edit costs, @pins(problem, left)) }
  costs
}

// N.barred for each of these items that a pin keeps from the left item, and 0 for the others.
simd fn Stripe.pins(self, problem: Problem, left: Size) -> [N; block_size] {
  proved require @is_of(problem), left < problem.left.size
  claim never panics
  claim every k in 0..@to - @from {
    pair = Pair { left, right: @from + k }
    result[k].int() == if breaks_a_pin(problem, pair) { N.barred.int() } else { 0 }
  }

  pin = problem.pin_of(:left, left) else return @taken
  var amounts = [N.barred; block_size]
  if @from <= pin.right < @to { amounts[pin.right - @from] = 0 }
  amounts
}

// What the quotes add to the left item's cost with each of these items.
simd fn Stripe.quotes(self, problem: Problem, left: Size) -> [N; block_size] {
  proved require @is_of(problem)
  claim never panics
  claim every k in 0..@to - @from {
    quote = quote_of(problem.quotes, Pair { left, right: @from + k })
    result[k].int() == (quote else if problem.quoted_only { N.barred.int() } else { 0 })
  }

  var amounts = unquoted<N>(problem.quoted_only)
  listed = quotes_between(problem.quotes, left, @from, @to)
  for at, quote in listed {
    invariant every k in 0..@to - @from {
      pair = Pair { left, right: @from + k }
      amounts[k].int()
        == if any done in listed[..at] { done.pair == pair } {
          quote_of(problem.quotes, pair) else 0
        } else if problem.quoted_only {
          N.barred.int()
        } else {
          0
        }
    }

    amounts[quote.pair.right - @from] = N.from_int(quote.amount)
  }

  amounts
}

// What one table adds to the left item's cost with each of these items.
fn Stripe.entries(self, problem: Problem, at: Size, left: Size) -> [N; block_size] {
  proved require @is_of(problem), at < problem.tables.size, left < problem.left.size
  claim never panics
  claim every k in 0..@to - @from {
    entry = entry_of(problem, problem.tables[at], Pair { left, right: @from + k })
    result[k].int()
      == if entry is some(amount) { problem.tables[at].weight * amount } else { N.barred.int() }
  }

  table = problem.tables[at]
  row = table.rows[problem.left[left].attributes[table.left]]
  picks = @picks[at]
  var amounts = [N.barred; block_size]
  for k in 0..@to - @from {
    proof entries_are_bounded(problem, Pair { left, right: @from + k }, at)
    amounts[k] = weighted<N>(table.weight, row[picks[k]])
  }

  amounts
}
