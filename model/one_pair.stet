// What one pair costs and whether it's allowed, with the proofs that adding up its cost can't
// overflow.

part of problem

// What this pair's terms, entries and quote add up to, whether or not it's allowed. A blank counts
// as 0.
pub fn Problem.cost(self, pair: Pair) -> Int {
  require pair.left < @left.size, pair.right < @right.size
  claim never panics
  claim result == meaning.cost_of(self, pair) and size_of(result) <= @cost_bound

  left = @left[pair.left].attributes
  right = @right[pair.right].attributes
  var cost = 0
  for at, term in @terms {
    invariant cost == @terms[..at].sum(done => charge_of(@left, @right, done, pair))

    proof sums_are_bounded(self, pair, at)
    cost += term.weight * term.measure.of(left[term.left], right[term.right])
  }

  for at, table in @tables {
    invariant cost == terms_cost_of(self, pair) + tables_cost_of(self, @tables[..at], pair)

    proof entries_are_bounded(self, pair, at)
    cost += table.weight * (table.rows[left[table.left]][right[table.right]] else 0)
  }

  proof parts_are_bounded(self, pair)
  cost + (find_quote(@quotes, pair) else 0)
}

// Says whether this pair meets every requirement, has no blank, has a quote if it needs one,
// isn't listed as forbidden, and has no item that's pinned to another.
pub fn Problem.allows(self, pair: Pair) -> Bool {
  require pair.left < @left.size, pair.right < @right.size
  claim never panics
  claim result == meaning.is_allowed(self, pair)

  left = @left[pair.left].attributes
  right = @right[pair.right].attributes
  @requirements.all(rule => rule.relation.holds(left[rule.left], right[rule.right]))
    and @tables.all(table => table.rows[left[table.left]][right[table.right]] is not none)
    and (not @quoted_only or find_quote(@quotes, pair) is not none)
    and not @forbidden.has(pair)
    and @pin_of(:left, pair.left) == @pin_of(:right, pair.right)
}

// Tables, quotes and pins never bring in a pair that the problem wouldn't allow without them.
pub proof fn tables_quotes_and_pins_only_rule_out(problem: Problem, bare: Problem, pair: Pair) {
  require pair.left < problem.left.size, pair.right < problem.right.size
  require bare.left == problem.left,
    bare.right == problem.right,
    bare.requirements == problem.requirements,
    identical(bare.forbidden, problem.forbidden)
  require bare.tables.is_empty(),
    bare.quotes.is_empty(),
    not bare.quoted_only,
    bare.pinned.is_empty()
  claim if problem.allows(pair) { bare.allows(pair) }
}

// Adding a pair's next term to the sum of its earlier ones stays within the problem's bound.
pub proof fn sums_are_bounded(problem: Problem, pair: Pair, at: Int) {
  require pair.left < problem.left.size,
    pair.right < problem.right.size,
    0 <= at < problem.terms.size
  claim size_of(problem.terms[..at].sum(term => charge_of(problem.left, problem.right, term, pair)))
      + size_of(charge_of(problem.left, problem.right, problem.terms[at], pair))
    <= problem.cost_bound

  sum_le(
    problem.terms[..at],
    term => charge_of(problem.left, problem.right, term, pair),
    term => size_of(charge_of(problem.left, problem.right, term, pair)),
  )
  prove problem.terms[..at + 1].sum(
    term => size_of(charge_of(problem.left, problem.right, term, pair))
  ) <= problem.cost_bound
}

// The same for its next table.
pub proof fn entries_are_bounded(problem: Problem, pair: Pair, at: Int) {
  require pair.left < problem.left.size,
    pair.right < problem.right.size,
    0 <= at < problem.tables.size
  claim size_of(terms_cost_of(problem, pair))
      + size_of(tables_cost_of(problem, problem.tables[..at], pair))
      + size_of(problem.tables[at].weight * (entry_of(problem, problem.tables[at], pair) else 0))
    <= problem.cost_bound

  terms_are_bounded(problem, pair)
  tables_are_bounded(problem, problem.tables[..at], pair)
}

// And for its quote.
pub proof fn parts_are_bounded(problem: Problem, pair: Pair) {
  require pair.left < problem.left.size, pair.right < problem.right.size
  claim size_of(terms_cost_of(problem, pair))
      + size_of(tables_cost_of(problem, problem.tables, pair))
      + size_of(meaning.quote_of(problem.quotes, pair) else 0)
    <= problem.cost_bound

  terms_are_bounded(problem, pair)
  tables_are_bounded(problem, problem.tables, pair)
}

// The terms leave room in the bound for the tables and the quote.
proof fn terms_are_bounded(problem: Problem, pair: Pair) {
  require pair.left < problem.left.size, pair.right < problem.right.size
  claim size_of(terms_cost_of(problem, pair))
      + problem.entries_bound
      + largest_quote_of(problem.quotes)
    <= problem.cost_bound
}

proof fn tables_are_bounded(problem: Problem, tables: [Table], pair: Pair) {
  claim size_of(tables_cost_of(problem, tables, pair))
    <= picks_size_of(problem.left, problem.right, tables, pair)

  if not tables.is_empty() { tables_are_bounded(problem, tables[..tables.size - 1], pair) }
}
