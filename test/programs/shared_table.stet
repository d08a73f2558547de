// Times a thousand small problems that share one large table, and fails if they take a second, or
// if the table's size slows any call.

import pairing { ExtraCosts, Item, Problem, Table, max_amount }
import ../../bench/meter { processor_time }
import ../../problems/listed { scattered_amount }

const table_size = 5000
const item_count = 10
const problem_count = 1000
const most_time = 1s

type Fault = sound | huge_entry | short_row

fn main() -> u8 {
  var is_slow = false
  for fault in Fault.all {
    roads = fault.table()
    before = processor_time()
    outcomes = Set.of(List.filled_by(problem_count, k => outcome(roads, k)))
    used = processor_time() - before
    Console.print("{fault}: {outcomes.keys().join(", ")}")
    Log.line("{fault}: {used.ms()} ms")
    is_slow = is_slow or used > most_time
  }

  // The work could go by a table's entries, its rows or its columns.
  small = time_of_every_call(Table(road_times(item_count, item_count), 0, 0))
  for (height, width) in [(2000, 2000), (400_000, item_count), (item_count, 400_000)] {
    large = time_of_every_call(Table(road_times(height, width), 0, 0))
    Log.line("{height} by {width}: {large.ms()} ms, against {small.ms()} ms")
    is_slow = is_slow or large > small * 2 + 100ms
  }

  u8(is_slow)
}

fn time_of_every_call(roads: Table) -> Duration {
  before = processor_time()
  for k in 0..problem_count {
    problem = small_problem(Table { ..roads, weight: 1 + k % 3 }, k)
    answer = pairing.solve(problem)
    pairing.check(problem, answer)
    extras = ExtraCosts(problem, answer)
    if extras.all()[0] != extras.of_left(0) { panic("`all` and `of_left` differ") }
  }

  processor_time() - before
}

fn Fault.table(self) -> Table {
  var rows = road_times(table_size, table_size)
  edit last = rows[table_size - 1]
  match self {
    :sound => {}
    :huge_entry => last[table_size - 1] = max_amount + 1
    :short_row => last.truncate(table_size - 1)
  }

  Table(rows, 0, 0)
}

fn road_times(height: Size, width: Size) -> List<List<Int?>> {
  List.filled_by(height, i => List<Int?>.filled_by(width, j => some(scattered_amount(i, j))))
}

fn small_problem(roads: Table, k: Int) -> Problem {
  items = List.filled_by(item_count, at => Item { attributes: [at], penalty: 10_000 + k })
  Problem(items, items, [], tables: [roads])
}

fn outcome(roads: Table, k: Int) -> Text {
  problem = small_problem(roads, k) catch refusal { return "{refusal}" }
  "total {pairing.solve(problem).total}"
}
