// Times the package on each workload.

import pairing { ExtraCosts }
import ../problems/workloads { Workload }

fn main() -> u8 {
  [argument] = Env.args() else return usage()
  count = Size.of(argument.to_int() else return usage()) else return usage()
  if count == 0 { return usage() }

  for workload in Workload.all {
    problem = workload.problem(count)
    start = Clock.monotonic()
    answer = pairing.solve(problem)
    solved = Clock.monotonic()
    pairing.check(problem, answer)
    checked = Clock.monotonic()
    extras = ExtraCosts(problem, answer)
    prepared = Clock.monotonic()
    dearest = extras.of_left(0).filter_map(extra => extra).max() else 0
    asked = Clock.monotonic()
    Console.print(
      "{workload.name.pad_end(8)}  solve {ms(solved - start)}  check {ms(checked - solved)}"
        + "  extra costs {ms(prepared - checked)}, then {ms(asked - prepared)} an item"
        + "  (total {answer.total}, dearest extra {dearest})"
    )
  }

  0
}

fn ms(time: Duration) -> Text { "{time.ms()} ms".pad_start(8) }

fn usage() -> u8 {
  Log.line("usage: bench ITEMS_IN_EACH_LIST")
  2
}
