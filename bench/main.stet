// Times the package on each workload.

import pairing
import ./workloads { Workload }

fn main() -> u8 {
  [argument] = Env.args() else return usage()
  count = Size.of(argument.to_int() else return usage()) else return usage()

  for workload in Workload.all {
    problem = workload.problem(count)
    start = Clock.monotonic()
    answer = pairing.solve(problem)
    solved = Clock.monotonic()
    pairing.check(problem, answer)
    checked = Clock.monotonic()
    Console.print(
      "{workload.name.pad_end(8)}  solve {ms(solved - start)}  check {ms(checked - solved)}"
        + "  {answer.pairs.size} pairs, total {answer.total}"
    )
  }

  0
}

fn ms(time: Duration) -> Text { "{time.ms()} ms".pad_start(8) }

fn usage() -> u8 {
  Log.line("usage: bench ITEMS_IN_EACH_LIST")
  2
}
