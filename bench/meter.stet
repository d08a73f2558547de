// What this program has used so far, for the timing tools and for the tests that have limits.

import unix { Process }

// Unlike the clock's time, this depends little on what else the machine is doing.
pub fn processor_time() -> Duration {
  :ok(user, system, _) = Process.resource_usage() else panic("the system doesn't say what was used")
  Duration.from_ms((user + system) / 1000)
}

// A process only has one peak, so each problem that's measured needs a run of its own.
pub fn peak_bytes() -> Int {
  :ok(_, _, peak) = Process.resource_usage() else panic("the system doesn't say what was used")
  peak
}
