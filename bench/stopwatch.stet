// Measures work by the processor's time, which depends little on what else the machine is doing.

import unix { Process }

// How much of it this program has used so far.
pub fn used() -> Duration {
  :ok(user, system, _) = Process.resource_usage() else panic("the system doesn't say what was used")
  Duration.from_ms((user + system) / 1000)
}
