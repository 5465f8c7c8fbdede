// How the checks and scripts measure time and memory.

import unix { Process }

// Returns the most bytes that the process has held so far. That never falls.
pub fn peak_memory() -> Int {
  :ok(_, _, bytes) = Process.resource_usage() else panic("the system didn't say")
  bytes
}

// A busy machine can spoil a measurement, so a check of a time only fails if every try does.
pub fn passes_any_try<E>(tries: Size, passes: fn() -> Bool fails E) -> Bool {
  for _ in 0..tries {
    if passes() { return true }
  }

  false
}
