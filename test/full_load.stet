// Runs the benchmark's whole load, and checks its orders, tables and two million answers.

import /bench/load { run_both }

// The plain code gave these, in over two minutes.
const expected: List<Text> = [
  "cost 1800639746159, 850886 deferred, digest 767e55f4008d2eb8",
  "cost 540241261211, 381007 deferred, digest 9d38c0c071b2794f",
]

fn main() -> u8 {
  found = run_both(0.1)
  if found == expected { return 0 }
  Console.print("expected {expected}, but found {found}")
  1
}
