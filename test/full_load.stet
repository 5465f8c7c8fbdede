// Runs the benchmark's whole load, and checks its orders, tables and two million answers.

import /bench/load { run_both }

// These are the plain code's answers, which it takes over two minutes to find.
const expected: List<Text> = [
  "cost 1800639615026, 847150 deferred, digest 4ae35e70f56318e3",
  "cost 540198566021, 381007 deferred, digest 5e91cd01a695489b",
]

fn main() -> u8 {
  found = run_both(0.1)
  if found == expected { return 0 }
  Console.print("expected {expected}, but found {found}")
  1
}
