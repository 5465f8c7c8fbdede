// Checks that a rule with more rows than 64 bits can count doesn't stall `row_table`.

import busyrules { Field, RowTable, Rule, RuleList, Values, row_table }
import random

// A busy machine can spoil a measurement, so a time only fails if every try does.
const try_count = 3

// Puts the rules below one of 124^12 rows.
fn table_within(limit: Duration, rules: [Rule<Int>], capacity: Size) -> RowTable<Int> {
  conditions = List.filled(12, Values.between(1, Int.max_value() - 1))
  list = RuleList<Int>.new(12, [Rule { conditions, outcome: 1, hits: 1000 }] + rules)
  for _ in 0..try_count {
    start = Clock.monotonic()
    front = row_table(list, List.filled(12, Field { bits: 63, kind: :prefix }), capacity)
    taken = Clock.monotonic() - start
    Console.print("{front.rows.size} of {capacity} rows in {taken.ms()} ms")
    if taken <= limit { return front }
  }

  panic("too slow")
}

// Each needs 124^2 guards, and shares none of them. Listing them all would take tens of gigabytes.
fn scattered_rules() -> List<Rule<Int>> {
  var rng = random.new(1)
  List.filled_by(10_000, _ => Rule {
    conditions: List.filled_by(10, _ => Values.exactly(1 << rng.below(62)))
      + List.filled(2, Values.anything()),
    outcome: 0,
    hits: 10,
  })
}

fn main() {
  conditions = [Values.between(0, 1)] + List.filled(11, Values.exactly(1))
  small: List<Rule<Int>> = [Rule { conditions, outcome: 0, hits: 7 }]
  for capacity in [2, 1000] {
    if table_within(1s, small, capacity).held != [1] { panic("the small rule wasn't held") }
  }

  front = table_within(10s, scattered_rules() + small, 50_000)
  if front.answered_hits != 37 { panic("three scattered rules and the small one should fit") }
}
