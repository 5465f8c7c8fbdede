// Checks that a rule with more rows than 64 bits can count doesn't stall `row_table`.

import busyrules { Field, RowTable, Rule, RuleList, Values, row_table }
import random
import /checks/measuring { passes_any_try }

// Puts the rules below one of 124^12 rows, and checks their table and the time that it takes.
fn check(rules: [Rule<Int>], capacity: Size, limit: Duration, is_right: fn(RowTable<Int>) -> Bool) {
  conditions = List.filled(12, Values.between(1, Int.max_value() - 1))
  list = RuleList<Int>.new(12, [Rule { conditions, outcome: 1, hits: 1000 }] + rules)
  is_quick = passes_any_try(tries: 3, () => {
    start = Clock.monotonic()
    front = row_table(list, List.filled(12, Field { bits: 63, kind: :prefix }), capacity)
    taken = Clock.monotonic() - start
    Console.print("{front.rows.size} of {capacity} rows in {taken.ms()} ms")
    if not is_right(front) { panic("the table holds the wrong rules") }
    taken <= limit
  })

  if not is_quick { panic("too slow") }
}

// Each needs 124^2 guards, and shares none of them. Listing them all would take tens of gigabytes.
fn scattered_rules() -> List<Rule<Int>> {
  var rng = random.new(1)
  List.filled_by(10_000, _ => Rule {
    conditions: List.filled_by(10, _ => Values.exactly(1 << rng.below(62)))
      + List.filled(2, Values.anything()),
    outcome: 0,
    hits: 10,
  })
}

fn main() {
  conditions = [Values.between(0, 1)] + List.filled(11, Values.exactly(1))
  small: List<Rule<Int>> = [Rule { conditions, outcome: 0, hits: 7 }]
  for capacity in [2, 1000] { check(small, capacity, 1s, front => front.held == [1]) }

  // Three scattered rules fit, and so does the small one.
  check(scattered_rules() + small, 50_000, 10s, front => front.answered_hits == 37)
}
