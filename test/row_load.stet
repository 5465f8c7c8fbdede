// Gives the benchmark's lists row tables, and checks their hits, their answers and their times.
// Then it does the same for the release of a rule from each.

import busyrules { Field, FieldKind, RowTable, RuleList, Verdict, reorder, row_table }
import random
import /checks/measuring { passes_any_try }
import /lists/networks { Traffic, firewall, routes }

// A table may take this many times as long as reordering its list.
const most_slowdown = 3

fn firewall_layout(ports: FieldKind) -> List<Field> {
  [32, 32, 8].map(bits => Field { bits, kind: :prefix })
    + List.filled(2, Field { bits: 16, kind: ports })
}

fn try_in_turn(front: RowTable<Int>, input: [Int]) -> Verdict<Int> {
  first = front.rows.first_where(row => {
    input.size.all_below(at => row.ranges[at].low <= input[at] <= row.ranges[at].high)
  })

  first?.verdict else :defer
}

fn check_answers(front: RowTable<Int>, list: RuleList<Int>) {
  traffic = Traffic(list.rules)
  var rng = random.new(2), inputs = List<Int>()
  for _ in 0..20_000 { traffic.draw(list.rules, edit rng, edit inputs) }
  for input in inputs.chunks(list.field_count) {
    verdict = front.lookup(input)
    if verdict != try_in_turn(front, input) { panic("a lookup differs from the rows") }
    first = list.first_match(input) else panic("the last rule matches everything")
    match verdict {
      :answer(outcome) => if outcome != list.rules[first].outcome { panic("a wrong answer") }
      :defer => if front.held.has(first) { panic("a held rule's input was deferred") }
    }
  }
}

fn check_release(front: RowTable<Int>, list: RuleList<Int>, capacity: Size) {
  last = front.held.last() else panic("no rule is held")
  smaller = front.release(list, last)
  if smaller.rows.size > front.rows.size { panic("a release added rows") }
  if smaller.held + [last] != front.held { panic("a release changed the other rules") }
  if smaller.answered_hits != front.answered_hits - list.rules[last].hits { panic("wrong hits") }
  check_answers(smaller, list)

  is_quick = passes_any_try(tries: 5, () => {
    start = Clock.monotonic()
    _ = row_table(list, front.layout, capacity)
    made_at = Clock.monotonic()
    again = front.release(list, last)
    (usual, taken) = (made_at - start, Clock.monotonic() - made_at)
    Console.print("  a release takes {taken.ms()} ms, where the table takes {usual.ms()} ms")
    if again != smaller { panic("the same release gave another table") }
    taken < usual
  })

  if not is_quick { panic("a release is too slow") }
}

fn check(name: Str, list: RuleList<Int>, layout: [Field], capacity: Size, least_percentage: Int) {
  front = row_table(list, layout, capacity)
  total = list.rules.sum(rule => rule.hits)
  percentage = 100.0 * F64(front.answered_hits) / F64(total)
  Console.print("{name}: {front.rows.size} rows answer {percentage.to_fixed(2)}% of the hits")
  if front.rows.size > capacity { panic("too many rows") }
  if 100 * front.answered_hits < least_percentage * total { panic("too few hits") }
  check_answers(front, list)
  check_release(front, list, capacity)

  is_quick = passes_any_try(tries: 5, () => {
    start = Clock.monotonic()
    _ = reorder(list)
    reordered_at = Clock.monotonic()
    again = row_table(list, layout, capacity)
    (usual, taken) = (reordered_at - start, Clock.monotonic() - reordered_at)
    Console.print("  made in {taken.ms()} ms, where reordering takes {usual.ms()} ms")
    if again != front { panic("the same arguments gave another table") }
    taken <= usual * most_slowdown
  })

  if not is_quick { panic("too slow") }
}

fn main() {
  // The benchmark draws a million inputs between its two lists.
  var rng = random.new(1), inputs = List<Int>()
  wall = RuleList<Int>.new(5, firewall(20_000, 0.1, edit rng))
  traffic = Traffic(wall.rules)
  for _ in 0..1_000_000 {
    traffic.draw(wall.rules, edit rng, edit inputs)
    inputs.clear()
  }

  router = RuleList<Int>.new(1, routes(50_000, edit rng))
  check("firewall", wall, firewall_layout(:prefix), 1000, least_percentage: 41)
  check("firewall with port ranges", wall, firewall_layout(:range), 1000, least_percentage: 46)
  check("routes", router, [Field { bits: 32, kind: :prefix }], 2500, least_percentage: 70)
}
