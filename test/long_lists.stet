// Times the package on long lists of several shapes, and checks its answers on sample inputs. Its
// optional argument is the number of rules.

import busyrules { Rule, RuleList, Values, find_blockers, front_table, reorder }
import random

// - firewall: hosts and ports of mixed widths
// - disjoint: no rule overlaps another
// - chain: each rule conflicts with the one before it
// - grid: each rule in the first half blocks every rule in the second
// - dense: wide ranges, of which nearly half overlap
type Shape = firewall | disjoint | chain | grid | dense

fn rule_of(shape: Shape, n: Int, count: Int, edit rng: random.Rng) -> Rule<Int> {
  (x, y, outcome) = match shape {
    :firewall => (block(24, edit rng), block(16, edit rng), rng.below(2))
    :disjoint => (Values.anything(), Values.exactly(n), n)
    :chain => (Values.between(n, n + 1), Values.between(n, n + 1), n)
    :grid if n < count / 2 => (Values.exactly(2 * n), Values.between(0, count), 0)
    :grid => (Values.between(0, count), Values.exactly(n), 1)
    :dense => (wide_range(edit rng), wide_range(edit rng), rng.below(4))
  }

  Rule {
    conditions: [x, y],
    outcome,
    hits: 1_000_000_000 / (1 + rng.below(count)),
    cost: 1 + rng.below(4),
  }
}

// The numbers of this many bits that have some prefix.
fn block(bits: Int, edit rng: random.Rng) -> Values {
  width = 1 << rng.below(bits + 1)
  low = rng.below(1 << bits) / width * width
  Values.between(low, low + width - 1)
}

fn wide_range(edit rng: random.Rng) -> Values {
  (a, b) = (rng.below(1_000_000), rng.below(1_000_000))
  Values.between(min(a, b), max(a, b))
}

fn measure(shape: Shape, count: Size) {
  var rng = random.new(1)
  list = RuleList<Int>.new(2, List.filled_by(count, n => rule_of(shape, n, count, edit rng)))

  start = Clock.monotonic()
  conflict_count = find_blockers(list).sum(blockers => blockers.count())
  found_at = Clock.monotonic()
  reordered = reorder(list).list
  reordered_at = Clock.monotonic()
  front = front_table(list, 256)
  end = Clock.monotonic()

  for _ in 0..1000 {
    input = list.rules[rng.below(count)].conditions.map(values => values.ranges[0].high)
    outcome = list.decide(input)
    if reordered.decide(input) != outcome { panic("reordering changed an outcome") }
    if front.lookup(input) is :answer(answer) and outcome != answer { panic("a wrong answer") }
  }

  cost = 100 * reordered.estimated_cost() / list.estimated_cost()
  answered = 100 * front.answered_hits / list.rules.sum(rule => rule.hits)
  Console.print("{shape}: {conflict_count} conflicts in {(found_at - start).ms()} ms")
  Console.print("  reordered to {cost}% of its cost in {(reordered_at - found_at).ms()} ms")
  Console.print("  a front table for {answered}% of its hits in {(end - reordered_at).ms()} ms")
}

fn rule_count() -> Size? {
  match Env.args() {
    [] => 3000
    [argument] => Size.of(try argument.to_int())
    else => none
  }
}

fn main() -> u8 {
  if rule_count() is some(count) and count > 0 {
    for shape in Shape.all { measure(shape, count) }
    return 0
  }

  Log.line("usage: long_lists [RULE_COUNT]")
  2
}
