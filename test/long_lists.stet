// Times the package on long lists of several shapes, and checks its answers on sample inputs. Its
// optional argument is the number of rules.

import busyrules { find_blockers, front_table, reorder }
import random
import /lists/shapes { Shape, list_of }

fn measure(shape: Shape, count: Size) {
  var rng = random.new(1)
  list = list_of(shape, count, edit rng)

  start = Clock.monotonic()
  conflict_count = find_blockers(list).sum(blockers => blockers.count())
  found_at = Clock.monotonic()
  reordered = reorder(list).list
  reordered_at = Clock.monotonic()
  front = front_table(list, 256)
  end = Clock.monotonic()

  for _ in 0..1000 {
    input = list.rules[rng.below(count)].conditions.map(values => values.ranges[0].high)
    outcome = list.decide(input)
    if reordered.decide(input) != outcome { panic("reordering changed an outcome") }
    if front.lookup(input) is :answer(answer) and outcome != answer { panic("a wrong answer") }
  }

  cost = 100 * reordered.estimated_cost() / list.estimated_cost()
  answered = 100 * front.answered_hits / list.rules.sum(rule => rule.hits)
  Console.print("{shape}: {conflict_count} conflicts in {(found_at - start).ms()} ms")
  Console.print("  reordered to {cost}% of its cost in {(reordered_at - found_at).ms()} ms")
  Console.print("  a front table for {answered}% of its hits in {(end - reordered_at).ms()} ms")
}

fn rule_count() -> Size? {
  match Env.args() {
    [] => 3000
    [argument] => Size.of(try argument.to_int())
    else => none
  }
}

fn main() -> u8 {
  if rule_count() is some(count) and count > 0 {
    for shape in Shape.all { measure(shape, count) }
    return 0
  }

  Log.line("usage: long_lists [RULE_COUNT]")
  2
}
