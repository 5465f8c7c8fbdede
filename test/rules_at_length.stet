// Checks the rules in NOTES.md on reordering, and on a front table's size and answers, on lists of
// thousands of rules. It uses a model that has no index, and then compares the answers with the
// plain code's. It prints the rules that broke. row_load.stet checks long lists' row tables.

import busyrules { Rule, RuleList, find_blockers, front_table, reorder }
import random { Rng }
import /lists/networks { firewall, routes }
import /lists/shapes { Shape, list_of }
import /src/plain/conflicts as plain_conflicts
import /src/plain/front as plain_front
import /src/plain/reordering as plain_reordering

const rule_count = 2500

// The largest table needs layers of its own.
const capacities: List<Size> = [20, 300, 1500]

fn first_match(rules: [Rule<Int>], input: [Int]) -> Size? {
  rules.find_where(rule => rule.matches(input))
}

fn outcome_of(rules: [Rule<Int>], input: [Int]) -> Int? {
  rules[try first_match(rules, input)].outcome
}

fn conflict(a: Rule<Int>, b: Rule<Int>) -> Bool {
  a.outcome != b.outcome
    and a.conditions.size.all_below(
      field => a.conditions[field].shared_value(b.conditions[field]) is not none
    )
}

// Returns an input for each rule, at a corner of it or just outside. An open end is cut to 32 bits,
// or the index would never use its outlines.
fn corners_of(list: RuleList<Int>, edit rng: Rng) -> List<List<Int>> {
  list.rules.map(rule => rule.conditions.map(condition => {
    range = condition.ranges[rng.below(condition.ranges.size)]
    step = Int(rng.below(8) == 0)
    if rng.below(2) == 0 { max(range.low, 0) - step } else { min(range.high, 0xffff_ffff) + step }
  }))
}

// What should be true, and whether it is.
data Check { rule: Text, holds: Bool }

fn check(take rule: Text, holds: Bool) -> Check { Check { rule, holds } }

fn list_checks(list: RuleList<Int>, inputs: [List<Int>]) -> List<Check> {
  [
    check(
      "the index finds each first match",
      inputs.all(input => list.first_match(input) == first_match(list.rules, input)),
    ),
    check(
      "the blockers are the plain code's",
      find_blockers(list).map(set => set.list())
        == plain_conflicts.find_blockers(list).map(set => set.list()),
    ),
  ]
}

fn order_checks(list: RuleList<Int>, inputs: [List<Int>]) -> List<Check> {
  reordered = reorder(list)
  (rules, positions) = (list.rules, reordered.positions)
  keeps_conflicts = positions.size.all_below(place => {
    rule = positions[place]
    positions[..place].all(above => above < rule or not conflict(rules[above], rules[rule]))
  })

  [
    check(
      "no outcome changes",
      inputs.all(input => reordered.list.decide(input) == outcome_of(rules, input)),
    ),
    check("no conflict swaps", keeps_conflicts),
    check(
      "no rule is lost or repeated",
      positions.sorted() == List.filled_by(rules.size, n => Size(n)),
    ),
    check("no rule is altered", reordered.list.rules == positions.map(position => rules[position])),
    check("the cost never rises", reordered.list.estimated_cost() <= list.estimated_cost()),
    check("the order is the plain code's", positions == plain_reordering.reorder(list).positions),
  ]
}

fn table_checks(list: RuleList<Int>, inputs: [List<Int>], capacity: Size) -> List<Check> {
  front = front_table(list, capacity)
  is_wrong = inputs.any(
    input => front.lookup(input) is :answer(answer) and outcome_of(list.rules, input) != answer
  )
  [
    check("a table of {capacity} fits", front.entries.size <= capacity),
    check("a table of {capacity} answers rightly or defers", not is_wrong),
    check(
      "a table of {capacity} is the plain code's",
      front == plain_front.front_table(list, capacity),
    ),
  ]
}

fn main() -> u8 {
  var rng = random.new(2)
  var named = Shape.all.map(shape => ("{shape}", list_of(shape, rule_count, edit rng)))
  named.push(("five-field firewall", RuleList<Int>.new(5, firewall(rule_count, 0.1, edit rng))))
  named.push(("routes", RuleList<Int>.new(1, routes(rule_count, edit rng))))

  var status: u8 = 0
  for (name, list) in named {
    inputs = corners_of(list, edit rng)
    checks = list_checks(list, inputs)
      + order_checks(list, inputs)
      + capacities.flat_map(capacity => table_checks(list, inputs, capacity))
    for broken in checks.filter(tried => not tried.holds) {
      Console.print("{name}: it isn't true that {broken.rule}")
      status = 1
    }
  }

  status
}
