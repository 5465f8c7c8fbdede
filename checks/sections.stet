// Draws firewalls that have a section for each server, and compares each one's reordered list with
// the best order there is.

import busyrules { Rule, RuleList, reorder }
import random { Rng }
import /lists/firewalls { deny_all, section }
import /lists/outcomes { allow, deny }

const list_count = 600

fn hits_of(count: Size, scale: Int, has_long_tail: Bool, edit rng: Rng) -> List<Int> {
  List.filled_by(count, _ => {
    scale * if has_long_tail { 100_000 / (1 + rng.below(1000)) } else { rng.below(1000) }
  })
}

// The denies may have no hits, fewer than the allows or as many, and costs may vary.
fn draw_sections(edit rng: Rng) -> List<List<Rule<Int>>> {
  (has_long_tail, deny_scale) = (rng.chance(0.5), [0, 1, 20][rng.below(3)])
  most_cost = [1, 1, 5][rng.below(3)]
  List.filled_by(2 + rng.below(19), server => {
    denies = hits_of(rng.below(201), deny_scale, has_long_tail, edit rng)
    var rules = section(server, denies, hits_of(1 + rng.below(50), 20, has_long_tail, edit rng))
    for edit rule in rules { rule.cost = 1 + rng.below(most_cost) }
    rules
  })
}

// Either the sections follow each other, or all their denies come first, mixed up.
fn laid_out(sections: [List<Rule<Int>>], edit rng: Rng) -> List<Rule<Int>> {
  var rules = sections.flat_map(own => own)
  if rng.chance(0.25) {
    rng.shuffle(edit rules)
    rules.sort_by(rule => rule.outcome == allow)
  }

  rules
}

// Returns the number of leading rules that have the most hits for their cost, and that ratio.
fn busiest_start(rules: [Rule<Int>]) -> (Size, F64) {
  var hits = 0, cost = 0, best: (Size, F64) = (0, -1.0)
  for at, rule in rules {
    (hits, cost) = (hits + rule.hits, cost + rule.cost)
    if F64(hits) / F64(cost) > best.1 { best = (at + 1, F64(hits) / F64(cost)) }
  }

  best
}

// This is Sidney's rule for scheduling. Sort each section's denies, and then its allows, by hits
// per cost. Then keep taking the busiest start of what's left of any section.
fn best_order(take sections: List<List<Rule<Int>>>) -> List<Rule<Int>> {
  for edit rules in sections {
    rules.sort_by(rule => (rule.outcome != deny, -F64(rule.hits) / F64(rule.cost)))
  }

  var order = List<Rule<Int>>()
  while sections.find_max_by(rules => busiest_start(rules).1) is some(next) {
    (count, _) = busiest_start(sections[next])
    order.extend(sections[next][..count])
    sections[next].remove_range(0, count)
    sections.retain(rules => not rules.is_empty())
  }

  order
}

fn is_good_enough(seed: Int) -> Bool {
  var rng = random.new(seed)
  sections = draw_sections(edit rng)
  last = List.filled(rng.below(2), deny_all(3, hits: [0, 1, 1_000_000][rng.below(3)]))
  cost = reorder(RuleList<Int>.new(3, laid_out(sections, edit rng) + last)).list.estimated_cost()
  least = RuleList<Int>.new(3, best_order(sections) + last).estimated_cost()
  if least <= cost <= least + least / 100 { return true }
  Console.print("list {seed}: the order costs {cost}, and the best costs {least}")
  false
}

fn main() -> u8 {
  poor_count =
    List.filled_by(list_count, seed => is_good_enough(seed)).count(is_good => not is_good)
  Console.print("{poor_count} of {list_count} lists get an order over 1% dearer than the best")
  u8(poor_count > 0)
}
