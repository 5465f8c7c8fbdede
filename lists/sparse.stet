// Lists of any length, in which nearly every rule conflicts with just a few earlier ones.

import busyrules { Rule, RuleList, Values }
import random
import ./networks { routes }

pub fn routes_with_busy_default(count: Size) -> RuleList<Int> {
  var rng = random.new(1), rules = routes(count, edit rng)
  rules[count - 1].hits = 20_000_000
  RuleList<Int>.new(1, rules)
}

pub fn ranges_with_exceptions(count: Size) -> RuleList<Int> {
  var rng = random.new(1)
  RuleList<Int>.new(1, List.filled_by(count, n => Rule {
    conditions: [Values.between(n / 2 * 10, n / 2 * 10 + n % 2 * 5)],
    outcome: n % 2,
    hits: n % 2 * 1_000_000_000 / (1 + rng.below(count)),
  }))
}

pub fn services_below_shared_guards(count: Size) -> RuleList<Int> {
  var rng = random.new(1)
  RuleList<Int>.new(3, List.filled_by(count, n => {
    if n < 20 {
      conditions: List<Values> = [Values.exactly(n), Values.anything(), Values.between(0, 1000 + n)]
      return Rule { conditions, outcome: 0, hits: 0 }
    }

    (port, top_hits) = if n % 2 == 0 { (443, 1_000_000_000) } else { (8080, 200_000_000) }
    Rule {
      conditions: [Values.anything(), Values.exactly(n), Values.exactly(port)],
      outcome: 1,
      hits: top_hits / (1 + rng.below(count)),
    }
  }))
}

// Each rule overlaps only a few others, apart from a catch-all. The seed chooses how many, and how
// the rules are ordered and their hits shared out.
pub fn sparse_list(seed: Int, count: Size) -> RuleList<Int> {
  var rng = random.new(seed)
  (reach, outcome_count, idle_share) = (seed % 4, 2 + rng.below(3), F64(rng.below(3)) / 4.0)
  (ordering, catch_all_rank) = (rng.below(3), [1, count / 8, count][rng.below(3)])
  other_fields = List.filled(rng.below(2), Values.anything())

  var rules = List.filled_by(count, n => Rule {
    conditions: [Values.between(n, n + rng.below(reach + 1))] + other_fields,
    outcome: rng.below(outcome_count),
    hits: if rng.chance(idle_share) { 0 } else { 1_000_000_000 / (1 + rng.below(count)) },
  })

  if ordering == 1 { rng.shuffle(edit rules) }
  if ordering == 2 { rules.sort_by(rule => rule.outcome) }
  rules.push(Rule {
    conditions: [Values.anything()] + other_fields,
    outcome: 0,
    hits: 1_000_000_000 / catch_all_rank,
  })

  RuleList<Int>.new(1 + other_fields.size, rules)
}
