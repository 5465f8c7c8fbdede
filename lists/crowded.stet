// Long lists in which many rules overlap.

import busyrules { Rule, RuleList, Values }
import random
import ./networks { firewall }

const rule_count = 30_000

pub fn firewall_with_denies_first() -> RuleList<Int> {
  var rng = random.new(1), rules = firewall(rule_count, 0.3, edit rng)
  rules[..rule_count - 1].sort_by(rule => rule.outcome)
  RuleList<Int>.new(5, rules)
}

// An allowlist, a blocklist and some services, each of which looks at a field of its own.
pub fn three_tiers() -> RuleList<Int> {
  RuleList<Int>.new(3, List.filled_by(rule_count, n => {
    tier = 3 * n / rule_count
    var conditions = List.filled(3, Values.anything())
    conditions[tier] = Values.exactly(n)
    Rule { conditions, outcome: tier % 2, hits: n * n % 101 }
  }))
}

// Each ban has its own range of ports, so no two can share a guard, and no service fits in a table.
pub fn services_below_unlike_bans() -> RuleList<Int> {
  var rng = random.new(1)
  RuleList<Int>.new(2, List.filled_by(rule_count, n => {
    if n < rule_count / 2 {
      ports = Values.between(rng.below(1000), 1000 + rng.below(1000))
      Rule { conditions: [Values.exactly(n), ports], outcome: 0, hits: rng.below(10) }
    } else {
      port = Values.exactly(500 + rng.below(1000))
      Rule { conditions: [Values.anything(), port], outcome: 1, hits: 1000 + rng.below(1000) }
    }
  }))
}

// The seed chooses how wide the rules are, how many outcomes there are, whether each outcome's
// rules are together, and whether the later outcomes are the busier.
pub fn crowded_list(seed: Int) -> RuleList<Int> {
  var rng = random.new(seed)
  (widest, is_grouped) = (1_000_000 >> rng.below(3), seed % 3 > 0)
  (outcome_count, gain) = (2 + seed % 2, 1000 * rng.below(2))

  var rules = List.filled_by(rule_count, _ => {
    lows = [rng.below(1_000_000), rng.below(1_000_000)]
    outcome = rng.below(outcome_count)
    Rule {
      conditions: lows.map(low => Values.between(low, low + rng.below(widest))),
      outcome,
      hits: rng.below(10) + gain * outcome,
    }
  })

  if is_grouped { rules.sort_by(rule => rule.outcome) }
  RuleList<Int>.new(2, rules)
}
