// Lists whose rules have many fields, or many ranges.

import busyrules { Rule, RuleList, Values }
import random

// Each rule tests three fields for a yes or a no, as in a decision list.
pub fn decision_list(field_count: Size) -> RuleList<Int> {
  var rng = random.new(1)
  RuleList<Int>.new(field_count, List.filled_by(1100, _ => {
    var conditions = List.filled(field_count, Values.anything())
    for _ in 0..3 {
      conditions[rng.below(field_count)] = Values.exactly(rng.below(2))
    }

    Rule { conditions, outcome: rng.below(2), hits: rng.below(1000) }
  }))
}

// The seed chooses whether `scale` multiplies the fields or the ranges in each condition, and how
// many conditions are left open.
pub fn wide_list(seed: Int, scale: Size) -> RuleList<Int> {
  var rng = random.new(seed)
  (field_count, range_count) = if seed % 2 == 0 { (32 * scale, 1) } else { (2, 8 * scale) }
  any_share = [0.0, 0.5, 0.99][seed / 2 % 3]
  RuleList<Int>.new(field_count, List.filled_by(1100, _ => Rule {
    conditions: List.filled_by(field_count, _ => {
      if rng.chance(any_share) { return Values.anything() }
      Values.one_of(List.filled_by(range_count, _ => rng.below(1 << 30)))
    }),
    outcome: rng.below(2),
    hits: rng.below(1000),
  }))
}
