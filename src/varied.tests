// Random lists of any length, for comparing the fast code with the plain. A seed also chooses the
// list's character, such as how often its rules overlap and whether its counts tie.

import random { Rng }
import ./rules { Rule, RuleList }
import ./values { Range, Values }

type Style = prefixes | points | narrow | wide | scattered | extremes | key_edges
type Counts = falling | tied | sparse | equal | huge

data Field { style: Style, any_share: F64 }

const extremes: List<Int> = [
  Int.min_value(),
  Int.min_value() + 1,
  -1,
  0,
  1,
  Int.max_value() - 1,
  Int.max_value(),
]

// An outline holds values in 32 bits. These are at the ends and the middle of that range.
pub const key_edges: List<Int> = [
  -2,
  -1,
  0,
  1,
  0x7fff_ffff,
  0x8000_0000,
  0xffff_fffe,
  0xffff_ffff,
  1 << 32,
  (1 << 32) + 1,
]

fn pick<T: Copy>(choices: [T], edit rng: Rng) -> T { choices[rng.below(choices.size)] }

pub fn varied_list(seed: Int, count: Size) -> RuleList<Int> {
  var rng = random.new(seed)
  fields = List.filled_by(pick([0, 1, 1, 1, 2, 2, 2, 2, 3, 3, 5, 9], edit rng), _ => Field {
    style: pick(Style.all, edit rng),
    any_share: pick([0.0, 0.0, 0.02, 0.1, 0.1, 0.3, 0.9, 1.0], edit rng),
  })

  outcome_count = pick([2, 2, 3, 16, 1_000_000], edit rng)
  (hits, costs) = (pick(Counts.all, edit rng), pick(Counts.all, edit rng))
  RuleList<Int>.new(fields.size, List.filled_by(count, _ => Rule {
    conditions: fields.map(field => condition_of(field, count, edit rng)),
    outcome: rng.below(outcome_count),
    hits: count_of(hits, count, edit rng),
    cost: count_of(costs, count, edit rng),
  }))
}

fn condition_of(field: Field, count: Size, edit rng: Rng) -> Values {
  if rng.chance(field.any_share) { return Values.anything() }
  match field.style {
    :prefixes => {
      width = 1 << rng.below(12)
      low = rng.below(256 * count) / width * width
      Values.between(low, low + width - 1)
    }
    :points => Values.one_of(List.filled_by(1 + rng.below(2), _ => 2 * rng.below(12)))
    :narrow => {
      low = rng.below(4 * count) - count
      Values.between(low, low + rng.below(6))
    }
    :wide => Values.of_ranges([range_of(rng.below(10_000), rng.below(10_000))])
    :scattered => Values.one_of(List.filled_by(rng.below(8), _ => rng.below(8 * count)))
    :extremes => Values.of_ranges([range_of(pick(extremes, edit rng), pick(extremes, edit rng))])
    :key_edges => Values.one_of(List.filled_by(1 + rng.below(3), _ => pick(key_edges, edit rng)))
  }
}

fn range_of(a: Int, b: Int) -> Range { Range { low: min(a, b), high: max(a, b) } }

fn count_of(counts: Counts, rule_count: Size, edit rng: Rng) -> Int {
  match counts {
    :falling => 100_000 / (1 + rng.below(rule_count))
    :tied => 1 + rng.below(4)
    :sparse => rng.below(2) * rng.below(50)
    :equal => 1
    :huge => Int.max_value() / rule_count / (1 + rng.below(20))
  }
}

// Returns inputs at the ends of the rules' ranges, and just beyond them.
pub fn edge_inputs(list: RuleList<Int>, count: Size) -> List<List<Int>> {
  var rng = random.new(0)
  if list.rules.is_empty() { return [List.filled(list.field_count, 0)] }
  List.filled_by(count, _ => list.rules[rng.below(list.rules.size)].conditions.map(condition => {
    range = rng.choice(condition.ranges) else return 0
    pick([range.low, range.high], edit rng).saturating_add(pick([-1, 0, 0, 0, 0, 1], edit rng))
  }))
}

// Each rule in the first half blocks every rule in the second.
pub fn grid_list(count: Size) -> RuleList<Int> {
  RuleList<Int>.new(2, List.filled_by(count, n => {
    var conditions: List<Values> = [Values.exactly(n), Values.anything()]
    if n >= count / 2 { conditions.reverse() }
    Rule { conditions, outcome: Int(n >= count / 2), hits: n * n % 101 }
  }))
}

// A grid in which each rule of the second half is also blocked by a few others of that half. The
// first of those has the blocklist's outcome, and so isn't under it.
pub fn blocklist_above_rivals(count: Size) -> RuleList<Int> {
  RuleList<Int>.new(2, List.filled_by(count, n => {
    hits = n * n % 101
    if n < count / 2 {
      Rule { conditions: [Values.exactly(n), Values.anything()], outcome: 0, hits }
    } else {
      Rule { conditions: [Values.anything(), Values.exactly(n / 4)], outcome: n % 4, hits }
    }
  }))
}

// Each rule of the second third has a blocker of its own in the first, and the last third is
// blocked by most of both. That's more parents than are looked up, if the list is long.
pub fn tiered_list(count: Size) -> RuleList<Int> {
  third = count / 3
  RuleList<Int>.new(2, List.filled_by(count, n => {
    conditions: List<Values> = if n < 2 * third {
      [Values.exactly(n % third), Values.anything()]
    } else {
      [Values.between(n % 7, third), Values.exactly(n)]
    }

    Rule { conditions, outcome: min(n / third, 2), hits: n * n % 101 }
  }))
}

// Bans of a few sources, and services for any source, each on some ports. The seed chooses how
// alike the bans are, whether they have hits, and whether they all come first.
pub fn banned_services(seed: Int, count: Size) -> RuleList<Int> {
  var rng = random.new(seed)
  spans = List.filled_by(1 + rng.below(12), _ => range_of(rng.below(20), rng.below(20)))
  most_ban_hits = pick([0, 1, 30, 1000], edit rng)
  var rules = List.filled_by(count, _ => {
    if rng.chance(0.5) {
      ports = Values.one_of(List.filled_by(1 + rng.below(2), _ => rng.below(20)))
      return Rule { conditions: [Values.anything(), ports], outcome: 1, hits: rng.below(1000) }
    }

    ports = Values.of_ranges([pick(spans, edit rng)])
    hits = rng.below(most_ban_hits + 1)
    Rule { conditions: [Values.exactly(rng.below(count)), ports], outcome: 0, hits }
  })

  if rng.chance(0.5) { rules.sort_by(rule => rule.outcome) }
  RuleList<Int>.new(2, rules)
}
