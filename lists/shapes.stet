// Long lists of several awkward shapes.

import busyrules { Rule, RuleList, Values }
import random

// - firewall: hosts and ports of mixed widths
// - disjoint: no rule overlaps another
// - chain: each rule conflicts with the one before it
// - grid: each rule in the first half blocks every rule in the second
// - dense: wide ranges, of which nearly half overlap
// - blocklist: a grid in which the rules of the second half also block each other
pub type Shape = firewall | disjoint | chain | grid | dense | blocklist

pub fn list_of(shape: Shape, count: Size, edit rng: random.Rng) -> RuleList<Int> {
  RuleList<Int>.new(2, List.filled_by(count, n => rule_of(shape, n, count, edit rng)))
}

fn rule_of(shape: Shape, n: Int, count: Int, edit rng: random.Rng) -> Rule<Int> {
  (x, y, outcome) = match shape {
    :firewall => (block(24, edit rng), block(16, edit rng), rng.below(2))
    :disjoint => (Values.anything(), Values.exactly(n), n)
    :chain => (Values.between(n, n + 1), Values.between(n, n + 1), n)
    :grid | :blocklist if n < count / 2 => (Values.exactly(2 * n), Values.between(0, count), 0)
    :grid => (Values.between(0, count), Values.exactly(n), 1)
    :blocklist => (Values.between(0, count), Values.exactly(rng.below(count / 8 + 1)), n % 3)
    :dense => (wide_range(edit rng), wide_range(edit rng), rng.below(4))
  }

  Rule {
    conditions: [x, y],
    outcome,
    hits: 1_000_000_000 / (1 + rng.below(count)),
    cost: 1 + rng.below(4),
  }
}

// The numbers of this many bits that have some prefix.
fn block(bits: Int, edit rng: random.Rng) -> Values {
  width = 1 << rng.below(bits + 1)
  low = rng.below(1 << bits) / width * width
  Values.between(low, low + width - 1)
}

fn wide_range(edit rng: random.Rng) -> Values {
  (a, b) = (rng.below(1_000_000), rng.below(1_000_000))
  Values.between(min(a, b), max(a, b))
}
