// Small rule lists for the tests, and a model of them that calls none of the package's code.

import random
import ./rules { Count, Rule, RuleList }
import ./values { Values }

pub type Action = allow | deny | log

// With two fields of four values each, rules often overlap and a test can try every input.
pub type Digit = Int where 0 <= it <= 3
pub type SmallCost = Int where 0 <= it <= 5

pub data Sketch { xs: [Digit; 2], ys: [Digit; 2], action: Action, hits: u16, cost: SmallCost }

pub const all_inputs: List<[Int; 2]> = List.filled_by(16, n => [n / 4, n % 4])

pub fn Sketch.takes(self, input: [Int]) -> Bool {
  @xs.any(x => x == input[0]) and @ys.any(y => y == input[1])
}

pub fn model_outcome(sketches: [Sketch], input: [Int]) -> Action? {
  sketches.first_where(sketch => sketch.takes(input))?.action
}

pub fn model_conflict(a: Sketch, b: Sketch) -> Bool {
  a.action != b.action and all_inputs.any(input => a.takes(input) and b.takes(input))
}

// Gives each rule the hits that it gets if `all_inputs[n]` arrives `traffic[n]` times.
pub fn counted(sketches: [Sketch], traffic: [u8; 16]) -> List<Sketch> {
  var tallied = sketches.map(sketch => Sketch { ..sketch, hits: 0 })
  for n, input in all_inputs {
    if sketches.find_where(sketch => sketch.takes(input)) is some(first) {
      tallied[first].hits += traffic[n]
    }
  }

  tallied
}

pub fn random_sketches(seed: Int, count: Size) -> List<Sketch> {
  var rng = random.new(seed)
  List.filled_by(count, _ => Sketch {
    xs: [rng.below(4), rng.below(4)],
    ys: [rng.below(4), rng.below(4)],
    action: Action.all[rng.below(3)],
    hits: u16(rng.below(1000)),
    cost: rng.below(6),
  })
}

pub fn list_of(sketches: [Sketch]) -> RuleList<Action> {
  RuleList<Action>.new(2, sketches.map(sketch => Rule {
    conditions: [values_of(sketch.xs), values_of(sketch.ys)],
    outcome: sketch.action,
    hits: sketch.hits,
    cost: sketch.cost,
  }))
}

fn values_of(digits: [Digit]) -> Values { Values.one_of(digits.map(digit => Int(digit))) }

// A rule over one field.
pub fn span(
  low: Int,
  high: Int,
  outcome: Action,
  hits: Count = 0,
  cost: Count = 1,
) -> Rule<Action> {
  Rule { conditions: [Values.between(low, high)], outcome, hits, cost }
}

pub fn spans(take rules: List<Rule<Action>>) -> RuleList<Action> { RuleList<Action>.new(1, rules) }
