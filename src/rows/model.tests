// A slow model of a switch's rows, which calls none of the code that makes them.

import random
import ../front_table { Verdict }
import ../rules { Rule, RuleList }
import ../values { Range, Values }
import ./layout { Field, FieldKind }
import ./writing { Row }

pub fn model_pieces(field: Field, condition: Values) -> List<Range> {
  largest = Int((u64(1) << field.bits) - 1)
  if field.kind is :prefix {
    return prefixes_in(Range { low: 0, high: largest }, condition)
  }

  within = condition.ranges.filter(range => range.high >= 0 and range.low <= largest)
  within.map(range => Range { low: max(range.low, 0), high: min(range.high, largest) })
}

// Halves a block until the condition has all of it or none.
fn prefixes_in(block: Range, condition: Values) -> List<Range> {
  if not meets(block, condition) { return [] }
  if condition.ranges.any(range => range.contains(block)) { return [block] }
  middle = block.low + (block.high - block.low) / 2
  prefixes_in(Range { low: block.low, high: middle }, condition)
    + prefixes_in(Range { low: middle + 1, high: block.high }, condition)
}

pub fn meets(piece: Range, condition: Values) -> Bool {
  condition.ranges.any(range => range.low <= piece.high and piece.low <= range.high)
}

pub fn model_regions(layout: [Field], conditions: [Values]) -> List<List<Range>> {
  if layout.is_empty() { return [[]] }
  rests = model_regions(layout[1..], conditions[1..])
  model_pieces(layout[0], conditions[0]).flat_map(piece => rests.map(rest => [piece] + rest))
}

pub fn region_meets(region: [Range], conditions: [Values]) -> Bool {
  region.size.all_below(at => meets(region[at], conditions[at]))
}

// At most two of its fields hold prefixes, so that the model can write out every rule's rows.
pub fn drawn_layout(seed: Int, field_count: Size) -> List<Field> {
  var rng = random.new(~seed)
  var layout = List.filled_by(field_count, at => Field {
    bits: [1, 2, 5, 8, 16, 32, 63][rng.below(7)],
    kind: if at < 2 and rng.chance(0.7) { :prefix } else { :range },
  })

  rng.shuffle(edit layout)
  layout
}

// The rows of a table that holds these rules, with its guards placed as NOTES.md says.
pub fn model_rows(rules: [Rule<Int>], layout: [Field], held: [Size]) -> List<Row<Int>> {
  var rows = List<Row<Int>>()
  for position in held {
    rule = rules[position]
    for earlier in 0..position {
      if rules[earlier].outcome == rule.outcome or held.has(earlier) { continue }
      for ranges in model_regions(layout, rules[earlier].conditions) {
        if not region_meets(ranges, rule.conditions) { continue }
        if rows.find_where(row => row.ranges == ranges) is some(at) {
          if rows[at].verdict is :defer { rows[at].positions.push_unique(earlier) }
        } else {
          rows.push(Row { ranges, verdict: :defer, positions: [earlier] })
        }
      }
    }

    for ranges in model_regions(layout, rule.conditions) {
      rows.push(Row { ranges, verdict: :answer(rule.outcome), positions: [position] })
    }
  }

  for edit row in rows { row.positions.sort() }
  rows
}

pub fn try_in_turn(rows: [Row<Int>], input: [Int]) -> Verdict<Int> {
  for row in rows {
    if input.size.all_below(at => row.ranges[at].low <= input[at] <= row.ranges[at].high) {
      return row.verdict
    }
  }

  :defer
}

// Two fields of up to three bits, so that rules often overlap and have equal rows, and a test can
// try every input. Conditions and inputs reach beyond the layout.
pub fn small_switch(seed: Int, count: Size) -> (RuleList<Int>, List<Field>) {
  var rng = random.new(seed)
  rules = List.filled_by(count, _ => Rule {
    conditions: List.filled_by(2, _ => small_values(edit rng)),
    outcome: rng.below(3),
    hits: if rng.chance(0.2) { 0 } else { 1 + rng.below(1000) },
  })

  layout = List.filled_by(2, _ => Field {
    bits: [1, 2, 3, 3, 3][rng.below(5)],
    kind: FieldKind.all[rng.below(2)],
  })

  (RuleList<Int>.new(2, rules), layout)
}

fn small_values(edit rng: random.Rng) -> Values {
  if rng.chance(0.2) { return Values.anything() }
  Values.of_ranges(List.filled_by([0, 1, 1, 1, 1, 2, 2, 3][rng.below(8)], _ => {
    low = rng.below(9) - 1
    Range { low, high: low + rng.below(4) }
  }))
}

pub const small_inputs: List<[Int; 2]> = List.filled_by(100, n => [n / 10 - 1, n % 10 - 1])

// The verdict is the full list's or a deferral. It's an answer if the input is within the layout
// and its first match is held, and a deferral if it's outside.
pub fn is_fair(
  verdict: Verdict<Int>,
  input: [Int],
  rules: [Rule<Int>],
  layout: [Field],
  held: [Size],
) -> Bool {
  first = rules.find_where(rule => rule.matches(input)) else return verdict == :defer
  if layout.size.any_below(at => input[at] >> layout[at].bits != 0) { return verdict == :defer }
  verdict == :answer(rules[first].outcome) or (verdict == :defer and not held.has(first))
}
