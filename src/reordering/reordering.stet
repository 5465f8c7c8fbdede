// Reorders a rule list, so that its counted hits cost less to find.

import ../common/load { Load }
import ../conflicts/conflicts { conflict, overlap }
import ../plain/reordering as plain
import ../rules { RuleList, accepts, cost_of, is_arranged, outcome_of }
import ./merging { merge_sections }
import ./precedence { Precedence }
import ./search { cheaper_order }

// `positions[place]` is where `list.rules[place]` was in the list that was supplied.
pub data Reordered<T: Owned + Copy + Equal> { list: RuleList<T>, positions: List<Size> }

pub fn reorder<T: Owned + Copy + Equal>(list: RuleList<T>) -> Reordered<T> {
  claim result.has_rules_of(list)
  claim keeps_conflicts_in_order(result.positions, list)
  claim cost_of(result.list.rules) <= cost_of(list.rules)
  claim every input: List<Int> {
    outcome_of(result.list.rules, input) == outcome_of(list.rules, input)
  } by {
    outcome_is_unchanged(list, result, input)
  }

  tested claim same as plain.reorder

  positions = cheaper_positions(list)
  arranged = list.arranged(positions)
  if arranged.estimated_cost() > list.estimated_cost() { panic("the search raised the cost") }
  Reordered { list: arranged, positions }
}

// This is apart from `reorder`, so that the search's memory is free before the rules are copied.
// Nothing is proved about the search itself, so its answer is checked.
fn cheaper_positions<T: Owned + Copy + Equal>(list: RuleList<T>) -> List<Size> {
  claim has_each_once(result, list.rules.size) and keeps_conflicts_in_order(result, list)

  precedence = Precedence.new(list)
  loads = list.rules.map(rule => Load { hits: rule.hits, cost: rule.cost })
  positions = merge_sections(cheaper_order(loads, precedence), loads, precedence)
  if not precedence.allows(positions, list) {
    panic("the search lost a rule or swapped a conflict")
  }

  positions
}

// Each of the original rules is here once, unaltered, at the place that `positions` gives it.
pub spec fn Reordered.has_rules_of(self, original: RuleList<T>) -> Bool {
  @list.field_count == original.field_count
    and has_each_once(@positions, original.rules.size)
    and is_arranged(@list.rules, original.rules, @positions)
}

pub spec fn keeps_conflicts_in_order<T: Owned + Copy + Equal>(
  positions: [Size],
  original: RuleList<T>,
) -> Bool {
  every later, lower in positions {
    every earlier in 0..later {
      if lower < positions[earlier] < original.rules.size {
        not conflict(original.rules[lower], original.rules[positions[earlier]])
      }
    }
  }
}

// The list has each of the numbers in `0..count`, and nothing else.
pub spec fn has_each_once(positions: [Size], count: Int) -> Bool {
  positions.size == count
    and (every position in positions { position < count })
    and every position in 0..count {
      any found in positions { found == position }
    }
}

// If an input's first match has changed, then two rules that both match it have swapped. They
// overlap and don't conflict, so they have the same outcome.
pub proof fn outcome_is_unchanged<T: Owned + Copy + Equal>(
  list: RuleList<T>,
  reordered: Reordered<T>,
  input: [Int],
) {
  require reordered.has_rules_of(list), keeps_conflicts_in_order(reordered.positions, list)
  claim outcome_of(reordered.list.rules, input) == outcome_of(list.rules, input)

  if list.rules.find_where(rule => accepts(rule.conditions, input)) is some(before)
      and reordered.positions.find_where(position => position == before) is some(moved_to) {
    if reordered.list.rules.find_where(rule => accepts(rule.conditions, input)) is some(place) {
      after = reordered.positions[place]
      prove overlap(list.rules[before].conditions, list.rules[after].conditions)
    }
  }
}
