// Moves the busy rules of a first-match list forward, and extracts a small front table of them,
// without changing any outcome.

pub module

import ./src/conflicts/blockers
import ./src/conflicts/conflicts
import ./src/front/front
import ./src/front_table as front_tables
import ./src/reordering/reordering
import ./src/rows/fairness
import ./src/rows/layout as layouts
import ./src/rows/row_table as row_tables
import ./src/rows/writing
import ./src/rules
import ./src/values

pub type Range = values.Range
pub type BackwardRange = values.BackwardRange
pub type Values = values.Values

pub type Count = rules.Count
pub type Rule<T: Owned + Copy + Equal> = rules.Rule<T>
pub type RuleList<T: Owned + Copy + Equal> = rules.RuleList<T>
pub type InvalidRules = rules.InvalidRules

pub type Blockers = blockers.Blockers

pub type Reordered<T: Owned + Copy + Equal> = reordering.Reordered<T>

pub type FrontTable<T: Owned + Copy + Equal> = front_tables.FrontTable<T>
pub type Entry<T: Owned + Copy + Equal> = front_tables.Entry<T>
pub type Verdict<T: Owned + Copy + Equal> = front_tables.Verdict<T>

pub type Field = layouts.Field
pub type FieldKind = layouts.FieldKind
pub type InvalidLayout = layouts.InvalidLayout
pub type FieldCounts = layouts.FieldCounts
pub type BadWidth = layouts.BadWidth
pub type RowTable<T: Owned + Copy + Equal> = row_tables.RowTable<T>
pub type Row<T: Owned + Copy + Equal> = writing.Row<T>
pub type InvalidRelease = row_tables.InvalidRelease

// Returns, for each rule, the positions of the earlier rules that have to stay above it, because
// they overlap it and have another outcome.
pub fn find_blockers<T: Owned + Copy + Equal>(list: RuleList<T>) -> List<Blockers> {
  claim conflicts.are_blockers(result, list.rules)

  conflicts.find_blockers(list)
}

// Returns the same rules in a cheaper order, or in the same order if it finds nothing cheaper.
pub fn reorder<T: Owned + Copy + Equal>(list: RuleList<T>) -> Reordered<T> {
  claim result.has_rules_of(list)
  claim reordering.keeps_conflicts_in_order(result.positions, list)
  claim rules.cost_of(result.list.rules) <= rules.cost_of(list.rules)
  claim every input: List<Int> {
    rules.outcome_of(result.list.rules, input) == rules.outcome_of(list.rules, input)
  }

  reordering.reorder(list)
}

// Returns a table of busy rules and their guards, with at most `capacity` entries in all. Give it
// the list on which the hits were counted. The table suits a reordered copy of that list too.
pub fn front_table<T: Owned + Copy + Equal>(list: RuleList<T>, capacity: Size) -> FrontTable<T> {
  claim result.field_count == list.field_count
  claim result.entries.size <= capacity
  claim every input: List<Int> {
    if front_tables.verdict_of(result.entries, input) is :answer(outcome) {
      rules.outcome_of(list.rules, input) == outcome
    }
  }

  // A table is worth at least as much as the busiest rule that needs no guard.
  claim result.answered_hits == front.hits_in(result.entries, list.rules)
  claim every position, rule in list.rules {
    if capacity > 0 and conflicts.is_unblocked(list.rules, position) {
      result.answered_hits >= rule.hits
    }
  }

  front.front_table(list, capacity)
}

// Returns a front table for a switch, whose rows each hold one range or one prefix in every field.
// It has at most `capacity` rows, guards included. Give it the list on which the hits were counted.
pub fn row_table<T: Owned + Copy + Equal>(
  list: RuleList<T>,
  layout: [Field],
  capacity: Size,
) -> RowTable<T> fails InvalidLayout {
  claim succeeds
    == (layout.size == list.field_count and every field in layout { 1 <= field.bits <= 63 })
  claim if succeeds { result.layout == layout and result.rows.size <= capacity }
  claim if succeeds { result.is_from(list) }  // So `release` accepts the list.
  claim if succeeds {
    every row in result.rows { layouts.can_hold(layout, row.ranges) }
  }

  claim if succeeds {
    result.answered_hits == rules.hits_of(result.held, list.rules)
  }

  // An answer is the full list's, and is only given within the layout.
  claim every input: List<Int> {
    if succeeds and fairness.verdict_of(result.rows, input) is :answer(outcome) {
      rules.outcome_of(list.rules, input) == outcome and layouts.is_within(layout, input)
    }
  }

  // No input within the layout is deferred if its first match is held.
  claim every input: List<Int> {
    if succeeds
        and layouts.is_within(layout, input)
        and fairness.verdict_of(result.rows, input) is :defer {
      every position in result.held { not rules.is_first_match(list.rules, input, position) }
    }
  }

  row_tables.row_table(list, layout, capacity)
}
