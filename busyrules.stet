// Moves the busy rules of a first-match list forward, and extracts a small front table of them,
// without changing any outcome.

pub module

import bitset { BitSet }
import ./src/conflicts
import ./src/rules
import ./src/values

pub type Range = values.Range
pub type BackwardRange = values.BackwardRange
pub type Values = values.Values

pub type Count = rules.Count
pub type Rule<T: Owned + Copy + Equal> = rules.Rule<T>
pub type RuleList<T: Owned + Copy + Equal> = rules.RuleList<T>
pub type InvalidRules = rules.InvalidRules

// Returns, for each rule, the positions of the earlier rules that have to stay above it, because
// they overlap it and have another outcome.
pub fn find_blockers<T: Owned + Copy + Equal>(list: RuleList<T>) -> List<BitSet> {
  claim conflicts.are_blockers(result, list.rules)

  conflicts.find_blockers(list)
}
