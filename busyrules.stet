// Moves the busy rules of a first-match list forward, and extracts a small front table of them,
// without changing any outcome.

pub module

import ./src/rules
import ./src/values

pub type Range = values.Range
pub type BackwardRange = values.BackwardRange
pub type Values = values.Values

pub type Count = rules.Count
pub type Rule<T: Owned + Copy + Equal> = rules.Rule<T>
pub type RuleList<T: Owned + Copy + Equal> = rules.RuleList<T>
pub type InvalidRules = rules.InvalidRules
