// Moves the busy rules of a first-match list forward, and extracts a small front table of them,
// without changing any outcome.

pub module

import ./src/values

pub type Range = values.Range
pub type BackwardRange = values.BackwardRange
pub type Values = values.Values
