// A small table of busy rules, to try before the full list.

import ./matching/indexing { Matchable, patterns_of }
import ./matching/matcher { Matcher }
import ./rules { Count, accepts }
import ./values { Values }

// `defer` means that the full list has to be asked.
pub type Verdict<T: Owned + Copy + Equal> = answer(T) | defer

// An entry is a copy of one rule, or else a guard, whose verdict is `defer`. `positions` says which
// of the full list's rules it stands for.
pub data Entry<T: Owned + Copy + Equal> {
  conditions: List<Values>,
  verdict: Verdict<T>,
  positions: List<Size>,
}

Entry<T: Owned + Copy + Equal> is Matchable {
  fn pattern(self) -> [Values] { @conditions }
}

// The first entry that matches decides. `answered_hits` is the total of its rules' hits. It answers
// all of those, and may also answer some that were counted for other rules with the same outcomes.
pub type FrontTable<T: Owned + Copy + Equal> {
  pub readonly field_count: Size,
  pub readonly entries: List<Entry<T>>,
  pub readonly answered_hits: Count,
  matcher: Matcher,
}
  claim every entry in @entries { entry.conditions.size == @field_count }
  claim @matcher == Matcher.new(@entries)
  claim @matcher.indexes(patterns_of(@entries))

pub FrontTable is Equal

internal fn FrontTable.new(
  field_count: Size,
  take entries: List<Entry<T>>,
  answered_hits: Count,
) -> FrontTable<T> {
  require entries.all(entry => entry.conditions.size == field_count)
  claim result.field_count == field_count and identical(result.entries, old entries)
  claim result.answered_hits == answered_hits

  matcher = Matcher.new(entries)
  FrontTable { field_count, entries, answered_hits, matcher }
}

pub fn FrontTable.lookup(self, input: [Int]) -> Verdict<T> {
  require input.size == @field_count
  claim result == verdict_of(@entries, input)

  @entries[@matcher.first_match(@entries, input) else return :defer].verdict
}

pub spec fn verdict_of<T: Owned + Copy + Equal>(entries: [Entry<T>], input: [Int]) -> Verdict<T> {
  first = entries.find_where(entry => accepts(entry.conditions, input)) else return :defer
  entries[first].verdict
}
