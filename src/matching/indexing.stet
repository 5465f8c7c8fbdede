// What the parts of an index share. They see a rule as just its pattern, which is its list of
// conditions.

import ../common/intervals { Intervals, add_ends, has_ends }
import ../rules { accepts, all_hold }
import ../values { Values }

// A list's rule, a front table's entry or a row table's row.
pub trait Matchable { pattern(self) -> [Values] }

pub fn matches_at<R: Matchable>(items: [R], position: Size, input: [Int]) -> Bool {
  claim result == is_match(patterns_of(items), position, input)

  all_hold(items[position].pattern(), input)
}

// Cuts a field's values wherever a range of one of these rules starts or ends.
pub fn intervals_for(patterns: [[Values]], positions: [u32], field: Size) -> Intervals {
  claim every position in positions {
    has_field(patterns, position, field) and result.suit(patterns[position][field].ranges)
  }

  var ends = List<Int>()
  for at, position in positions {
    invariant every done in positions[..at] {
      has_field(patterns, done, field) and has_ends(ends, patterns[done][field].ranges)
    }

    add_ends(edit ends, patterns[position][field].ranges)
  }

  Intervals(ends)
}

pub spec fn patterns_of<R: Matchable>(items: [R]) -> [[Values]] {
  opaque

  claim result.size == items.size

  items.map(item => item.pattern())
}

pub spec fn ascend(positions: [u32]) -> Bool {
  every later in 0..positions.size {
    every earlier in 0..later { positions[earlier] < positions[later] }
  }
}

pub spec fn have_fields(patterns: [[Values]], count: Int) -> Bool {
  every pattern in patterns { pattern.size == count }
}

pub spec fn has_field(patterns: [[Values]], position: Int, field: Int) -> Bool {
  0 <= position < patterns.size and 0 <= field < patterns[position].size
}

// The rule at this position accepts the value in one field.
pub spec fn takes(patterns: [[Values]], field: Int, position: Int, value: Int) -> Bool {
  has_field(patterns, position, field) and patterns[position][field].holds(value)
}

pub spec fn is_match(patterns: [[Values]], position: Int, input: [Int]) -> Bool {
  opaque

  0 <= position < patterns.size and accepts(patterns[position], input)
}

// `found` is `limit` or an earlier match, and none of these positions matches before it.
pub spec fn is_first_of(
  positions: [u32],
  patterns: [[Values]],
  input: [Int],
  limit: Int,
  found: Int,
) -> Bool {
  (found == limit or (found < limit and is_match(patterns, found, input)))
    and every position in positions { position >= found or not is_match(patterns, position, input) }
}
