// Finds the rules that accept all of each interval, without visiting every interval that a range
// covers.

import ../common/intervals { Intervals }
import ../common/words { flip_all, flip_bit, is_in, no_rules }
import ../values { Range, are_apart }

// `conditions` has each rule's ranges, and `bounds` has each interval's.
pub fn filling_rules(
  conditions: [[Range]],
  intervals: Intervals,
  bounds: [Range],
) -> List<List<u64>> {
  proved require intervals.have_bounds(bounds), every ranges in conditions { are_apart(ranges) }
  claim result.size == bounds.size
  claim every at, set in result {
    every rule: Int {
      is_in(set, rule) == (0 <= rule < conditions.size and fill(conditions[rule], bounds, at))
    }
  }

  // At first, a set only says which rules differ from the interval before.
  var sets = List.filled(bounds.size, no_rules(conditions.size))
  for rule, ranges in conditions {
    invariant every at, set in sets {
      every done: Int {
        is_in(set, done) == (0 <= done < rule and change_at(conditions[done], bounds, at))
      }
    }

    flip_changes(edit sets, rule, ranges, intervals, bounds)
  }

  spec changes = sets
  for next in 1..sets.size {
    invariant every at in next..sets.size { sets[at] == changes[at] }
    invariant every at in 0..next {
      every rule: Int {
        is_in(sets[at], rule)
          == (0 <= rule < conditions.size and fill(conditions[rule], bounds, at))
      }
    }

    flip_all(edit sets[next], sets[next - 1])
  }

  sets
}

inline fn flip_changes(
  edit sets: [List<u64>],
  rule: Size,
  ranges: [Range],
  intervals: Intervals,
  bounds: [Range],
) {
  proved require intervals.have_bounds(bounds) and are_apart(ranges) and sets.size == bounds.size
  claim every at, set in sets {
    every other: Int {
      is_in(set, other)
        == (is_in((old sets)[at], other) != (other == rule and change_at(ranges, bounds, at)))
    }
  }

  for done, range in ranges {
    (first, end) = filled_span(range, intervals, bounds)

    // A rule's ranges are apart, so no two of them fill the same interval.
    prove every at in -1..bounds.size {
      fill(ranges[..done + 1], bounds, at)
        == (fill(ranges[..done], bounds, at) != (first <= at < end))
    }

    if first == end { continue }
    flip_bit(edit sets[first], rule)
    if end < sets.size { flip_bit(edit sets[end], rule) }
  }
}

// Returns the first interval that the range fills, and the one after its last.
inline fn filled_span(range: Range, intervals: Intervals, bounds: [Range]) -> (Size, Size) {
  proved require intervals.have_bounds(bounds)
  claim result.0 <= result.1 <= bounds.size
  claim every at, bound in bounds { range.contains(bound) == (result.0 <= at < result.1) }

  var (first, end) = intervals.span_of(range)
  if not range.contains(bounds[first]) { first += 1 }
  if first < end and not range.contains(bounds[end - 1]) { end -= 1 }
  (first, end)
}

pub spec fn fill(ranges: [Range], bounds: [Range], at: Int) -> Bool {
  opaque

  0 <= at < bounds.size and any range in ranges { range.contains(bounds[at]) }
}

spec fn change_at(ranges: [Range], bounds: [Range], at: Int) -> Bool {
  fill(ranges, bounds, at) != fill(ranges, bounds, at - 1)
}
