// Finds the rules that overlap a condition in one field, 64 at a time. The field's values are cut
// into buckets, each of which has the ends of only a small share of the rules.

import sorted/numbers { sort_ints }
import ../common/intervals { Intervals, add_ends }
import ../common/words { is_clear, is_in }
import ../values { Range, are_apart, covers, meet }
import ./bucket { Bucket }
import ./whole_intervals { filling_rules }

const most_cuts = 96
const fewest_ends_per_cut = 16

// `conditions` has each rule's ranges in this field.
pub type Buckets {
  intervals: Intervals,
  buckets: List<Bucket>,
  pub readonly conditions: ProofOnly<List<List<Range>>>,
}
  claim are_laid_out(@buckets, @intervals)
  claim describe(@buckets, @conditions)

pub fn Buckets.new(conditions: [[Range]]) -> Buckets {
  proved require every ranges in conditions { are_apart(ranges) }
  claim result.conditions == conditions

  intervals = even_cuts(conditions)
  var buckets = filled_buckets(conditions, intervals)
  for rule, ranges in conditions {
    for at in 0..ranges.size { add_range(edit buckets, intervals, conditions, rule, at) }
  }

  Buckets { intervals, buckets, conditions: proof_only(conditions) }
}

// A value that many rules name, such as a usual port, gets a bucket to itself.
fn even_cuts(conditions: [[Range]]) -> Intervals {
  var ends = List<Int>()
  for ranges in conditions { add_ends(edit ends, ranges) }
  sort_ints(edit ends)
  Intervals(ends.chunks(max(ends.size.ceil_div(most_cuts), fewest_ends_per_cut)).map(run => run[0]))
}

fn filled_buckets(conditions: [[Range]], intervals: Intervals) -> List<Bucket> {
  proved require every ranges in conditions { are_apart(ranges) }
  claim are_laid_out(result, intervals) and are_built(result, conditions, 0, 0)

  bounds = intervals.bounds()
  fillings = filling_rules(conditions, intervals, bounds)
  List.filled_by(bounds.size, at => Bucket(bounds[at], fillings[at]))
}

// A range fills all the buckets between its first and its last.
inline fn add_range(
  edit buckets: [Bucket],
  intervals: Intervals,
  conditions: [[Range]],
  rule: Size,
  at: Size,
) {
  proved require are_laid_out(buckets, intervals) and are_built(buckets, conditions, rule, at)
  claim are_laid_out(buckets, intervals) and are_built(buckets, conditions, rule, at + 1)

  range = conditions[rule][at]
  (first, end) = intervals.span_of(range)
  buckets[first].add(range, rule)
  if end - 1 > first { buckets[end - 1].add(range, rule) }
}

// Finds the rules that overlap these ranges. `found` may stop short of the list's end.
pub simd fn Buckets.find_overlapping(self, ranges: [Range], edit found: [u64]) {
  proved require are_apart(ranges) and is_clear(found)
  claim every rule in 0..64 * found.size {
    is_in(found, rule) == (rule < @conditions.size and meet(@conditions[rule], ranges))
  }

  var next_bucket = 0
  for at, range in ranges {
    invariant next_bucket
      == if at == 0 { 0 } else { @intervals.interval_of(ranges[at - 1].high) + 1 }
    invariant every rule in 0..64 * found.size {
      is_in(found, rule) == @meet_before(next_bucket, rule, ranges)
    }

    (first, end) = @intervals.span_of(range)
    start = max(first, next_bucket)
    for bucket in start..end {
      invariant every rule in 0..64 * found.size {
        is_in(found, rule) == @meet_before(bucket, rule, ranges)
      }

      proof one_more_bucket(self, ranges, at, bucket)
      @buckets[bucket].add_overlapping(ranges[at..], edit found)
    }

    next_bucket = end
  }
}

spec fn are_laid_out(buckets: [Bucket], intervals: Intervals) -> Bool {
  buckets.size == intervals.count()
    and every at, bucket in buckets { intervals.is_range_of(at, bucket.values) }
}

spec fn describe(buckets: [Bucket], conditions: [[Range]]) -> Bool {
  opaque

  every bucket in buckets {
    every rule: Int {
      every value: Int {
        bucket.has(rule, value)
          == (bucket.values.holds(value)
            and 0 <= rule < conditions.size
            and covers(conditions[rule], value))
      }
    }
  }
}

// The buckets have the ranges that fill them, and all that come before range `next` of `next_rule`.
spec fn are_built(buckets: [Bucket], conditions: [[Range]], next_rule: Int, next: Int) -> Bool {
  opaque

  every bucket in buckets {
    bucket.is_ready_for(next_rule) and every rule: Int {
      every value: Int {
        bucket.has(rule, value)
          == (bucket.values.holds(value)
            and 0 <= rule < conditions.size
            and any at, range in conditions[rule] {
              range.holds(value)
                and (range.contains(bucket.values)
                  or rule < next_rule
                  or (rule == next_rule and at < next))
            })
      }
    }
  }
}

// The rule shares a value with the ranges in some bucket before `end`.
spec fn Buckets.meet_before(self, end: Int, rule: Int, ranges: [Range]) -> Bool {
  opaque

  0 <= rule < @conditions.size and any value: Int {
    @intervals.interval_of(value) < end
      and covers(@conditions[rule], value)
      and covers(ranges, value)
  }
}

proof fn one_more_bucket(all: Buckets, ranges: [Range], at: Int, bucket: Int) {
  require are_apart(ranges), 0 <= at < ranges.size
  require at == 0 or all.intervals.interval_of(ranges[at - 1].high) < bucket
  require all.intervals.interval_of(ranges[at].low)
    <= bucket
    <= all.intervals.interval_of(ranges[at].high)
  claim are_apart(ranges[at..]) and ranges[at].overlaps(all.buckets[bucket].values)
  claim every rule: Int {
    all.meet_before(bucket + 1, rule, ranges)
      == (all.meet_before(bucket, rule, ranges) or all.buckets[bucket].meets(rule, ranges[at..]))
  }
}
