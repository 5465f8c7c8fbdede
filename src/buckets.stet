// Finds the rules that overlap a condition in one field, 64 at a time. The field's values are cut
// into buckets, each of which has the ends of only a small share of the rules.

import masks { bitmask_x16 }
import sorted/numbers { sort_ints }
import ./intervals { Intervals, add_ends }
import ./values { Range, Values }
import ./words { each_bit, flip_bit, set_bit, unite, words_for }

const most_cuts = 96
const fewest_ends_per_cut = 16

// The parts of 16 ranges that lie in one bucket, and don't fill it. Spare ones are backward.
data Pieces {
  lows: [Int; 16] = [Int.max_value(); 16],
  highs: [Int; 16] = [Int.min_value(); 16],
  rules: [u32; 16] = [0; 16],
}

// `filling` has the rules that accept all of the bucket, and `touching` those that accept any of
// it.
data Bucket {
  values: Range,
  filling: List<u64>,
  touching: List<u64>,
  pieces: List<Pieces> = [],
  piece_count: Size = 0,
}

pub type Buckets { intervals: Intervals, buckets: List<Bucket> }

// `conditions` has each rule's ranges in this field.
pub fn Buckets.new(conditions: [[Range]]) -> Buckets {
  intervals = even_cuts(conditions)
  empty = List.filled(words_for(conditions.size), u64(0))
  var buckets = List.filled_by(intervals.count(), at => Bucket {
    values: intervals.range_of(at),
    filling: empty,
    touching: empty,
  })

  // At first, `filling` only says which rules differ from the bucket before.
  for rule, ranges in conditions {
    for range in ranges {
      var (first, end) = intervals.span_of(range)
      if buckets[first].try_add_piece(range, rule) { first += 1 }
      if first < end and buckets[end - 1].try_add_piece(range, rule) { end -= 1 }
      if first == end { continue }
      flip_bit(edit buckets[first].filling, rule)
      if edit buckets.get(end) is some(after) { flip_bit(edit after.filling, rule) }
    }
  }

  var filling = empty
  for edit bucket in buckets {
    for word in 0..filling.size {
      filling[word] ^= bucket.filling[word]
      bucket.filling[word] = filling[word]
      bucket.touching[word] |= filling[word]
    }
  }

  Buckets { intervals, buckets }
}

// A value that many rules name, such as a usual port, gets a bucket to itself.
fn even_cuts(conditions: [[Range]]) -> Intervals {
  var ends = List<Int>()
  for ranges in conditions { add_ends(edit ends, ranges) }
  sort_ints(edit ends)
  Intervals(ends.chunks(max(ends.size.ceil_div(most_cuts), fewest_ends_per_cut)).map(run => run[0]))
}

fn Bucket.is_filled_by(self, range: Range) -> Bool {
  range.low <= @values.low and @values.high <= range.high
}

// Returns false if the range fills the bucket.
fn Bucket.try_add_piece(edit self, range: Range, rule: Size) -> Bool {
  if @is_filled_by(range) { return false }
  lane = @piece_count % 16
  if lane == 0 { @pieces.push(Pieces {}) }
  edit pieces = @pieces[@piece_count / 16]
  pieces.lows[lane] = max(range.low, @values.low)
  pieces.highs[lane] = min(range.high, @values.high)
  pieces.rules[lane] = u32(rule)
  @piece_count += 1
  set_bit(edit @touching, rule)
  true
}

// Keeps only the rules that overlap the condition, and returns false if that leaves none. `rules`
// may stop short of the list's end. `scratch` has to be clear, and is left so.
pub simd fn Buckets.keep_overlapping(
  self,
  condition: Values,
  edit rules: [u64],
  edit scratch: [u64],
) -> Bool {
  require scratch.size == rules.size

  var next_bucket = 0
  for at, range in condition.ranges {
    (first, end) = @intervals.span_of(range)
    for bucket in @buckets[max(first, next_bucket)..end] {
      if bucket.is_filled_by(range) {
        unite(edit scratch, bucket.touching[..scratch.size])
      } else {
        unite(edit scratch, bucket.filling[..scratch.size])
        bucket.add_pieces(condition.ranges[at..], edit scratch)
      }
    }

    next_bucket = end
  }

  var any_left: u64 = 0
  for word in 0..rules.size {
    rules[word] &= scratch[word]
    any_left |= rules[word]
    scratch[word] = 0
  }

  any_left != 0
}

// Adds the rules whose pieces overlap these ascending ranges, the first of which is in the bucket.
inline fn Bucket.add_pieces(self, ranges: [Range], edit rules: [u64]) {
  inside = ranges[..ranges.partition_point(range => range.low <= @values.high)]
  (low, high) = (inside[0].low, inside[inside.size - 1].high)
  for group, pieces in @pieces {
    if pieces.rules[0] / 64 >= rules.size { break }
    near = bitmask_x16(lane => (pieces.lows[lane] <= high) & (low <= pieces.highs[lane]))
    each_bit(near, lane => {
      rule = pieces.rules[lane]
      if 16 * group + lane >= @piece_count or rule / 64 >= rules.size { return }
      nearest = inside[inside.partition_point(range => range.high < pieces.lows[lane])]
      if nearest.low <= pieces.highs[lane] { set_bit(edit rules, rule) }
    })
  }
}
