// Files rules by one field in which they seldom overlap, such as an address. An input's value in
// that field then leaves only a few of them to try, however many there are.

import sorted/numbers { sort_ints }
import ../common/filing { Filed, Filing, is_filed }
import ../common/intervals { Intervals, add_ends }
import ../values { Range, Values, covers }
import ./indexing { Matchable, ascend, have_fields, is_match, matches_at, patterns_of, takes }
import ./outline { Packing, Outline, outline_is_right }

// A rule is left for another part of the index if one of its ranges covers more intervals than
// this, since it would be stored for each. So is one that shares an interval with too many others.
const widest_span = 64
const most_candidates = 24

// A crowd is thinned by its widest rules first, as the narrow ones may then have room.
const crowded_spans: List<Int> = [32, 16, 8, 4, 2, 1]

// An interval runs over this many of the rules' ends. That gives it a few more candidates, but
// keeps the layer small enough for the processor's cache.
const ends_per_interval = 4

// An interval's outlines are filed in `candidates`, by their numbers.
pub type Layer {
  field: Size,
  intervals: Intervals,
  candidates: Filing,
  packing: Packing,
  outlines: List<Outline>,
}

pub Layer is Equal

// Returns a layer of the rules that suit `field`, and the positions of the others. `patterns` has
// the conditions of every rule in the list, and `positions` ascend.
pub fn layer_of(
  patterns: [[Values]],
  positions: [u32],
  field: Size,
  packing: Packing,
) -> (Layer, List<u32>) {
  proved require ascend(positions)
  claim result.0.indexes(patterns) and ascend(result.1)
  claim every position in positions { result.0.has(position) or result.1.has(position) }
  claim every position in result.1 { positions.has(position) }

  intervals = coarse_intervals(patterns, positions, field)
  (members, others) = split(positions, unsuitable_rules(patterns, positions, field, intervals))
  outlines = members.map(position => packing.outline_of(patterns[position], position))
  candidates = filed(patterns, members, field, intervals)
  (Layer { field, intervals, candidates, packing, outlines }, others)
}

fn coarse_intervals(patterns: [[Values]], positions: [u32], field: Size) -> Intervals {
  var ends = List<Int>()
  for position in positions { add_ends(edit ends, patterns[position][field].ranges) }
  sort_ints(edit ends)
  Intervals(ends.chunks(ends_per_interval).map(run => run[0]))
}

// Says, for each of these rules, whether the layer should leave it out.
fn unsuitable_rules(
  patterns: [[Values]],
  positions: [u32],
  field: Size,
  intervals: Intervals,
) -> List<Bool> {
  var spans = List<Span>()
  for member, position in positions {
    for range in patterns[position][field].ranges {
      (first, end) = intervals.span_of(range)
      spans.push(Span { member: u32(member), first: u32(first), end: u32(end) })
    }
  }

  var is_left_out = List.filled(positions.size, false)
  leave_out(edit spans, edit is_left_out, span => span.end - span.first > widest_span)
  for width in crowded_spans {
    crowds = depths_of(spans, intervals.count())
    if crowds.all(depth => depth <= most_candidates) { break }
    leave_out(edit spans, edit is_left_out, span => {
      depths = crowds[span.first..span.end]
      depths.size >= width and depths.any(depth => depth > most_candidates)
    })
  }

  is_left_out
}

// Returns the positions that are kept, and those that are left out.
fn split(positions: [u32], is_left_out: [Bool]) -> (List<u32>, List<u32>) {
  proved require ascend(positions)
  claim ascend(result.1) and every position in result.1 { positions.has(position) }
  claim every position in positions { result.0.has(position) or result.1.has(position) }

  var members = List<u32>(), others = List<u32>()
  for at, position in positions {
    if is_left_out[at] { others.push(position) } else { members.push(position) }
  }

  (members, others)
}

// The intervals that one of a rule's ranges covers.
data Span { member: u32, first: u32, end: u32 }

// Drops all the spans of each rule that has an unsuitable one.
fn leave_out(edit spans: List<Span>, edit is_left_out: [Bool], is_unsuitable: fn(Span) -> Bool) {
  for span in spans {
    if is_unsuitable(span) { is_left_out[span.member] = true }
  }

  spans.retain(span => not is_left_out[span.member])
}

fn depths_of(spans: [Span], interval_count: Size) -> List<u32> {
  var depths = List.filled(interval_count, u32(0))
  for span in spans {
    for edit depth in depths[span.first..span.end] { depth += 1 }
  }

  depths
}

// Files each member's number under every interval that it touches.
fn filed(patterns: [[Values]], members: [u32], field: Size, intervals: Intervals) -> Filing {
  claim every number, position in members {
    every value: Int {
      if takes(patterns, field, position, value) {
        result.has(intervals.interval_of(value), number)
      }
    }
  }

  var entries = List<Filed>()
  for number, position in members {
    file_ranges(edit entries, u32(number), patterns[position][field].ranges, intervals)
  }

  Filing(entries, intervals.count())
}

inline fn file_ranges(edit entries: List<Filed>, item: u32, ranges: [Range], intervals: Intervals) {
  claim (old entries).is_prefix_of(entries)
  claim every value: Int {
    if covers(ranges, value) { is_filed(entries, intervals.interval_of(value), item) }
  }

  for range in ranges {
    (first, end) = intervals.span_of(range)
    spec before = entries
    for interval in first..end {
      invariant before.is_prefix_of(entries)
        and every done in first..interval { is_filed(entries, done, item) }

      entries.push(Filed { key: u32(interval), item })
    }
  }
}

// Returns the position of the first rule that matches, or `limit` if that's smaller.
pub inline fn Layer.first_match<R: Matchable>(self, items: [R], input: [Int], limit: Size) -> Size {
  spec patterns = patterns_of(items)
  spec is_sound = @indexes(patterns) and have_fields(patterns, input.size)

  claim if is_sound {
    result == limit or (result < limit and is_match(patterns, result, input))
  }

  claim if is_sound {
    every position in 0..result { not (@has(position) and is_match(patterns, position, input)) }
  }

  candidates = @candidates.items_of(@intervals.find(input[@field]))

  // A rule that matches takes this field's value, so it's among the candidates.
  prove every number, outline in @outlines {
    if is_sound and is_match(patterns, outline.position, input) {
      takes(patterns, @field, outline.position, input[@field])
        and any candidate in candidates { candidate == number }
    }
  }

  var first = limit
  keys = @packing.keys_of(input) else {
    for at, candidate in candidates {
      invariant if is_sound {
        @is_first_among(candidates[..at], patterns, input, limit, first)
      }

      position = @outlines[candidate].position
      if position < first and matches_at(items, position, input) { first = position }
    }

    return first
  }

  // Exact outlines take no branch, so their reads from memory can all be under way together.
  for at, candidate in candidates {
    invariant if is_sound {
      @is_first_among(candidates[..at], patterns, input, limit, first)
    }

    outline = @outlines[candidate]
    proof if is_sound {
      outline_is_right(@packing, outline, patterns[outline.position], keys, input)
    }

    var is_first = @packing.fits(outline, keys) & (outline.position < first)
    if is_first & (not outline.is_exact) { is_first = matches_at(items, outline.position, input) }
    first = if is_first { outline.position } else { first }
  }

  first
}

spec fn Layer.is_first_among(
  self,
  candidates: [u32],
  patterns: [[Values]],
  input: [Int],
  limit: Int,
  found: Int,
) -> Bool {
  (found == limit or (found < limit and is_match(patterns, found, input)))
    and every number in candidates {
      number < @outlines.size
        and (@outlines[number].position >= found
          or not is_match(patterns, @outlines[number].position, input))
    }
}

pub spec fn Layer.has(self, position: Int) -> Bool {
  any outline in @outlines { outline.position == position }
}

// Each outline is its rule's, and is a candidate for every value that the rule takes.
pub spec fn Layer.indexes(self, patterns: [[Values]]) -> Bool {
  opaque

  every number, outline in @outlines {
    outline.position < patterns.size
      and @packing.is_outline_of(outline, patterns[outline.position])
      and every value: Int {
        if takes(patterns, @field, outline.position, value) {
          @candidates.has(@intervals.interval_of(value), number)
        }
      }
  }
}
