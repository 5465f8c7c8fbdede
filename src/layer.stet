// Files rules by one field in which they seldom overlap, such as an address. An input's value in
// that field then leaves only a few of them to try, however many there are.

import ./intervals { Intervals, add_ends }
import ./values { Values }

// A rule is left for another part of the index if one of its ranges covers more intervals than
// this, since it would be stored for each. So is one that shares an interval with too many others.
const widest_span = 256
const most_candidates = 24

// A rule, and the least and greatest values that it accepts in the layer's second field. Those rule
// most candidates out, without a look at their conditions.
data Member { position: u32, low: Int, high: Int }

// An interval's members are `candidates[starts[interval]..starts[interval + 1]]`, in order.
pub type Layer {
  field: Size,
  second_field: Size,
  intervals: Intervals,
  starts: List<u32>,
  candidates: List<u32>,
  members: List<Member>,
}

pub Layer is Equal

// Returns a layer of the rules that suit `field`, and the positions of the others. `rows` has the
// conditions of every rule in the list, and `positions` ascend.
pub fn layer_of(
  rows: [[Values]],
  positions: [u32],
  field: Size,
  second_field: Size,
) -> (Layer, List<u32>) {
  var ends = List<Int>()
  for position in positions { add_ends(edit ends, rows[position][field].ranges) }
  intervals = Intervals(ends)

  var spans = List<Span>()
  for member, position in positions {
    for range in rows[position][field].ranges {
      (first, end) = intervals.span_of(range)
      spans.push(Span { member: u32(member), first: u32(first), end: u32(end) })
    }
  }

  var is_left_out = List.filled(positions.size, false)
  leave_out(edit spans, edit is_left_out, span => span.end - span.first > widest_span)
  crowds = depths_of(spans, intervals.count())
  leave_out(
    edit spans,
    edit is_left_out,
    span => crowds[span.first..span.end].any(depth => depth > most_candidates),
  )

  (starts, candidates) = filed(spans, intervals.count())
  members = positions.map(position => member_of(position, rows[position][second_field]))
  var others = List<u32>()
  for member, position in positions {
    if is_left_out[member] { others.push(position) }
  }

  (Layer { field, second_field, intervals, starts, candidates, members }, others)
}

// The intervals that one of a rule's ranges covers.
data Span { member: u32, first: u32, end: u32 }

// Drops all the spans of each rule that has an unsuitable one.
fn leave_out(edit spans: List<Span>, edit is_left_out: [Bool], is_unsuitable: fn(Span) -> Bool) {
  for span in spans {
    if is_unsuitable(span) { is_left_out[span.member] = true }
  }

  spans.retain(span => not is_left_out[span.member])
}

fn depths_of(spans: [Span], interval_count: Size) -> List<u32> {
  var depths = List.filled(interval_count, u32(0))
  for span in spans {
    for edit depth in depths[span.first..span.end] { depth += 1 }
  }

  depths
}

// Each interval's list is filled from its end, which leaves its cursor at its start.
fn filed(spans: [Span], interval_count: Size) -> (List<u32>, List<u32>) {
  var starts = depths_of(spans, interval_count + 1)
  for interval in 1..starts.size { starts[interval] += starts[interval - 1] }

  var candidates = List.filled(starts[interval_count], u32(0))
  for span in reverse spans {
    for edit start in starts[span.first..span.end] {
      start -= 1
      candidates[start] = span.member
    }
  }

  (starts, candidates)
}

fn member_of(position: u32, condition: Values) -> Member {
  first = condition.ranges.first() else return Member { position, low: 1, high: 0 }
  Member { position, low: first.low, high: condition.ranges[condition.ranges.size - 1].high }
}

// Returns the position of the first rule that matches, or `limit` if that's smaller.
pub inline fn Layer.first_match(
  self,
  input: [Int],
  limit: Size,
  matches: fn(Size) -> Bool,
) -> Size {
  interval = @intervals.find(input[@field])
  second = input[@second_field]
  for candidate in @candidates[@starts[interval]..@starts[interval + 1]] {
    Member { position, low, high } = @members[candidate]
    if (position < limit) & (low <= second) & (second <= high) and matches(position) {
      return position
    }
  }

  limit
}
