// Files rules by one field in which they seldom overlap, such as an address. An input's value in
// that field then leaves only a few of them to try, however many there are.

import sorted/numbers { sort_ints }
import ./intervals { Intervals, add_ends }
import ./outline { Layout, Outline }
import ./values { Values }

// A rule is left for another part of the index if one of its ranges covers more intervals than
// this, since it would be stored for each. So is one that shares an interval with too many others.
const widest_span = 64
const most_candidates = 24

// A crowd is thinned by its widest rules first, as the narrow ones may then have room.
const crowded_spans: List<Int> = [32, 16, 8, 4, 2, 1]

// An interval runs over this many of the rules' ends. That gives it a few more candidates, but
// keeps the layer small enough for the processor's cache.
const ends_per_interval = 4

// An interval's outlines are numbered in `candidates[starts[interval]..starts[interval + 1]]`.
pub type Layer {
  field: Size,
  intervals: Intervals,
  starts: List<u32>,
  candidates: List<u32>,
  layout: Layout,
  outlines: List<Outline>,
}

pub Layer is Equal

// Returns a layer of the rules that suit `field`, and the positions of the others. `rows` has the
// conditions of every rule in the list, and `positions` ascend.
pub fn layer_of(
  rows: [[Values]],
  positions: [u32],
  field: Size,
  layout: Layout,
) -> (Layer, List<u32>) {
  var ends = List<Int>()
  for position in positions { add_ends(edit ends, rows[position][field].ranges) }
  sort_ints(edit ends)
  intervals = Intervals(ends.chunks(ends_per_interval).map(run => run[0]))

  var spans = List<Span>()
  for member, position in positions {
    for range in rows[position][field].ranges {
      (first, end) = intervals.span_of(range)
      spans.push(Span { member: u32(member), first: u32(first), end: u32(end) })
    }
  }

  var is_left_out = List.filled(positions.size, false)
  leave_out(edit spans, edit is_left_out, span => span.end - span.first > widest_span)
  for width in crowded_spans {
    crowds = depths_of(spans, intervals.count())
    if crowds.all(depth => depth <= most_candidates) { break }
    leave_out(edit spans, edit is_left_out, span => {
      depths = crowds[span.first..span.end]
      depths.size >= width and depths.any(depth => depth > most_candidates)
    })
  }

  var members = List.filled_by(positions.size, member => member)
  others = members.filter(member => is_left_out[member]).map(member => positions[member])
  members.retain(member => not is_left_out[member])
  outlines = members.map(member => layout.outline_of(rows[positions[member]], positions[member]))
  var outline_numbers = List.filled(positions.size, u32(0))
  for number, member in members { outline_numbers[member] = u32(number) }
  for edit span in spans { span.member = outline_numbers[span.member] }

  (starts, candidates) = filed(spans, intervals.count())
  (Layer { field, intervals, starts, candidates, layout, outlines }, others)
}

// The intervals that one of a rule's ranges covers.
data Span { member: u32, first: u32, end: u32 }

// Drops all the spans of each rule that has an unsuitable one.
fn leave_out(edit spans: List<Span>, edit is_left_out: [Bool], is_unsuitable: fn(Span) -> Bool) {
  for span in spans {
    if is_unsuitable(span) { is_left_out[span.member] = true }
  }

  spans.retain(span => not is_left_out[span.member])
}

fn depths_of(spans: [Span], interval_count: Size) -> List<u32> {
  var depths = List.filled(interval_count, u32(0))
  for span in spans {
    for edit depth in depths[span.first..span.end] { depth += 1 }
  }

  depths
}

// Each interval's list is filled from its end, which leaves its cursor at its start.
fn filed(spans: [Span], interval_count: Size) -> (List<u32>, List<u32>) {
  var starts = depths_of(spans, interval_count + 1)
  for interval in 1..starts.size { starts[interval] += starts[interval - 1] }

  var candidates = List.filled(starts[interval_count], u32(0))
  for span in reverse spans {
    for edit start in starts[span.first..span.end] {
      start -= 1
      candidates[start] = span.member
    }
  }

  (starts, candidates)
}

// Returns the position of the first rule that matches, or `limit` if that's smaller. `matches`
// tries the input on the rule at one position.
pub inline fn Layer.first_match(
  self,
  input: [Int],
  limit: Size,
  matches: fn(Size) -> Bool,
) -> Size {
  interval = @intervals.find(input[@field])
  candidates = @candidates[@starts[interval]..@starts[interval + 1]]
  keys = @layout.keys_of(input) else {
    found = candidates.first_where(candidate => matches(@outlines[candidate].position))
    return min(@outlines[found else return limit].position, limit)
  }

  // Exact outlines take no branch, so their reads from memory can all be under way together.
  var first = limit
  for candidate in candidates {
    outline = @outlines[candidate]
    var is_match = @layout.fits(outline, keys) & (outline.position < first)
    if is_match & (not outline.is_exact) { is_match = matches(outline.position) }
    first = if is_match { outline.position } else { first }
  }

  first
}
