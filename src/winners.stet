// Finds the first match among rules that have one field, by storing it for each interval.

import ./intervals { Intervals, add_ends }
import ./values { Values }

pub type Winners { intervals: Intervals, positions: List<u32> }

pub Winners is Equal

// `rows` has each rule's conditions.
pub fn Winners.new(rows: [[Values]]) -> Winners {
  var ends = List<Int>()
  for row in rows { add_ends(edit ends, row[0].ranges) }
  intervals = Intervals(ends)

  // An interval that's been won links to a later one, so that other rules can skip it.
  var positions = List.filled(intervals.count(), u32(rows.size))
  var links = List.filled_by(intervals.count() + 1, interval => u32(interval))
  for position, row in rows {
    for range in row[0].ranges {
      (first, end) = intervals.span_of(range)
      var interval = next_free(edit links, first)
      while interval < end {
        positions[interval] = u32(position)
        links[interval] = u32(end)
        interval = next_free(edit links, interval + 1)
      }
    }
  }

  Winners { intervals, positions }
}

// Follows the links, and shortens them for next time.
fn next_free(edit links: [u32], from: Size) -> Size {
  var interval = from
  while links[interval] != interval {
    links[interval] = links[links[interval]]
    interval = links[interval]
  }

  interval
}

// Returns the number of rules if none matches.
pub inline fn Winners.first_match(self, value: Int) -> Size { @positions[@intervals.find(value)] }
