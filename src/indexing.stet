// What the parts of an index share. They see a list as `rows`, which has each rule's conditions.

import ./intervals { Intervals, add_ends, has_ends }
import ./rules { accepts, all_hold }
import ./values { Values }

// A list's rule or a front table's entry.
pub trait Row { row(self) -> [Values] }

pub fn matches_at<R: Row>(items: [R], position: Size, input: [Int]) -> Bool {
  claim result == is_match(rows_of(items), position, input)

  all_hold(items[position].row(), input)
}

// Cuts a field's values wherever a range of one of these rules starts or ends.
pub fn intervals_for(rows: [[Values]], positions: [u32], field: Size) -> Intervals {
  claim every position in positions {
    has_field(rows, position, field) and result.suit(rows[position][field].ranges)
  }

  var ends = List<Int>()
  for at, position in positions {
    invariant every done in positions[..at] {
      has_field(rows, done, field) and has_ends(ends, rows[done][field].ranges)
    }

    add_ends(edit ends, rows[position][field].ranges)
  }

  Intervals(ends)
}

pub spec fn rows_of<R: Row>(items: [R]) -> [[Values]] {
  opaque

  claim result.size == items.size

  items.map(item => item.row())
}

pub spec fn ascend(positions: [u32]) -> Bool {
  every later in 0..positions.size {
    every earlier in 0..later { positions[earlier] < positions[later] }
  }
}

pub spec fn have_fields(rows: [[Values]], count: Int) -> Bool {
  every row in rows { row.size == count }
}

pub spec fn has_field(rows: [[Values]], position: Int, field: Int) -> Bool {
  0 <= position < rows.size and 0 <= field < rows[position].size
}

// The rule at this position accepts the value in one field.
pub spec fn takes(rows: [[Values]], field: Int, position: Int, value: Int) -> Bool {
  has_field(rows, position, field) and rows[position][field].holds(value)
}

pub spec fn is_match(rows: [[Values]], position: Int, input: [Int]) -> Bool {
  opaque

  0 <= position < rows.size and accepts(rows[position], input)
}

// `found` is `limit` or an earlier match, and none of these positions matches before it.
pub spec fn is_first_of(
  positions: [u32],
  rows: [[Values]],
  input: [Int],
  limit: Int,
  found: Int,
) -> Bool {
  (found == limit or (found < limit and is_match(rows, found, input)))
    and every position in positions { position >= found or not is_match(rows, position, input) }
}
