// A slow model of a switch's rows, which calls none of the code that makes them.

import ../values { Range, Values }
import ./layout { Field }

pub fn model_pieces(field: Field, condition: Values) -> List<Range> {
  largest = Int((u64(1) << field.bits) - 1)
  if field.kind is :prefix {
    return prefixes_in(Range { low: 0, high: largest }, condition)
  }

  within = condition.ranges.filter(range => range.high >= 0 and range.low <= largest)
  within.map(range => Range { low: max(range.low, 0), high: min(range.high, largest) })
}

// Halves a block until the condition has all of it or none.
fn prefixes_in(block: Range, condition: Values) -> List<Range> {
  if not meets(block, condition) { return [] }
  if condition.ranges.any(range => range.contains(block)) { return [block] }
  middle = block.low + (block.high - block.low) / 2
  prefixes_in(Range { low: block.low, high: middle }, condition)
    + prefixes_in(Range { low: middle + 1, high: block.high }, condition)
}

pub fn meets(piece: Range, condition: Values) -> Bool {
  condition.ranges.any(range => range.low <= piece.high and piece.low <= range.high)
}
