// A slow model of a switch's rows, which calls none of the code that makes them.

import random
import ../values { Range, Values }
import ./layout { Field }

pub fn model_pieces(field: Field, condition: Values) -> List<Range> {
  largest = Int((u64(1) << field.bits) - 1)
  if field.kind is :prefix {
    return prefixes_in(Range { low: 0, high: largest }, condition)
  }

  within = condition.ranges.filter(range => range.high >= 0 and range.low <= largest)
  within.map(range => Range { low: max(range.low, 0), high: min(range.high, largest) })
}

// Halves a block until the condition has all of it or none.
fn prefixes_in(block: Range, condition: Values) -> List<Range> {
  if not meets(block, condition) { return [] }
  if condition.ranges.any(range => range.contains(block)) { return [block] }
  middle = block.low + (block.high - block.low) / 2
  prefixes_in(Range { low: block.low, high: middle }, condition)
    + prefixes_in(Range { low: middle + 1, high: block.high }, condition)
}

pub fn meets(piece: Range, condition: Values) -> Bool {
  condition.ranges.any(range => range.low <= piece.high and piece.low <= range.high)
}

pub fn model_regions(layout: [Field], conditions: [Values]) -> List<List<Range>> {
  if layout.is_empty() { return [[]] }
  rests = model_regions(layout[1..], conditions[1..])
  model_pieces(layout[0], conditions[0]).flat_map(piece => rests.map(rest => [piece] + rest))
}

pub fn region_meets(region: [Range], conditions: [Values]) -> Bool {
  region.size.all_below(at => meets(region[at], conditions[at]))
}

// At most two of its fields hold prefixes, so that the model can write out every rule's rows.
pub fn drawn_layout(seed: Int, field_count: Size) -> List<Field> {
  var rng = random.new(~seed)
  var layout = List.filled_by(field_count, at => Field {
    bits: [1, 2, 5, 8, 16, 32, 63][rng.below(7)],
    kind: if at < 2 and rng.chance(0.7) { :prefix } else { :range },
  })

  rng.shuffle(edit layout)
  layout
}
