// What a switch's rows can hold in each field, and how a condition is split to suit that.

import ../values { Range, Values, covers }

const most_bits = 63

// A prefix is a block whose size is a power of two, and which starts at a multiple of its size.
pub type FieldKind = range | prefix

// The field holds 0 to 2^bits - 1. A layout has one of these for each field of an input.
pub data Field { bits: Int, kind: FieldKind }

pub data FieldCounts { in_layout: Size, in_list: Size }
pub data BadWidth { field: Size, bits: Int }
pub type InvalidLayout = wrong_field_count(FieldCounts) | bad_width(BadWidth)

InvalidLayout is Shown {
  fn text(self) -> Text {
    match self {
      :wrong_field_count(counts) =>
        "the layout has {counts.in_layout.with_noun("field")}, but the list has {counts.in_list}"
      :bad_width(bad) => "field {bad.field} is {bad.bits} bits wide, but has to be 1 to {most_bits}"
    }
  }
}

pub fn check_layout(layout: [Field], field_count: Size) fails InvalidLayout {
  claim succeeds == (layout.size == field_count and every field in layout { 1 <= field.bits <= 63 })

  if layout.size != field_count {
    fail :wrong_field_count(FieldCounts { in_layout: layout.size, in_list: field_count })
  }

  if layout.find_where(field => not (1 <= field.bits <= most_bits)) is some(at) {
    fail :bad_width(BadWidth { field: at, bits: layout[at].bits })
  }
}

// A condition's pieces are the fewest ranges or prefixes that make up its values within the field.
// Returns those that have a wanted value, in order, without visiting the rest.
internal fn Field.pieces(self, condition: Values, wanted: Values) -> List<Range> {
  require 1 <= @bits <= most_bits
  claim every piece in result { @can_hold(piece) and is_part_of(piece, condition) }
  claim every value: Int {
    if @has(value) and condition.holds(value) and wanted.holds(value) { covers(result, value) }
  }

  largest = Int.max_value() >> (most_bits - @bits)
  var pieces = List<Range>(), from = 0
  while condition.range_from(from) is some(own) and wanted.range_from(from) is some(other) {
    invariant from >= 0
    invariant every piece in pieces { @can_hold(piece) and is_part_of(piece, condition) }
    invariant every value in 0..from {
      if @has(value) and condition.holds(value) and wanted.holds(value) { covers(pieces, value) }
    }

    from = max(from, max(own.low, other.low))
    if from > largest { break }
    if from > min(own.high, other.high) { continue }

    cut = Range { low: max(own.low, 0), high: min(own.high, largest) }
    piece = match @kind {
      :range => cut
      :prefix => widest_prefix(from, cut)
    }

    pieces.push(piece)
    if piece.high == largest { break }
    from = piece.high + 1
  }

  pieces
}

// Returns the widest prefix that has the value and lies within the range. It has to keep the first
// bit in which the value differs from each of the two numbers just outside the range.
fn widest_prefix(value: Int, range: Range) -> Range {
  require 0 <= range.low <= value <= range.high
  claim range.low <= result.low <= value <= result.high <= range.high
  claim is_prefix(result)

  (below, above) = (u64(range.low) -% 1, u64(range.high) + 1)
  prefix_of(value, max(shared_bits(value, below), shared_bits(value, above)))
}

// Counts the leading bits that two numbers share, out of 64.
fn shared_bits(value: Int, other: u64) -> Int {
  require value >= 0 and u64(value) != other
  claim 0 <= result <= 63
  claim every length in 0..64 {
    if length >= result {
      not (prefix_of(value, length).low <= other <= prefix_of(value, length).high)
    }
  }

  (u64(value) ^ other).leading_zeros()
}

// The length is as if the field had 63 bits.
fn prefix_of(value: Int, length: Int) -> Range {
  require value >= 0 and 0 <= length <= most_bits
  claim 0 <= result.low <= value <= result.high and is_prefix(result)

  free = Int.max_value() >> length
  Range { low: value & ~free, high: value | free }
}

// Returns how many leading bits a prefix's values share, or none if this is a range field.
internal fn Field.prefix_length(self, piece: Range) -> Int? {
  claim (result is none) == (@kind is :range)
  claim if @can_hold(piece) and result is some(length) {
    0 <= length <= @bits and piece.high - piece.low + 1 == 1 << (@bits - length)
  }

  match @kind {
    :range => none
    :prefix => @bits - (piece.high - piece.low).bit_width()
  }
}

// The claims about row tables are written in terms of these definitions.

pub spec fn Field.has(self, value: Int) -> Bool { 1 <= @bits <= 63 and 0 <= value < 1 << @bits }

pub spec fn Field.can_hold(self, range: Range) -> Bool {
  @has(range.low) and @has(range.high) and (@kind is :range or is_prefix(range))
}

pub spec fn is_within(layout: [Field], input: [Int]) -> Bool {
  input.size == layout.size and every at, field in layout { field.has(input[at]) }
}

pub spec fn can_hold(layout: [Field], region: [Range]) -> Bool {
  region.size == layout.size and every at, field in layout { field.can_hold(region[at]) }
}

spec fn is_prefix(range: Range) -> Bool {
  any power in 0..64 {
    range.high - range.low + 1 == 1 << power and range.low % (1 << power) == 0
  }
}

internal spec fn is_part_of(piece: Range, condition: Values) -> Bool {
  every value: Int { condition.holds(value) or not piece.holds(value) }
}
