// What a switch's rows can hold in each field, and how a condition is split to suit that.

import ../values { Range, Values, covers }

const most_bits = 63

// A prefix is a block whose size is a power of two, and which starts at a multiple of its size.
pub type FieldKind = range | prefix

// The field holds 0 to 2^bits - 1. A layout has one of these for each field of an input.
pub data Field { bits: Int, kind: FieldKind }

pub data FieldCounts { in_layout: Size, in_list: Size }
pub data BadWidth { field: Size, bits: Int }
pub type InvalidLayout = wrong_field_count(FieldCounts) | bad_width(BadWidth)

InvalidLayout is Shown {
  fn text(self) -> Text {
    match self {
      :wrong_field_count(counts) =>
        "the layout has {counts.in_layout.with_noun("field")}, but the list has {counts.in_list}"
      :bad_width(bad) => "field {bad.field} is {bad.bits} bits wide, but has to be 1 to {most_bits}"
    }
  }
}

pub fn check_layout(layout: [Field], field_count: Size) fails InvalidLayout {
  claim succeeds == (layout.size == field_count and every field in layout { 1 <= field.bits <= 63 })

  if layout.size != field_count {
    fail :wrong_field_count(FieldCounts { in_layout: layout.size, in_list: field_count })
  }

  if layout.find_where(field => not (1 <= field.bits <= most_bits)) is some(at) {
    fail :bad_width(BadWidth { field: at, bits: layout[at].bits })
  }
}

// A condition's pieces are the fewest ranges or prefixes that make up its values within the field.
// Returns those that have a wanted value, in order, without visiting the rest.
internal fn Field.pieces(self, condition: Values, wanted: Values) -> List<Range> {
  require 1 <= @bits <= most_bits
  claim every piece in result { @can_hold(piece) and is_part_of(piece, condition) }
  claim every value: Int {
    if @has(value) and condition.holds(value) and wanted.holds(value) { covers(result, value) }
  }

  claim every piece: Range {
    result.has(piece) == (@is_piece(piece, condition) and has_any_of(piece, wanted))
  }

  largest = Int.max_value() >> (most_bits - @bits)
  var pieces = List<Range>(), from = 0
  while condition.range_from(from) is some(own) and wanted.range_from(from) is some(other) {
    invariant every piece in pieces { @can_hold(piece) and is_part_of(piece, condition) }
    invariant every piece in pieces { @is_piece(piece, condition) and has_any_of(piece, wanted) }
    invariant every value in 0..from {
      if @has(value) and condition.holds(value) and wanted.holds(value) { covers(pieces, value) }
    }

    from = max(from, max(own.low, other.low))
    if from > largest { break }
    if from > min(own.high, other.high) { continue }

    cut = Range { low: max(own.low, 0), high: min(own.high, largest) }
    piece = match @kind {
      :range => cut
      :prefix => widest_prefix(from, cut)
    }

    proof widest_is_piece(self, condition, cut, piece)
    prove piece.holds(from) and wanted.holds(from)
    pieces.push(piece)
    if piece.high == largest { break }
    from = piece.high + 1
  }

  pieces
}

// Returns the widest prefix that has the value and lies within the range. It has to keep the first
// bit in which the value differs from each of the two numbers just outside the range.
fn widest_prefix(value: Int, range: Range) -> Range {
  require 0 <= range.low <= value <= range.high
  claim range.low <= result.low <= value <= result.high <= range.high
  claim is_prefix(result)
  claim every other: Range {
    if is_prefix(other) and range.contains(other) and other.overlaps(result) {
      result.contains(other)
    }
  }

  (below, above) = (u64(range.low) -% 1, u64(range.high) + 1)
  length = max(shared_bits(value, below), shared_bits(value, above))
  prove every other: Range {
    if is_prefix(other) and range.contains(other) and other.overlaps(prefix_of(value, length)) {
      prefix_of(value, length).contains(other)
    }
  } by {
    prefixes_nest(other, value, length)
  }

  prefix_of(value, length)
}

// Counts the leading bits that two numbers share, out of 64.
fn shared_bits(value: Int, other: u64) -> Int {
  require value >= 0 and u64(value) != other
  claim 0 <= result <= 63
  claim every length in 0..64 {
    if length >= result {
      not (prefix_of(value, length).low <= other <= prefix_of(value, length).high)
    }
  }

  claim result == 0
    or prefix_of(value, result - 1).low <= other <= prefix_of(value, result - 1).high

  (u64(value) ^ other).leading_zeros()
}

// The length is as if the field had 63 bits.
fn prefix_of(value: Int, length: Int) -> Range {
  require value >= 0 and 0 <= length <= most_bits
  claim 0 <= result.low <= value <= result.high and is_prefix(result)

  free = Int.max_value() >> length
  Range { low: value & ~free, high: value | free }
}

// Returns how many leading bits a prefix's values share, or none if this is a range field.
internal fn Field.prefix_length(self, piece: Range) -> Int? {
  claim (result is none) == (@kind is :range)
  claim if @can_hold(piece) and result is some(length) {
    0 <= length <= @bits and piece.high - piece.low + 1 == 1 << (@bits - length)
  }

  match @kind {
    :range => none
    :prefix => @bits - (piece.high - piece.low).bit_width()
  }
}

// The claims about row tables are written in terms of these definitions.

pub spec fn Field.has(self, value: Int) -> Bool { 1 <= @bits <= 63 and 0 <= value < 1 << @bits }

pub spec fn Field.can_hold(self, range: Range) -> Bool {
  @has(range.low) and @has(range.high) and (@kind is :range or is_prefix(range))
}

pub spec fn is_within(layout: [Field], input: [Int]) -> Bool {
  input.size == layout.size and every at, field in layout { field.has(input[at]) }
}

pub spec fn can_hold(layout: [Field], region: [Range]) -> Bool {
  region.size == layout.size and every at, field in layout { field.can_hold(region[at]) }
}

spec fn is_prefix(range: Range) -> Bool {
  any power in 0..64 {
    range.high - range.low + 1 == 1 << power and range.low % (1 << power) == 0
  }
}

internal spec fn is_part_of(piece: Range, condition: Values) -> Bool {
  every value: Int { condition.holds(value) or not piece.holds(value) }
}

// The field can hold this part of the condition, and every other such part that overlaps it lies
// within it. So no two pieces overlap.
internal spec fn Field.is_piece(self, piece: Range, condition: Values) -> Bool {
  opaque

  @can_hold(piece) and is_part_of(piece, condition) and every other: Range {
    if @can_hold(other) and is_part_of(other, condition) and other.overlaps(piece) {
      piece.contains(other)
    }
  }
}

internal spec fn has_any_of(piece: Range, wanted: Values) -> Bool {
  any value: Int { piece.holds(value) and wanted.holds(value) }
}

// `cut` is a whole run of the condition's values within the field.
proof fn widest_is_piece(field: Field, condition: Values, cut: Range, piece: Range) {
  require not (field.has(cut.low - 1) and condition.holds(cut.low - 1))
  require not (field.has(cut.high + 1) and condition.holds(cut.high + 1))
  require field.can_hold(piece) and is_part_of(piece, condition) and cut.contains(piece)
  require every other: Range {
    if field.can_hold(other) and cut.contains(other) and other.overlaps(piece) {
      piece.contains(other)
    }
  }

  claim field.is_piece(piece, condition)
}

// A prefix that sticks out of another has all of that one's parent.
proof fn prefixes_nest(other: Range, value: Int, length: Int) {
  require 0 <= value <= Int.max_value() and 0 <= length <= most_bits
  claim if other.low >= 0 and is_prefix(other) and other.overlaps(prefix_of(value, length)) {
    prefix_of(value, length).contains(other)
      or (length > 0 and other.contains(prefix_of(value, length - 1)))
  }

  prove every power in 0..64 {
    if other.low >= 0
        and other.high - other.low + 1 == 1 << power
        and other.low % (1 << power) == 0
        and other.overlaps(prefix_of(value, length)) {
      prefix_of(value, length).contains(other)
        or (length > 0 and other.contains(prefix_of(value, length - 1)))
    }
  } by {
    prefixes_of_nest(other.low, most_bits - power, value, length)
  }
}

proof fn prefixes_of_nest(a: Int, a_length: Int, b: Int, length: Int) {
  require 0 <= a <= Int.max_value() and 0 <= a_length <= most_bits
  require 0 <= b <= Int.max_value() and 0 <= length <= most_bits
  claim not prefix_of(a, a_length).overlaps(prefix_of(b, length))
    or prefix_of(b, length).contains(prefix_of(a, a_length))
    or (length > 0 and prefix_of(a, a_length).contains(prefix_of(b, length - 1))) by bits
}
