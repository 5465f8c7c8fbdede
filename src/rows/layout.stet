// What a switch's rows can hold in each field, and how a condition is split to suit that.

import ../values { Range, Values }

const most_bits = 63

// A prefix is a block whose size is a power of two, and which starts at a multiple of its size.
pub type FieldKind = range | prefix

// The field holds 0 to 2^bits - 1. A layout has one of these for each field of an input.
pub data Field { bits: Int, kind: FieldKind }

pub data FieldCounts { in_layout: Size, in_list: Size }
pub data BadWidth { field: Size, bits: Int }
pub type InvalidLayout = wrong_field_count(FieldCounts) | bad_width(BadWidth)

InvalidLayout is Shown {
  fn text(self) -> Text {
    match self {
      :wrong_field_count(counts) =>
        "the layout has {counts.in_layout.with_noun("field")}, but the list has {counts.in_list}"
      :bad_width(bad) => "field {bad.field} is {bad.bits} bits wide, but has to be 1 to {most_bits}"
    }
  }
}

pub fn check_layout(layout: [Field], field_count: Size) fails InvalidLayout {
  claim succeeds == (layout.size == field_count and every field in layout { 1 <= field.bits <= 63 })

  if layout.size != field_count {
    fail :wrong_field_count(FieldCounts { in_layout: layout.size, in_list: field_count })
  }

  if layout.find_where(field => not (1 <= field.bits <= most_bits)) is some(at) {
    fail :bad_width(BadWidth { field: at, bits: layout[at].bits })
  }
}

// A condition's pieces are the fewest ranges or prefixes that make up its values within the field.
// Returns those that have a wanted value, in order, without visiting the rest.
internal fn Field.pieces(self, condition: Values, wanted: Values) -> List<Range> {
  largest = Int.max_value() >> (most_bits - @bits)
  var pieces = List<Range>(), from = 0
  while condition.range_from(from) is some(own) and wanted.range_from(from) is some(other) {
    from = max(from, max(own.low, other.low))
    if from > largest { break }
    if from > min(own.high, other.high) { continue }

    cut = Range { low: max(own.low, 0), high: min(own.high, largest) }
    piece = match @kind {
      :range => cut
      :prefix => widest_prefix(from, cut)
    }

    pieces.push(piece)
    if piece.high == largest { break }
    from = piece.high + 1
  }

  pieces
}

// Returns the widest prefix that has the value and lies within the range. It has to keep the first
// bit in which the value differs from each of the two numbers just outside the range.
fn widest_prefix(value: Int, range: Range) -> Range {
  (below, above) = (u64(range.low) -% 1, u64(range.high) + 1)
  nearest = min(u64(value) ^ below, u64(value) ^ above)
  free = Int.max_value() >> nearest.leading_zeros()
  Range { low: value & ~free, high: value | free }
}

// Returns how many leading bits a prefix's values share, or none if this is a range field.
internal fn Field.prefix_length(self, piece: Range) -> Int? {
  match @kind {
    :range => none
    :prefix => @bits - (piece.high - piece.low).bit_width()
  }
}
