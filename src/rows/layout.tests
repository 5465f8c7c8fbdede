import random { Rng }
import ./model { meets, model_pieces }

type Width = Int where 1 <= it <= 63

const port = Field { bits: 16, kind: :prefix }

test "the high ports are six prefixes, or one range" {
  high = Values.between(1024, 70_000)
  pieces = port.pieces(high, Values.anything())
  expect pieces.map(piece => piece.low) == [1024, 2048, 4096, 8192, 16_384, 32_768]
  expect pieces.filter_map(piece => port.prefix_length(piece)) == [6, 5, 4, 3, 2, 1]
  expect Field { ..port, kind: :range }.pieces(high, high) == [Range { low: 1024, high: 65_535 }]
}

test "a whole field's prefix has length 0, and a single value's has the field's width" {
  field = Field { bits: each(1..64), kind: :prefix }
  anything = Values.anything()
  expect field.prefix_length(field.pieces(anything, anything)[0]) == 0
  expect field.prefix_length(Range { low: 1, high: 1 }) == field.bits
  expect Field { ..field, kind: :range }.prefix_length(Range { low: 1, high: 1 }) is none
}

// Its ends are anywhere in the field, or near the field's own ends and its middle.
fn drawn_values(bits: Width, edit rng: Rng) -> Values {
  largest = Int((u64(1) << bits) - 1)
  Values.of_ranges(List.filled_by(rng.below(4), _ => {
    spots = [0, largest / 2, largest, rng.below(largest), rng.below(largest)]
    ends = List.filled_by(2, _ => spots[rng.below(5)].saturating_add(rng.below(7) - 3)).sorted()
    Range { low: ends[0], high: ends[1] }
  }))
}

test "the pieces are those of the model's that have a wanted value" (
  seed: u32,
  bits: Width,
  kind: FieldKind,
) {
  var rng = random.new(seed)
  field = Field { bits, kind }
  (condition, wanted) = (drawn_values(bits, edit rng), drawn_values(bits, edit rng))
  all = model_pieces(field, condition)
  expect field.pieces(condition, condition) == all
  expect field.pieces(condition, wanted) == all.filter(piece => meets(piece, wanted))
}

fn complaint(layout: [Field], field_count: Size) -> Text? {
  check_layout(layout, field_count) catch e { return "{e}" }
  none
}

test "a bad layout's failure says what's wrong" {
  expect complaint([port], 1) is none and complaint([], 0) is none
  expect complaint([port], 2) == "the layout has 1 field, but the list has 2"
  bad = Field { ..port, bits: each(Int.min_value(), -1, 0, 64, Int.max_value()) }
  expect complaint([port, bad, bad], 3) == "field 1 is {bad.bits} bits wide, but has to be 1 to 63"
  expect complaint([port, bad], 1) == "the layout has 2 fields, but the list has 1"
}
