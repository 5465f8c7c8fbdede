// Knows which rules accept each value in one range of a field.

import masks { bitmask_x16, clear_first_set_bit, first_set_bit }
import ../common/words { first_words, is_in, set_bit, unite }
import ../values { Range, any_overlaps, are_apart, covers }

// The part of a rule's range that lies in a bucket, and doesn't fill it.
data Piece { values: Range, rule: u32 }

// Sixteen pieces, which are tested at once. Spare ones are backward.
data Pack {
  lows: [Int; 16] = [Int.max_value(); 16],
  highs: [Int; 16] = [Int.min_value(); 16],
  rules: [u32; 16] = [0; 16],
}

// `filling` has the rules that accept all of the bucket, and `touching` those that accept any of
// it.
pub type Bucket {
  pub readonly values: Range,
  filling: List<u64>,
  touching: List<u64>,
  packs: List<Pack> = [],
  piece_count: Size = 0,
  pieces: ProofOnly<List<Piece>> = proof_only([]),
}
  claim @pieces.size == @piece_count and are_packed(@pieces, @packs)
  claim every piece in @pieces { @values.contains(piece.values) }
  claim are_by_rule(@pieces)
  claim is_union(@touching, @filling, @pieces)

pub fn Bucket.new(values: Range, take filling: List<u64>) -> Bucket {
  claim result.values == values and result.is_ready_for(0)
  claim every rule: Int {
    every value: Int {
      result.has(rule, value) == (values.holds(value) and is_in(old filling, rule))
    }
  }

  Bucket { values, touching: filling, filling }
}

// Adds the part of a range that's in the bucket. If it fills it, `new` was already given its rule.
pub fn Bucket.add(edit self, range: Range, rule: Size) {
  proved require @is_ready_for(rule)
  claim @values == old @values and @is_ready_for(rule)
  claim every other: Int {
    every value: Int {
      @has(other, value)
        == ((old self).has(other, value)
          or (other == rule
            and range.holds(value)
            and @values.holds(value)
            and not range.contains(@values)))
    }
  }

  if range.contains(@values) { return }
  values = Range { low: max(range.low, @values.low), high: min(range.high, @values.high) }
  piece = Piece { values, rule: u32(rule) }
  pack(edit @packs, piece, @piece_count, @pieces)
  set_bit(edit @touching, rule)
  @piece_count += 1
  @pieces = proof_only(@pieces + [piece])
}

inline fn pack(edit packs: List<Pack>, piece: Piece, at: Size, _packed: ProofOnly<List<Piece>>) {
  proved require are_packed(_packed, packs) and at == _packed.size
  claim are_packed(_packed + [piece], packs)

  lane = at % 16
  if lane == 0 { packs.push(Pack {}) }
  edit last = packs[at / 16]
  last.lows[lane] = piece.values.low
  last.highs[lane] = piece.values.high
  last.rules[lane] = piece.rule
}

// Adds the rules that overlap these ranges in the bucket. The first range has to reach into it.
// `rules` may stop short of the list's end.
pub inline fn Bucket.add_overlapping(self, ranges: [Range], edit rules: [u64]) {
  proved require are_apart(ranges) and ranges.size > 0 and ranges[0].overlaps(@values)
  claim every rule in 0..64 * rules.size {
    is_in(rules, rule) == (is_in(old rules, rule) or @meets(rule, ranges))
  }

  if ranges[0].contains(@values) {
    unite(edit rules, @touching[..rules.size])
    proof first_words(@touching, rules.size)
    prove every rule in 0..64 * rules.size { @meets(rule, ranges) == is_in(@touching, rule) } by {
      meets_if_touching(self, rule, ranges)
    }
  } else {
    unite(edit rules, @filling[..rules.size])
    inside = ranges[..ranges.partition_point(range => range.low <= @values.high)]
    @add_pieces(inside, edit rules)
    prove every rule in 0..64 * rules.size {
      @meets(rule, ranges)
        == (is_in(@filling, rule) or has_piece(@pieces, @piece_count, rule, inside))
    } by {
      meets_by_parts(self, rule, ranges, inside.size)
    }
  }
}

inline fn Bucket.add_pieces(self, ranges: [Range], edit rules: [u64]) {
  proved require are_apart(ranges)
  claim every rule in 0..64 * rules.size {
    is_in(rules, rule) == (is_in(old rules, rule) or has_piece(@pieces, @piece_count, rule, ranges))
  }

  for number in 0..@packs.size {
    invariant every rule in 0..64 * rules.size {
      is_in(rules, rule)
        == (is_in(old rules, rule) or has_piece(@pieces, 16 * number, rule, ranges))
    }

    prove 16 * number < @pieces.size and @packs[number].rules[0] == @pieces[16 * number].rule
    if @packs[number].rules[0] / 64 >= rules.size { return }
    @add_pack(number, ranges, edit rules)
  }
}

inline fn Bucket.add_pack(self, number: Size, ranges: [Range], edit rules: [u64]) {
  proved require are_apart(ranges)
  claim every rule in 0..64 * rules.size {
    is_in(rules, rule)
      == (is_in(old rules, rule)
        or any at in 16 * number..16 * number + 16 { is_piece(@pieces, at, rule, ranges) })
  }

  lanes = @packs[number]
  (low, high) = (ranges[0].low, ranges[ranges.size - 1].high)
  var near = u64(bitmask_x16(lane => (lanes.lows[lane] <= high) & (low <= lanes.highs[lane])))
  while near != 0 {
    invariant every rule in 0..64 * rules.size {
      is_in(rules, rule)
        == (is_in(old rules, rule) or any at in 16 * number..16 * number + 16 {
          is_piece(@pieces, at, rule, ranges) and not has_bit(near, at - 16 * number)
        })
    }

    lane = first_set_bit(near)
    near = clear_first_set_bit(near)
    rule = lanes.rules[lane]
    if 16 * number + lane >= @piece_count { continue }
    prove lanes.has(lane, @pieces[16 * number + lane])
    if rule / 64 < rules.size and any_overlaps(ranges, lanes.lows[lane], lanes.highs[lane]) {
      set_bit(edit rules, rule)
    }
  }
}

pub spec fn Bucket.has(self, rule: Int, value: Int) -> Bool {
  opaque

  claim if result { @values.holds(value) }

  @values.holds(value)
    and (is_in(@filling, rule)
      or any piece in @pieces { piece.rule == rule and piece.values.holds(value) })
}

pub spec fn Bucket.meets(self, rule: Int, ranges: [Range]) -> Bool {
  any value: Int { @has(rule, value) and covers(ranges, value) }
}

// Rules have to be added in order.
pub spec fn Bucket.is_ready_for(self, rule: Int) -> Bool {
  every piece in @pieces { piece.rule <= rule }
}

spec fn Pack.has(self, lane: Int, piece: Piece) -> Bool {
  0 <= lane < 16
    and @lows[lane] == piece.values.low
    and @highs[lane] == piece.values.high
    and @rules[lane] == piece.rule
}

spec fn are_packed(pieces: [Piece], packs: [Pack]) -> Bool {
  opaque

  packs.size == (pieces.size + 15) / 16
    and every at, piece in pieces { packs[at / 16].has(at % 16, piece) }
}

spec fn are_by_rule(pieces: [Piece]) -> Bool {
  opaque

  every later in 0..pieces.size {
    every earlier in 0..later { pieces[earlier].rule <= pieces[later].rule }
  }
}

spec fn is_union(touching: [u64], filling: [u64], pieces: [Piece]) -> Bool {
  opaque

  every rule: Int {
    is_in(touching, rule) == (is_in(filling, rule) or any piece in pieces { piece.rule == rule })
  }
}

// This piece is the rule's, and overlaps one of the ranges.
spec fn is_piece(pieces: [Piece], at: Int, rule: Int, ranges: [Range]) -> Bool {
  0 <= at < pieces.size
    and pieces[at].rule == rule
    and any range in ranges { range.overlaps(pieces[at].values) }
}

spec fn has_piece(pieces: [Piece], end: Int, rule: Int, ranges: [Range]) -> Bool {
  any at in 0..end { is_piece(pieces, at, rule, ranges) }
}

proof fn meets_if_touching(bucket: Bucket, rule: Size, ranges: [Range]) {
  require ranges.size > 0 and ranges[0].contains(bucket.values)
  claim bucket.meets(rule, ranges) == is_in(bucket.touching, rule)

  prove if is_in(bucket.filling, rule) { bucket.has(rule, bucket.values.low) }
  prove every piece in bucket.pieces { bucket.has(piece.rule, piece.values.low) }
}

proof fn meets_by_parts(bucket: Bucket, rule: Size, ranges: [Range], count: Int) {
  require 0 < count <= ranges.size
  require every at, range in ranges { range.overlaps(bucket.values) == (at < count) }
  claim bucket.meets(rule, ranges)
    == (is_in(bucket.filling, rule)
      or has_piece(bucket.pieces, bucket.piece_count, rule, ranges[..count]))

  prove if is_in(bucket.filling, rule) { bucket.has(rule, max(bucket.values.low, ranges[0].low)) }
  prove every piece in bucket.pieces {
    every range in ranges {
      if range.overlaps(piece.values) { bucket.has(piece.rule, max(piece.values.low, range.low)) }
    }
  }
}
