// A rule's conditions packed into eight 32-bit ranges, which are all tested at once. That suits
// inputs such as addresses and ports. If a rule has too many ranges or fields, its outline is wider
// than it is, and can only rule an input out.

import masks { bitmask_x16 }
import ../rules { accepts }
import ../values { Range, Values, are_apart, covers }

const slot_count = 8

pub type Slots = [u32; slot_count]

// Says which field each slot tests. A field with several slots has them side by side, and
// `joined` has a bit for each but its last. All the fields before `first_untested` have a slot.
pub type Packing { fields: [Size; slot_count], joined: u8, first_untested: Size }
  claim are_joined(@fields, @joined)
  claim every field in 0..@first_untested {
    any tested in @fields { tested == field }
  }

pub Packing is Equal

// A field's spare slots are backward.
pub data Outline {
  lows: Slots = [1; slot_count],
  highs: Slots = [0; slot_count],
  position: u32,
  is_exact: Bool,
}

// Gives a slot to each of the first few fields, and the rest to those whose rules need them most.
pub fn Packing.new(sample: [[Values]], fields: [Size]) -> Packing {
  tested = fields.first_items(slot_count)
  var slots = tested.list()
  while slots.size < slot_count {
    neediest = tested.max_by(field => {
      held = slots.count(slot => slot == field)
      sample.count(pattern => pattern[field].ranges.size > held)
    })

    slots.push(neediest else panic("a packing has a field"))
  }

  packing_of(slots)
}

fn packing_of(slots: [Size]) -> Packing {
  var fields: [Size; slot_count] = [0; slot_count]
  fields.copy_from(slots)
  fields.sort()
  joined = u8(bitmask_x16(slot => slot + 1 < slot_count and fields[slot] == fields[slot + 1]))
  var first_untested: Size = 0
  while fields.has(first_untested) { first_untested += 1 }

  Packing { fields, joined, first_untested }
}

pub fn Packing.outline_of(self, conditions: [Values], position: u32) -> Outline {
  claim result.position == position and @is_outline_of(result, conditions)

  var outline = Outline { position, is_exact: conditions.size <= @first_untested }, next: Size = 0
  for slot, field in @fields {
    invariant (next > 0) == (0 < slot < slot_count and @fields[slot - 1] == @fields[slot])
    invariant every done in 0..slot {
      @fields[done] < conditions.size and every at, range in conditions[@fields[done]].ranges {
        (slot < slot_count and @fields[done] == @fields[slot] and at >= next)
          or @takes_all(outline, slot, @fields[done], range)
      }
    }

    ranges = conditions[field].ranges
    is_last = slot + 1 == slot_count or @fields[slot + 1] != field

    // A field's last slot takes all the ranges that are left, and the gaps between them.
    end = if is_last { ranges.size } else { min(next + 1, ranges.size) }
    if end > next + 1 { outline.is_exact = false }
    (outline.lows[slot], outline.highs[slot]) = keys_around(ranges, next, end)
    next = if is_last { 0 } else { next + 1 }
  }

  outline
}

// Returns the lowest and highest keys of `ranges[first..end]`, or a backward pair if they have
// none. An outline is only asked about values that fit in 32 bits, so it needs just that part of a
// range.
fn keys_around(ranges: [Range], first: Size, end: Size) -> (u32, u32) {
  proved require are_apart(ranges) and end <= ranges.size
  claim every key: u32 {
    every at in first..end {
      if ranges[at].holds(key) { result.0 <= key <= result.1 }
    }
  }

  claim every key: u32 {
    if end <= first + 1 and result.0 <= key <= result.1 { covers(ranges, key) }
  }

  if first >= end { return (1, 0) }
  (low, high) = (ranges[first].low, ranges[end - 1].high)
  if high >= 0 and low <= u32.max_value() { (key_of(low), key_of(high)) } else { (1, 0) }
}

fn key_of(value: Int) -> u32 { u32(value.clamp(0, u32.max_value())) }

// Returns the value that each slot tests, or none if one of them doesn't fit.
pub inline fn Packing.keys_of(self, input: [Int]) -> Slots? {
  claim if result is some(keys) { @are_keys_of(keys, input) }

  var keys: Slots = [0; slot_count], all_bits: u64 = 0
  for slot in 0..slot_count {
    invariant every done in 0..slot {
      @fields[done] < input.size
        and (all_bits > u32.max_value() or keys[done] == input[@fields[done]])
    }

    value = input[@fields[slot]]
    keys[slot] = u32.wrap(value)
    all_bits |= u64.wrap(value)
  }

  if all_bits <= u32.max_value() { keys } else { none }
}

pub inline fn Packing.fits(self, outline: Outline, keys: Slots) -> Bool {
  claim result == @has_each_field(outline, keys)

  var inside: u32 = 0
  for slot in 0..slot_count {
    invariant every bit in 0..slot_count {
      has_bit(inside, bit) == (bit < slot and outline.has(bit, keys[bit]))
    }

    is_inside = (outline.lows[slot] <= keys[slot]) & (keys[slot] <= outline.highs[slot])
    inside |= if is_inside { u32(1) << slot } else { 0 }
  }

  proof runs_are_fields(@fields, @joined)
  has_each_run(inside, @joined)
}

// Says whether each run of joined slots has a bit. The sum carries any of a run's bits to its last.
inline fn has_each_run(bits: u32, joined: u8) -> Bool {
  claim if not has_bit(joined, 7) {
    result == every slot in 0..8 {
      any other in 0..8 { has_bit(bits, other) and share_run(joined, slot, other) }
    }
  } by bits

  (((bits & joined) + joined) | bits | joined) & 0xff == 0xff
}

spec fn share_run(joined: u8, a: Int, b: Int) -> Bool {
  every slot in 0..8 {
    if a <= slot < b or b <= slot < a { has_bit(joined, slot) }
  }
}

spec fn are_joined(fields: [Size; slot_count], joined: u8) -> Bool {
  (every later in 0..slot_count {
    every earlier in 0..later { fields[earlier] <= fields[later] }
  })
    and every slot in 0..slot_count {
      has_bit(joined, slot) == (slot + 1 < slot_count and fields[slot] == fields[slot + 1])
    }
}

spec fn Outline.has(self, slot: Int, key: Int) -> Bool {
  0 <= slot < slot_count and @lows[slot] <= key <= @highs[slot]
}

// The field's slots before `end` have every key in the range.
spec fn Packing.takes_all(self, outline: Outline, end: Int, field: Int, range: Range) -> Bool {
  every key: u32 {
    if range.holds(key) {
      any slot in 0..end { outline.has(slot, key) and @fields[slot] == field }
    }
  }
}

// The slots before `end` have only keys that the conditions accept.
spec fn Packing.takes_only(self, outline: Outline, end: Int, conditions: [Values]) -> Bool {
  every slot in 0..end {
    every key: u32 {
      if outline.has(slot, key) {
        @fields[slot] < conditions.size and conditions[@fields[slot]].holds(key)
      }
    }
  }
}

pub spec fn Packing.is_outline_of(self, outline: Outline, conditions: [Values]) -> Bool {
  opaque

  (every field in @fields {
    field < conditions.size
      and every range in conditions[field].ranges { @takes_all(outline, slot_count, field, range) }
  })
    and if outline.is_exact {
      conditions.size <= @first_untested and @takes_only(outline, slot_count, conditions)
    }
}

pub spec fn Packing.are_keys_of(self, keys: Slots, input: [Int]) -> Bool {
  every slot, field in @fields { field < input.size and keys[slot] == input[field] }
}

// Each field that's tested has a slot that its key is in.
pub spec fn Packing.has_each_field(self, outline: Outline, keys: Slots) -> Bool {
  opaque

  every slot in 0..slot_count {
    any other in 0..slot_count {
      outline.has(other, keys[other]) and @fields[other] == @fields[slot]
    }
  }
}

proof fn runs_are_fields(fields: [Size; slot_count], joined: u8) {
  require are_joined(fields, joined)
  claim every a in 0..slot_count {
    every b in 0..slot_count { share_run(joined, a, b) == (fields[a] == fields[b]) }
  }
}

pub proof fn outline_is_right(
  packing: Packing,
  outline: Outline,
  conditions: [Values],
  keys: Slots,
  input: [Int],
) {
  require packing.is_outline_of(outline, conditions),
    packing.are_keys_of(keys, input),
    input.size == conditions.size
  claim if accepts(conditions, input) { packing.has_each_field(outline, keys) }
  claim if outline.is_exact and packing.has_each_field(outline, keys) { accepts(conditions, input) }
}
