// A rule's conditions packed into eight 32-bit ranges, which are all tested at once. That suits
// inputs such as addresses and ports. If a rule has too many ranges or fields, its outline is wider
// than it is, and can only rule an input out.

import ./values { Values }

const slot_count = 8

pub type Slots = [u32; slot_count]

// Says which field each slot tests. A field with several slots has them side by side.
pub type Layout { fields: [Size; slot_count], tested_count: Size }

pub Layout is Equal

// A field's slots don't overlap, and its spare ones are backward.
pub data Outline {
  lows: Slots = [1; slot_count],
  highs: Slots = [0; slot_count],
  position: u32,
  is_exact: Bool,
}

// Gives a slot to each of the first few fields, and the rest to those whose rules need them most.
pub fn Layout.new(sample: [[Values]], fields: [Size]) -> Layout {
  tested = fields.first_items(slot_count)
  var slots = tested.list()
  while slots.size < slot_count {
    neediest = tested.max_by(field => {
      held = slots.count(slot => slot == field)
      sample.count(row => row[field].ranges.size > held)
    })

    slots.push(neediest else panic("a layout has a field"))
  }

  slots.sort()
  var layout = Layout { fields: [0; slot_count], tested_count: tested.size }
  layout.fields.copy_from(slots)
  layout
}

// An outline is only asked about values that fit, so it needs just that part of a range.
fn key_of(value: Int) -> u32 { u32(value.clamp(0, u32.max_value())) }

pub fn Layout.outline_of(self, conditions: [Values], position: u32) -> Outline {
  var outline = Outline { position, is_exact: conditions.size == @tested_count }, next = 0
  for slot, field in @fields {
    ranges = conditions[field].ranges
    is_last = slot + 1 == slot_count or @fields[slot + 1] != field
    if next < ranges.size {
      // A field's last slot takes all the ranges that are left, and the gaps between them.
      last = if is_last { ranges.size - 1 } else { next }
      (low, high) = (ranges[next].low, ranges[last].high)
      if last > next { outline.is_exact = false }
      if high >= 0 and low <= u32.max_value() {
        (outline.lows[slot], outline.highs[slot]) = (key_of(low), key_of(high))
      }
    }

    next = if is_last { 0 } else { next + 1 }
  }

  outline
}

// Returns the value that each slot tests, or none if one of them doesn't fit.
pub inline fn Layout.keys_of(self, input: [Int]) -> Slots? {
  var keys: Slots = [0; slot_count], all_bits = 0
  for slot in 0..slot_count {
    value = input[@fields[slot]]
    keys[slot] = u32(value & 0xffff_ffff)
    all_bits |= value
  }

  if all_bits >> 32 == 0 { keys } else { none }
}

pub inline fn Layout.fits(self, outline: Outline, keys: Slots) -> Bool {
  var inside: u32 = 0
  for slot in 0..slot_count {
    is_inside = (outline.lows[slot] <= keys[slot]) & (keys[slot] <= outline.highs[slot])
    inside |= if is_inside { u32(1) << slot } else { 0 }
  }

  inside.count_ones() == @tested_count
}
