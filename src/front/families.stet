// Finds the rules that can share a guard entry. A family's rules have the same conditions in all
// but one field, as a list of blocked addresses does. So one entry can match just the inputs that
// any of them matches.

import ../common/hashing { mixed }
import ../rules { RuleList }
import ../values { Values }

// `numbers` is the same for the rules of a family. `is_seen` is scratch space, and is left clear.
pub type Families { pub readonly numbers: List<u32>, is_seen: List<Bool> }

// The rules that match `first` in every field but `field`.
data Group { field: u32, first: u32, size: u32 }

pub fn Families.new<T: Owned + Copy + Equal>(list: RuleList<T>) -> Families {
  count = list.rules.size
  if list.field_count == 1 {
    return Families { numbers: List.filled(count, 0), is_seen: [false] }
  }

  // A rule is in a group for each field, and chooses the largest.
  patterns = list.rules.map(rule => rule.conditions[..])
  hashes = patterns.map(pattern => hash_of_pattern(pattern))
  var chosen = List.filled_by(count, rule => Group { field: 0, first: u32(rule), size: 1 })
  for field in 0..list.field_count {
    firsts = first_alike_except_in(field, patterns, hashes)
    var sizes = List.filled(count, u32(0))
    for first in firsts { sizes[first] += 1 }
    for rule, first in firsts {
      size = sizes[first]
      if size > chosen[rule].size { chosen[rule] = Group { field: u32(field), first, size } }
    }
  }

  // A family is numbered by its first member.
  var leaders = Map<Group, u32>()
  numbers = List.filled_by(count, rule => {
    if chosen[rule].size == 1 { u32(rule) } else { leaders.get_or_insert(chosen[rule], u32(rule)) }
  })

  Families { numbers, is_seen: List.filled(count, false) }
}

// Returns, for each pattern, the first that's equal to it in all the other fields. This is a hash
// table of its own, because a Map would need a key to be built for every pattern and field.
fn first_alike_except_in(field: Size, patterns: [[Values]], pattern_hashes: [u64]) -> List<u32> {
  hashes = List.filled_by(
    patterns.size,
    rule => pattern_hashes[rule] ^ hash_of(field, patterns[rule][field]),
  )
  slot_bits = patterns.size.bit_width() + 2
  vacant = u32(patterns.size)
  var slots = List.filled(1 << slot_bits, vacant)
  List.filled_by(patterns.size, rule => {
    var slot = Int(hashes[rule] >> (64 - slot_bits))
    while slots[slot] != vacant {
      first = slots[slot]
      if hashes[first] == hashes[rule] and are_alike(patterns[first], patterns[rule], field) {
        return first
      }

      slot = (slot + 1) & (slots.size - 1)
    }

    slots[slot] = u32(rule)
    u32(rule)
  })
}

fn are_alike(a: [Values], b: [Values], ignored: Size) -> Bool {
  a.size.all_below(field => field == ignored or a[field] == b[field])
}

// The fields' hashes are combined so that any one can be taken out again.
fn hash_of_pattern(pattern: [Values]) -> u64 {
  var hash: u64 = 0
  for field, condition in pattern { hash ^= hash_of(field, condition) }
  hash
}

fn hash_of(field: Size, condition: Values) -> u64 {
  var hash = mixed(1, field)
  for range in condition.ranges { hash = mixed(mixed(hash, range.low), range.high) }
  hash
}

// Every family's number is less than this.
pub fn Families.limit(self) -> Size { @is_seen.size }

// Returns the last wanted rule of each family, from the end backward.
pub fn Families.last_of_each(edit self, rules: [u32], is_wanted: fn(u32) -> Bool) -> List<u32> {
  claim result.size <= rules.size

  var lasts = List<u32>()
  for rule in reverse rules {
    if not @is_seen[@numbers[rule]] and is_wanted(rule) {
      @is_seen[@numbers[rule]] = true
      lasts.push(rule)
    }
  }

  for rule in lasts { @is_seen[@numbers[rule]] = false }
  lasts
}
