// Tries up to 1,024 rules at once. Each of an input's values picks the set of rules that accept it,
// and the first rule that's in all of those sets is the match.

import masks { bitmask_x16, first_set_bit }
import ../common/words { is_clear, is_in }
import ../values { Values }
import ./column { Bits, Column, word_count }
import ./indexing { ascend, have_fields, is_first_of, is_match, takes }

pub const sieve_size = 64 * word_count

pub type Sieve { pub readonly positions: List<u32>, columns: List<Column> }

pub Sieve is Equal

// `patterns` has the conditions of every rule in the list, and `positions` ascend.
pub fn Sieve.new(patterns: [[Values]], positions: [u32]) -> Sieve {
  require 0 < positions.size <= sieve_size
  claim result.positions == positions
  claim if every position in positions { position < patterns.size } { result.indexes(patterns) }

  var columns = List<Column>()
  for field in 0..patterns[0].size {
    if positions.all(position => patterns[position][field].is_anything()) { continue }
    columns.push(Column(patterns, positions, field))
  }

  Sieve { positions, columns }
}

// Returns the position of the first rule that matches, or `limit` if that's smaller.
pub inline fn Sieve.first_match(self, input: [Int], limit: Size) -> Size {
  claim @finds(input, limit, result)

  var matching: Bits = [u64.max_value(); word_count]
  for at, column in @columns {
    invariant every bit in 0..sieve_size {
      is_in(matching, bit) == all_have(@columns[..at], bit, input)
    }

    keep_only(edit matching, column.set_of(input[column.field]))
  }

  min(@positions[first_rule(matching) else return limit], limit)
}

// A loop over whole arrays is what gets the search a version for AVX-512.
inline fn keep_only(edit set: Bits, other: [u64]) {
  require other.size == word_count
  claim every rule: Int {
    is_in(set, rule) == (is_in(old set, rule) and is_in(other, rule))
  }

  for word in 0..word_count { set[word] &= other[word] }
}

inline fn first_rule(set: Bits) -> Size? {
  claim if result is some(first) {
    is_in(set, first) and every rule in 0..first { not is_in(set, rule) }
  } else {
    is_clear(set)
  }

  word = first_set_bit(bitmask_x16(at => set[at] != 0))
  if word >= word_count { none } else { 64 * word + first_set_bit(set[word]) }
}

pub spec fn Sieve.indexes(self, patterns: [[Values]]) -> Bool {
  opaque

  patterns.size > 0
    and @positions.size <= sieve_size
    and (every position in @positions { position < patterns.size })
    and (every column in @columns {
      column.field < patterns[0].size and column.indexes(patterns, @positions)
    })
    and every field in 0..patterns[0].size { is_tested(field, @columns, patterns, @positions) }
}

// `found` is the first rule that every column lets through, or `limit` if that's smaller.
pub spec fn Sieve.finds(self, input: [Int], limit: Int, found: Int) -> Bool {
  opaque

  (found == limit and every bit in 0..sieve_size { not all_have(@columns, bit, input) })
    or any first, position in @positions {
      found == min(position, limit)
        and all_have(@columns, first, input)
        and every bit in 0..first { not all_have(@columns, bit, input) }
    }
}

// The field has a column, unless all of the rules accept anything there.
spec fn is_tested(field: Int, columns: [Column], patterns: [[Values]], positions: [u32]) -> Bool {
  (any column in columns { column.field == field }) or every position in positions {
    every value: Int { takes(patterns, field, position, value) }
  }
}

spec fn all_have(columns: [Column], bit: Int, input: [Int]) -> Bool {
  opaque

  every column in columns {
    column.field < input.size and column.has(bit, input[column.field])
  }
}

pub proof fn sieve_finds_first(
  sieve: Sieve,
  patterns: [[Values]],
  input: [Int],
  limit: Int,
  found: Int,
) {
  require sieve.indexes(patterns),
    have_fields(patterns, input.size),
    sieve.finds(input, limit, found)
  require ascend(sieve.positions)
  claim is_first_of(sieve.positions, patterns, input, limit, found)

  // A rule gets through every column exactly when it matches.
  prove every bit, position in sieve.positions {
    all_have(sieve.columns, bit, input) == is_match(patterns, position, input)
  }
}
