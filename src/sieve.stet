// Tries up to 1,024 rules at once. Each of an input's values picks the set of rules that accept it,
// and the first rule that's in all of those sets is the match.

import masks { bitmask_x16 }
import sorted/numbers { sort_ints }
import ./intervals { Intervals, add_ends }
import ./values { Values }

const word_count = 16
pub const sieve_size = 64 * word_count

type Bits = [u64; word_count]

// `sets[set_numbers[interval]]` has the rules that accept an interval. Equal sets are stored once.
data Column { field: Size, intervals: Intervals, set_numbers: List<u32>, sets: List<Bits> }

pub type Sieve { pub readonly positions: List<u32>, columns: List<Column> }

pub Sieve is Equal

// `rows` has the conditions of every rule in the list, and `positions` ascend.
pub fn Sieve.new(rows: [[Values]], positions: [u32]) -> Sieve {
  require 0 < positions.size <= sieve_size

  var columns = List<Column>()
  for field in 0..rows[0].size {
    if positions.all(position => rows[position][field].is_anything()) { continue }
    columns.push(column_of(rows, positions, field))
  }

  Sieve { positions, columns }
}

fn column_of(rows: [[Values]], positions: [u32], field: Size) -> Column {
  var ends = List<Int>()
  for position in positions { add_ends(edit ends, rows[position][field].ranges) }
  intervals = Intervals(ends)

  // A rule's bit flips where each of its ranges starts, and again after it ends.
  var flips = List<Int>()
  for bit, position in positions {
    for range in rows[position][field].ranges {
      (first, end) = intervals.span_of(range)
      flips.extend([first * sieve_size + bit, end * sieve_size + bit])
    }
  }

  sort_ints(edit flips)
  var numbers = Map<Bits, u32>(), set_numbers = List.filled(intervals.count(), u32(0))
  var set: Bits = [0; word_count], next = 0
  for interval in 0..intervals.count() {
    while flips.get(next) is some(flip) and flip / sieve_size == interval {
      set[flip % sieve_size / 64] ^= u64(1) << (flip % 64)
      next += 1
    }

    set_numbers[interval] = numbers.get_or_insert(set, u32(numbers.size))
  }

  Column { field, intervals, set_numbers, sets: numbers.keys() }
}

// Returns the position of the first rule that matches, or `limit` if that's smaller.
pub inline fn Sieve.first_match(self, input: [Int], limit: Size) -> Size {
  var matching: Bits = [u64.max_value(); word_count]
  for column in @columns {
    set = column.sets[column.set_numbers[column.intervals.find(input[column.field])]][..]
    for word in 0..word_count { matching[word] &= set[word] }
  }

  word = bitmask_x16(at => matching[at] != 0).trailing_zeros()
  if word == word_count { return limit }
  min(@positions[64 * word + matching[word].trailing_zeros()], limit)
}
