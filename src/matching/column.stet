// Finds which of a sieve's rules accept a value in one field.

import sorted/numbers { sort_ints }
import ../common/intervals { Intervals }
import ../common/words { clear_bit, is_in, set_bit }
import ../values { Range, Values, any_overlaps, are_apart, covers }
import ./indexing { intervals_for, takes }

pub const word_count = 16
const bit_count = 64 * word_count

pub type Bits = [u64; word_count]

// `sets[set_numbers[interval]]` has the rules that accept an interval. Equal sets are stored once.
pub type Column {
  pub readonly field: Size,
  intervals: Intervals,
  set_numbers: List<u32>,
  sets: List<Bits>,
}

pub Column is Equal

// A set's bits stand for `positions`.
pub fn Column.new(patterns: [[Values]], positions: [u32], field: Size) -> Column {
  proved require positions.size <= bit_count
  claim result.field == field and result.indexes(patterns, positions)

  intervals = intervals_for(patterns, positions, field)
  conditions = positions.map(position => patterns[position][field].ranges[..])
  (set_numbers, sets) = sets_of(conditions, intervals)
  Column { field, intervals, set_numbers, sets }
}

// Returns the number of each interval's set, and the sets.
fn sets_of(conditions: [[Range]], intervals: Intervals) -> (List<u32>, List<Bits>) {
  proved require conditions.size <= bit_count
  proved require every ranges in conditions { are_apart(ranges) and intervals.suit(ranges) }
  claim result.0.size == intervals.count()
  claim every interval, number in result.0 {
    number < result.1.size and is_set_of(interval, result.1[number], conditions, intervals)
  }

  changes = changes_of(conditions, intervals)
  var numbers = Map<Bits, u32>(), set_numbers = List<u32>(), sets = List<Bits>()
  set_numbers.reserve_exact(intervals.count())
  var set: Bits = [0; word_count], next: Size = 0
  for interval, values in intervals.bounds() {
    invariant set_numbers.size == interval and is_set_of(interval - 1, set, conditions, intervals)
    invariant next <= changes.size and every at in 0..next { changes[at] < interval * bit_count }
    invariant every known, number in numbers { number < sets.size and sets[number] == known }
    invariant every done, number in set_numbers {
      number < sets.size and is_set_of(done, sets[number], conditions, intervals)
    }

    while next < changes.size and changes[next] < (interval + 1) * bit_count {
      invariant every bit, ranges in conditions {
        is_in(set, bit) == intervals.touch(ranges, interval)
          or any at in next..changes.size { changes[at] == interval * bit_count + bit }
      }

      bit = changes[next] % bit_count
      if any_overlaps(conditions[bit], values.low, values.low) {
        set_bit(edit set, bit)
      } else {
        clear_bit(edit set, bit)
      }

      prove is_in(set, bit) == covers(conditions[bit], values.low)
      next += 1
    }

    number = numbers.get_or_insert(set, u32(sets.size))
    if number == sets.size { sets.push(set) }
    set_numbers.push(number)
  }

  sets.shrink_to_fit()
  (set_numbers, sets)
}

// A rule's bit can only change where one of its ranges starts, or just after one ends. Returns
// those places in order, each as its interval and its bit packed together.
fn changes_of(conditions: [[Range]], intervals: Intervals) -> List<Int> {
  claim every later in 0..result.size {
    every earlier in 0..later { result[earlier] <= result[later] }
  }

  claim every bit, ranges in conditions { has_changes(result, bit, ranges, intervals) }

  var changes = List<Int>()
  for bit, ranges in conditions {
    invariant every done in 0..bit { has_changes(changes, done, conditions[done], intervals) }

    add_changes(edit changes, bit, ranges, intervals)
  }

  sort_ints(edit changes)
  changes
}

inline fn add_changes(edit changes: List<Int>, bit: Size, ranges: [Range], intervals: Intervals) {
  claim every change in old changes { changes.has(change) }
  claim has_changes(changes, bit, ranges, intervals)

  for range in ranges {
    (first, end) = intervals.span_of(range)
    changes.push(first * bit_count + bit)
    changes.push(end * bit_count + bit)
  }
}

pub inline fn Column.set_of(self, value: Int) -> [u64] {
  claim every bit: Int { is_in(result, bit) == @has(bit, value) }

  @sets[@set_numbers[@intervals.find(value)]][..]
}

pub spec fn Column.has(self, bit: Int, value: Int) -> Bool {
  opaque

  interval = @intervals.interval_of(value)
  interval < @set_numbers.size
    and @set_numbers[interval] < @sets.size
    and is_in(@sets[@set_numbers[interval]], bit)
}

pub spec fn Column.indexes(self, patterns: [[Values]], positions: [u32]) -> Bool {
  every bit, position in positions {
    every value: Int { @has(bit, value) == takes(patterns, @field, position, value) }
  }
}

spec fn is_set_of(interval: Int, set: Bits, conditions: [[Range]], intervals: Intervals) -> Bool {
  every bit, ranges in conditions { is_in(set, bit) == intervals.touch(ranges, interval) }
}

spec fn has_change(changes: [Int], interval: Int, bit: Int) -> Bool {
  any change in changes { change == interval * bit_count + bit }
}

spec fn has_changes(changes: [Int], bit: Int, ranges: [Range], intervals: Intervals) -> Bool {
  every interval in 0..intervals.count() {
    intervals.touch(ranges, interval) == intervals.touch(ranges, interval - 1)
      or has_change(changes, interval, bit)
  }
}
