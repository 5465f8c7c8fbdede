// Finds the large sets that several rules name in one field, such as address groups. A rule's
// ranges are split into such a core, and any extras that it names as well.

import ../common/hashing { mixed }
import ../common/words { words_for }
import ../values { Range, Values, covers }

// A set with fewer ranges is quick to search for, however many rules name it.
const fewest_core_ranges = 8

// A range that this many rules name is never an extra, even beside far more common ones.
const common_count = 16

pub data Share { core: u32, extras: Values }

// `shares` has none for a rule that has no core.
pub data Cores { sets: List<Values> = [], shares: List<Share?> = [] }

pub fn Cores.new(conditions: [[Range]]) -> Cores {
  claim result.make_up(conditions)

  tally = Tally(conditions)
  have_cores = have_cores_of(conditions, tally)
  var cores = Cores {}, numbers = Map<List<Range>, u32>()
  for rule, ranges in conditions {
    invariant every known, number in numbers {
      number < cores.sets.size and cores.sets[number].ranges == known
    }

    if not have_cores[rule] {
      cores.shares.push(none)
      continue
    }

    (common, extras) = tally.split(ranges)
    core = numbers.get_or_insert(common.ranges, u32(cores.sets.size))
    if core == cores.sets.size { cores.sets.push(common) }
    cores.shares.push(Share { core, extras })
  }

  cores
}

// A core has to be shared, and to save more memory than two sets of rules take.
fn have_cores_of(conditions: [[Range]], tally: Tally) -> List<Bool> {
  var sharers = Map<(u64, Size), List<Size>>()
  for rule, ranges in conditions {
    if ranges.size < fewest_core_ranges { continue }
    least = tally.least_common(ranges)
    var hash: u64 = 0, size: Size = 0
    for range in ranges {
      if tally.count_of(range) >= least { (hash, size) = (hash +% hash_of(range), size + 1) }
    }

    if size >= fewest_core_ranges { sharers.get_or_insert((hash, size), []).push(rule) }
  }

  var have_cores = List.filled(conditions.size, false)
  for (_, size), rules in sharers {
    pays = rules.size > 1 and rules.size * size >= words_for(conditions.size)
    for rule in rules { have_cores[rule] = pays }
  }

  have_cores
}

// Counts the large sets that have each range, by its hash. A collision could only cost speed.
type Tally { counts: List<u32> }

fn Tally.new(conditions: [[Range]]) -> Tally {
  large = conditions.filter(ranges => ranges.size >= fewest_core_ranges)
  var tally = Tally { counts: List.filled(1 << large.sum(ranges => ranges.size).bit_width(), 0) }
  for ranges in large {
    for range in ranges { tally.counts[tally.slot_of(range)] += 1 }
  }

  tally
}

fn hash_of(range: Range) -> u64 { mixed(mixed(1, range.low), range.high) }

fn Tally.slot_of(self, range: Range) -> Size { Size(hash_of(range) & u64(@counts.size - 1)) }

fn Tally.count_of(self, range: Range) -> Int { @counts[@slot_of(range)] }

// Returns how often one of these ranges has to be named, to be in their core.
fn Tally.least_common(self, ranges: [Range]) -> Int {
  half_average = ranges.sum(range => @count_of(range)).ceil_div(2 * ranges.size)
  min(half_average, common_count)
}

// Returns the core and the extras.
fn Tally.split(self, ranges: [Range]) -> (Values, Values) {
  claim every value: Int {
    covers(ranges, value) == (result.0.holds(value) or result.1.holds(value))
  }

  least = @least_common(ranges)
  (
    Values.of_ranges(ranges.filter(range => @count_of(range) >= least)),
    Values.of_ranges(ranges.filter(range => @count_of(range) < least)),
  )
}

pub spec fn Cores.make_up(self, conditions: [[Range]]) -> Bool {
  @shares.size == conditions.size and every rule, found in @shares {
    if found is some(share) {
      share.core < @sets.size and every value: Int {
        covers(conditions[rule], value)
          == (@sets[share.core].holds(value) or share.extras.holds(value))
      }
    }
  }
}
