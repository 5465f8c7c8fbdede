// The values that a rule accepts in one field of an input.

// Both ends are included, so that a range can reach the largest Int.
pub data Range { low: Int, high: Int } where low <= high

internal fn Range.contains(self, other: Range) -> Bool { @low <= other.low and other.high <= @high }

pub data BackwardRange { low: Int, high: Int }

BackwardRange is Shown {
  fn text(self) -> Text { "the range from {@low} to {@high} ends before it starts" }
}

// A set of Ints. Its ranges ascend and have gaps between them, so a set has just one form, and `==`
// compares members.
pub type Values { pub readonly ranges: List<Range> }
  claim are_apart(@ranges)

pub Values is Equal

pub fn Values.anything() -> Values {
  claim every value: Int { result.holds(value) }

  Values { ranges: alone(Range { low: Int.min_value(), high: Int.max_value() }) }
}

pub fn Values.exactly(only: Int) -> Values {
  claim every value: Int { result.holds(value) == (value == only) }

  Values { ranges: alone(Range { low: only, high: only }) }
}

// Both ends are included. A backward range is refused, since its rule would silently never match.
pub fn Values.between(low: Int, high: Int) -> Values fails BackwardRange {
  claim fails == (low > high)
  claim if succeeds {
    every value: Int { result.holds(value) == (low <= value <= high) }
  }

  if low > high { fail BackwardRange { low, high } }
  Values { ranges: alone(Range { low, high }) }
}

// A list literal has room to grow, which would take most of a rule's memory.
fn alone(range: Range) -> List<Range> {
  var ranges = List<Range>()
  ranges.reserve_exact(1)
  ranges.push(range)
  ranges
}

pub fn Values.one_of(members: [Int]) -> Values {
  claim every value: Int { result.holds(value) == members.has(value) }

  Values.of_ranges(members.map(member => Range { low: member, high: member }))
}

pub fn Values.union_of(sets: [Values]) -> Values {
  claim every value: Int {
    result.holds(value) == any set in sets { set.holds(value) }
  }

  var ranges = List<Range>()
  for at, set in sets {
    invariant every value: Int {
      covers(ranges, value) == any done in 0..at { sets[done].holds(value) }
    }

    ranges.extend(set.ranges)
  }

  Values.of_ranges(ranges)
}

// The ranges may overlap, and be in any order.
pub fn Values.of_ranges(ranges: [Range]) -> Values {
  claim every value: Int { result.holds(value) == covers(ranges, value) }

  ascending = ranges.sorted_by(range => range.low)
  var merged = List<Range>()
  for at, range in ascending {
    invariant every value: Int { covers(merged, value) == covers(ascending[..at], value) }

    add_highest(edit merged, range)
  }

  merged.shrink_to_fit()
  Values { ranges: merged }
}

fn add_highest(edit ranges: List<Range>, range: Range) {
  proved require are_apart(ranges), every kept in ranges { kept.low <= range.low }
  claim are_apart(ranges)
  claim every kept in ranges { kept.low <= range.low }
  claim every value: Int {
    covers(ranges, value) == (covers(old ranges, value) or range.low <= value <= range.high)
  }

  last = ranges.size - 1
  if last >= 0 and range.low <= i128(ranges[last].high) + 1 {
    ranges[last] = Range { low: ranges[last].low, high: max(ranges[last].high, range.high) }
  } else {
    ranges.push(range)
  }
}

internal fn Values.is_anything(self) -> Bool {
  claim if result {
    every value: Int { @holds(value) }
  }

  @ranges is [only] and only.low == Int.min_value() and only.high == Int.max_value()
}

pub fn Values.has(self, value: Int) -> Bool {
  claim result == @holds(value)

  @value_in(Range { low: value, high: value }) is not none
}

// Returns a value that both sets have, if there is one.
pub fn Values.shared_value(self, other: Values) -> Int? {
  claim if result is some(value) { @holds(value) and other.holds(value) }
  claim if result is none {
    every value: Int { not (@holds(value) and other.holds(value)) }
  }

  // Searching the longer list keeps a huge set cheap to compare with many small ones.
  if @ranges.size < other.ranges.size {
    other.value_in_any(@ranges)
  } else {
    @value_in_any(other.ranges)
  }
}

fn Values.value_in_any(self, ranges: [Range]) -> Int? {
  claim if result is some(value) { @holds(value) and covers(ranges, value) }
  claim if result is none {
    every value: Int { not (@holds(value) and covers(ranges, value)) }
  }

  for range in ranges {
    if @value_in(range) is some(value) { return value }
  }

  none
}

fn Values.value_in(self, range: Range) -> Int? {
  claim if result is some(value) { @holds(value) and range.low <= value <= range.high }
  claim if result is none {
    every value: Int { not (@holds(value) and range.low <= value <= range.high) }
  }

  nearest = try @ranges.get(@ranges.partition_point(own => own.high < range.low))
  if nearest.low <= range.high { max(nearest.low, range.low) } else { none }
}

// Returns the first range that has this value or a greater one.
internal fn Values.range_from(self, value: Int) -> Range? {
  claim if result is some(range) {
    value <= range.high
      and (every other in range.low..=range.high { @holds(other) })
      and every other in value..range.low { not @holds(other) }
  }

  claim if result is some(range) { not @holds(range.low - 1) and not @holds(range.high + 1) }
  claim if result is none {
    every other: Int { other < value or not @holds(other) }
  }

  @ranges.get(@ranges.partition_point(range => range.high < value))
}

pub inline fn any_overlaps(ranges: [Range], low: Int, high: Int) -> Bool {
  proved require are_apart(ranges)
  claim result == any range in ranges { range.low <= high and low <= range.high }

  ranges.get(ranges.partition_point(range => range.high < low)) is some(nearest)
    and nearest.low <= high
}

// What it means for a set to have a value. The claims are written in terms of this.
pub spec fn Values.holds(self, value: Int) -> Bool { covers(@ranges, value) }

pub spec fn covers(ranges: [Range], value: Int) -> Bool {
  any range in ranges { range.low <= value <= range.high }
}

pub spec fn meet(a: [Range], b: [Range]) -> Bool {
  any value: Int { covers(a, value) and covers(b, value) }
}

pub spec fn meeting_point(a: [Range], b: [Range]) -> Int {
  claim if meet(a, b) { covers(a, result) and covers(b, result) }

  if a.find_where(range => covers(b, range.low)) is some(at) { return a[at].low }
  if b.find_where(range => covers(a, range.low)) is some(at) { b[at].low } else { 0 }
}

internal spec fn Range.holds(self, value: Int) -> Bool { @low <= value <= @high }

internal spec fn Range.overlaps(self, other: Range) -> Bool {
  @low <= other.high and other.low <= @high
}

pub spec fn are_apart(ranges: [Range]) -> Bool {
  every later in 0..ranges.size {
    every earlier in 0..later { ranges[earlier].high + 1 < ranges[later].low }
  }
}
