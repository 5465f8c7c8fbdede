type Small = Int where 0 <= it <= 12

fn ranges_of(ends: [(Small, Small)]) -> List<Range> {
  ends.map(((a, b)) => Range { low: min(a, b), high: max(a, b) })
}

test "a range includes both of its ends" {
  ports = Values.between(10, 20)
  expect ports.has(10) and ports.has(20) and not ports.has(9) and not ports.has(21)
}

expect Values.between(2, 1) fails BackwardRange { low: 2, high: 1 }
expect Values.one_of([3, 1, 2, 3]) == Values.between(1, 3)
expect Values.one_of([]).shared_value(Values.anything()) is none

test "the smallest and largest Ints are values like any other" {
  value = each(Int.min_value(), Int.max_value())
  expect Values.one_of([value, value]) == Values.exactly(value)
  expect Values.anything().shared_value(Values.exactly(value)) == value
}

test "a set has just the values of its ranges" (ends: List<(Small, Small)>, value: Small) {
  ranges = ranges_of(ends)
  expect Values.of_ranges(ranges).has(value)
    == ranges.any(range => range.low <= value <= range.high)
}

test "two sets share a value only if both have it" (left: List<Small>, right: List<Small>) {
  shared = Values.one_of(left.map(n => Int(n))).shared_value(Values.one_of(right.map(n => Int(n))))
  expect shared == left.filter(value => right.has(value)).min()
}
