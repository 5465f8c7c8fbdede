test "a value is in the first interval that doesn't end below it" (ends: List<Int>, other: Int) {
  intervals = Intervals(ends)
  distinct = Set.of(ends)
  for end in ends + [other, Int.min_value(), Int.max_value()] {
    for value in [end.saturating_sub(1), end, end.saturating_add(1)] {
      expect intervals.find(value) == distinct.count(earlier => earlier < value)
      expect intervals.find(value) < intervals.count()
    }
  }
}

test "ends that crowd together at every scale are told apart" {
  ends = List.filled_by(63, bit => 1 << bit)
  intervals = Intervals(ends)
  for n, end in ends {
    expect intervals.find(end) == n and intervals.find(end + 1) == n + 1
  }
}

test "a range is a run of whole intervals" {
  ranges = [Range { low: 5, high: 9 }, Range { low: Int.min_value(), high: 6 }]
  var ends = List<Int>()
  add_ends(edit ends, ranges)
  intervals = Intervals(ends)
  expect ranges.map(range => intervals.span_of(range)) == [(1, 3), (0, 2)]
}
