// Returns the positions of the rules that a layer on these conditions leaves out.
fn left_out(conditions: [Values]) -> List<u32> {
  patterns: List<List<Values>> = conditions.map(condition => [condition, Values.anything()])
  layer_of(
    patterns.map(pattern => pattern[..]),
    List.filled_by(patterns.size, n => u32(n)),
    0,
    Packing([], [0, 1]),
  ).1
}

test "a rule that covers too many others is left out" {
  expect left_out([Values.anything()] + List.filled_by(300, n => Values.exactly(n))) == [0]
}

test "rules that crowd into one interval are left out" {
  (count, expected) = each((most_candidates, 0), (most_candidates + 1, most_candidates + 1))
  expect left_out(List.filled(count, Values.exactly(80)) + [Values.one_of([22, 25])]).size
    == expected
}
