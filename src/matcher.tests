import ./varied { edge_inputs, varied_list }

fn finds_first_matches(seed: Int, count: Size) -> Bool {
  list = varied_list(seed, count)
  edge_inputs(list, 40)
    .all(input => list.first_match(input) == list.rules.find_where(rule => rule.matches(input)))
}

test "the index finds what trying each rule does" (seed: u32, count: u8) {
  expect finds_first_matches(seed, count)
}
