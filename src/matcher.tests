import ./varied { edge_inputs, varied_list }

fn finds_first_matches(seed: Int, count: Size) -> Bool {
  list = varied_list(seed, count)
  edge_inputs(list, 40)
    .all(input => list.first_match(input) == list.rules.find_where(rule => rule.matches(input)))
}

test "the index finds what trying each rule does" (seed: u32, count: u8) {
  expect finds_first_matches(seed, count)
}

test "it does so for lists that fill a sieve, or need layers" {
  expect finds_first_matches(each(0..12), each(sieve_size, 2 * sieve_size + 1))
}
