import ./rules { Rule, RuleList }
import ./varied { edge_inputs, varied_list }

fn finds_first_matches(seed: Int, count: Size) -> Bool {
  list = varied_list(seed, count)
  edge_inputs(list, 40)
    .all(input => list.first_match(input) == list.rules.find_where(rule => rule.matches(input)))
}

test "the index finds what trying each rule does" (seed: u32, count: u8) {
  expect finds_first_matches(seed, count)
}

test "it does so for lists that fill a sieve, or need layers" {
  expect finds_first_matches(each(0..12), each(sieve_size, 2 * sieve_size + 1))
}

test "a rule with more ranges than an outline holds doesn't match in their gaps" {
  evens = Values.one_of(List.filled_by(12, n => 2 * n))
  list = RuleList<Int>.new(2, List.filled_by(sieve_size + 1, n => Rule {
    conditions: [Values.exactly(n), evens],
    outcome: n,
    hits: 0,
  }))

  for value in -1..25 {
    expect (list.decide([700, value]) == 700) == evens.has(value)
  }
}
