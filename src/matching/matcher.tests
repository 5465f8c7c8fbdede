import ../front/front { front_table }
import ../rules { Rule, RuleList }
import ../varied { edge_inputs, key_edges, varied_list }

fn finds_first_matches(seed: Int, count: Size) -> Bool {
  list = varied_list(seed, count)
  edge_inputs(list, 40)
    .all(input => list.first_match(input) == list.rules.find_where(rule => rule.matches(input)))
}

test "the index finds what trying each rule does" (seed: u32, count: u8) {
  expect finds_first_matches(seed, count)
}

test "it does so for lists that fill a sieve, or need layers" {
  expect finds_first_matches(each(0..12), each(sieve_size, 2 * sieve_size + 1))
}

test "a rule with more ranges than an outline holds doesn't match in their gaps" {
  evens = Values.one_of(List.filled_by(12, n => 2 * n))
  list = RuleList<Int>.new(2, List.filled_by(sieve_size + 1, n => Rule {
    conditions: [Values.exactly(n), evens],
    outcome: n,
    hits: 0,
  }))

  for value in -1..25 {
    expect (list.decide([700, value]) == 700) == evens.has(value)
  }
}

test "layers find rules at the edge of 32 bits, such as one for 255.255.255.255" {
  var ranges = List<(Int, Int)>()
  for at, low in key_edges {
    for high in key_edges[at..] { ranges.push((low, high)) }
  }

  list = RuleList<Int>.new(2, List.filled_by(sieve_size + 1, n => {
    (low, high) = ranges[n % ranges.size]
    Rule { conditions: [Values.exactly(n), Values.between(low, high)], outcome: n, hits: 1 }
  }))

  expect layers_and_sieves(list.rules.map(rule => rule.conditions[..])) is :several_fields([_], [])
  front = front_table(list, list.rules.size)
  for n, (low, high) in ranges {
    for value in key_edges {
      is_inside = low <= value <= high
      expect list.decide([n, value]) == if is_inside { n } else { none }
      expect front.lookup([n, value]) == if is_inside { :answer(n) } else { :defer }
    }
  }
}
