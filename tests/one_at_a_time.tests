// A firewall whose front table has to notice that one rule has made others cheaper. The fields are
// the source and the port.

import busyrules { Rule, RuleList, Values, front_table }

type Action = allow | deny

fn ban(source: Int, low: Int, high: Int) -> Rule<Action> {
  Rule { conditions: [Values.exactly(source), Values.between(low, high)], outcome: :deny, hits: 0 }
}

fn service(port: Int, hits: Size) -> Rule<Action> {
  Rule { conditions: [Values.anything(), Values.exactly(port)], outcome: :allow, hits }
}

fn firewall() -> RuleList<Action> {
  var rules = List.filled_by(10, n => ban(n, 0, 1000 + n))
  rules += List.filled_by(45, n => ban(100 + n, n, n))
  rules += List.filled_by(45, n => service(n, if n == 0 { 2000 } else { 1000 }))
  rules += List.filled_by(87, n => ban(200 + n, 2000, 3000 + n))
  rules.push(service(2000, 8800))
  RuleList<Action>.new(2, rules)
}

test "the first service's guards let the other 44 in" {
  front = front_table(firewall(), 100)
  expect front.answered_hits == 46_000
  expect front.lookup([50, 7]) == :answer(:allow)
  expect front.lookup([each(3, 107), 7]) != :answer(:allow)
}

expect front_table(firewall(), 99).answered_hits >= 45_000
expect front_table(firewall(), 110).answered_hits >= 46_000
expect front_table(firewall(), 188).answered_hits == 54_800
