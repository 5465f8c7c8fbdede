// Firewalls of the kinds that users have reported. Every cost is 1.

import busyrules { Range, Rule, RuleList, Values }

pub const deny = 0
pub const allow = 1

pub fn deny_all(field_count: Size, hits: Int = 1) -> Rule<Int> {
  Rule { conditions: List.filled(field_count, Values.anything()), outcome: deny, hits }
}

// Blocks of 256 addresses, which start this far apart.
pub fn subnets(count: Size, step: Int, first: Int = 0) -> Values {
  Values.of_ranges(List.filled_by(count, k => {
    Range { low: first + step * k, high: first + step * k + 255 }
  }))
}

// Allows a country's blocks to 5,000 services. The fields are the source, the server and the port.
pub fn one_address_group() -> RuleList<Int> {
  group = subnets(1000, 65_536)
  var rules = List.filled_by(5000, n => Rule {
    conditions: [group, Values.exactly(n / 40), Values.exactly(n % 40)],
    outcome: allow,
    hits: n + 1,
  })

  rules.push(deny_all(3))
  RuleList<Int>.new(3, rules)
}

// One server's rules, with these hits. Each deny is for one source, and each allow is for one port.
pub fn section(server: Int, denies: [Int], allows: [Int]) -> List<Rule<Int>> {
  List.filled_by(denies.size, source => Rule {
    conditions: [Values.exactly(source), Values.exactly(server), Values.anything()],
    outcome: deny,
    hits: denies[source],
  })
    + List.filled_by(allows.size, port => Rule {
      conditions: [Values.anything(), Values.exactly(server), Values.exactly(port)],
      outcome: allow,
      hits: allows[port],
    })
}

pub fn even_numbers(first: Int, count: Size) -> Values {
  Values.one_of(List.filled_by(count, k => first + 2 * k))
}

// Each of 20,000 allows takes 2,000 rows, and one guard. The fields are the source, the server and
// the port.
pub fn large_rules_below_a_deny() -> RuleList<Int> {
  var first = deny_all(3, hits: 0)
  first.conditions[0] = Values.exactly(0)
  RuleList<Int>.new(
    3,
    [first] + List.filled_by(20_000, n => Rule {
      conditions: [subnets(20, 512), even_numbers(20 * n, 10), even_numbers(8000, 10)],
      outcome: allow,
      hits: 100,
    }),
  )
}
