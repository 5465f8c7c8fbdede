// Firewalls with address groups, sections, large rules or a common port. Every cost is 1.

import busyrules { Range, Rule, RuleList, Values }
import random { Rng }
import ./outcomes { allow, deny }

pub fn deny_all(field_count: Size, hits: Int = 1) -> Rule<Int> {
  Rule { conditions: List.filled(field_count, Values.anything()), outcome: deny, hits }
}

// Blocks of 256 addresses, which start this far apart.
pub fn subnets(count: Size, step: Int, first: Int = 0) -> Values {
  Values.of_ranges(List.filled_by(count, k => {
    Range { low: first + step * k, high: first + step * k + 255 }
  }))
}

// Allows a country's blocks to 5,000 services. The fields are the source, the server and the port.
pub fn one_address_group() -> RuleList<Int> {
  group = subnets(1000, 65_536)
  var rules = List.filled_by(5000, n => Rule {
    conditions: [group, Values.exactly(n / 40), Values.exactly(n % 40)],
    outcome: allow,
    hits: n + 1,
  })

  rules.push(deny_all(3))
  RuleList<Int>.new(3, rules)
}

// One server's rules, with these hits. Each deny is for one source, and each allow is for one port.
pub fn section(server: Int, denies: [Int], allows: [Int]) -> List<Rule<Int>> {
  List.filled_by(denies.size, source => Rule {
    conditions: [Values.exactly(source), Values.exactly(server), Values.anything()],
    outcome: deny,
    hits: denies[source],
  })
    + List.filled_by(allows.size, port => Rule {
      conditions: [Values.anything(), Values.exactly(server), Values.exactly(port)],
      outcome: allow,
      hits: allows[port],
    })
}

pub fn even_numbers(first: Int, count: Size) -> Values {
  Values.one_of(List.filled_by(count, k => first + 2 * k))
}

// Each of 20,000 allows takes 2,000 rows, and one guard. The fields are the source, the server and
// the port.
pub fn large_rules_below_a_deny() -> RuleList<Int> {
  var first = deny_all(3, hits: 0)
  first.conditions[0] = Values.exactly(0)
  RuleList<Int>.new(
    3,
    [first] + List.filled_by(20_000, n => Rule {
      conditions: [subnets(20, 512), even_numbers(20 * n, 10), even_numbers(8000, 10)],
      outcome: allow,
      hits: 100,
    }),
  )
}

// Some sources and ports that take about a thousand rows together. They may be short lists, single
// ranges of many prefixes, or a long list of such ranges.
fn sources_and_ports(shape: Int, edit rng: Rng) -> (Values, Values) {
  match shape {
    0 => (subnets(40, 512, first: rng.below(8) << 9), even_numbers(8000, 25))
    1 => (Values.between(1, (1 << 20) - 2 - rng.below(2)), Values.between(1, 16_382))
    else => {
      ranges = List.filled_by(30, k => Range { low: (k << 20) + 1, high: (k << 20) + 262_142 })
      (Values.of_ranges(ranges), Values.exactly(443))
    }
  }
}

// The seed chooses the shape of 20,000 large rules, and whether their hits tie or nearly tie. Each
// needs one guard, which is either its own or everyone's. If it's shared, their rows may be too.
pub fn drawn_large_rules(seed: Int) -> RuleList<Int> {
  var rng = random.new(seed)
  (server_count, deny_count) = [(20_000, 1), (20_000, 20_000), (10, 1)][seed / 3 % 3]
  denies = List.filled_by(deny_count, n => {
    servers = if deny_count == 1 { Values.anything() } else { Values.exactly(n) }
    Rule { conditions: [Values.exactly(4096), servers, Values.anything()], outcome: deny, hits: 0 }
  })

  RuleList<Int>.new(
    3,
    denies + List.filled_by(20_000, n => {
      (sources, ports) = sources_and_ports(seed % 3, edit rng)
      Rule {
        conditions: [sources, Values.exactly(n % server_count), ports],
        outcome: allow,
        hits: 1_000_000 + seed % 2 * rng.below(500),
      }
    }),
  )
}

// A blocklist, and then an allow for each of these counts of hits. Each is for a port of its own,
// and either for 443 or for a second one of its own. The fields are the source and the port.
pub fn two_port_services(source_count: Size, hits: [Int], have_443: Bool) -> List<Rule<Int>> {
  var first = deny_all(2, hits: 0)
  first.conditions[0] = even_numbers(0, source_count)
  [first] + List.filled_by(hits.size, n => Rule {
    conditions: [
      Values.anything(),
      Values.one_of([if have_443 { 443 } else { 30_001 + n }, 1001 + n]),
    ],
    outcome: allow,
    hits: hits[n],
  })
}

// The seed chooses the order of the hits and the blocklist's length, and whether a last rule needs
// the common row as a guard.
pub fn services_with_port(seed: Int, have_443: Bool) -> RuleList<Int> {
  var rng = random.new(seed)
  hits = List.filled_by(2000, n => 1 + [n, n + rng.below(200), 2000 - n, rng.below(2000)][seed % 4])
  var rules = two_port_services([300, 1, 0][seed % 3], hits, have_443)
  if seed / 4 % 2 == 1 {
    conditions: List<Values> = [Values.exactly(1), Values.between(0, 1023)]
    rules.push(Rule { conditions, outcome: deny, hits: 1500 })
  }

  RuleList<Int>.new(2, rules)
}
