// The benchmark's firewall and routes, and traffic for them.

import busyrules { Rule, Values }
import random { Rng }
import ./outcomes { allow, deny }

const address_bits = 32
const largest_port = 65_535
const tcp = 6
const udp = 17

const usual_ports: List<Int> = [
  21, 22, 23, 25, 53, 80, 110, 123, 143, 389, 443, 445, 587, 993, 1433, 3306, 3389, 5432, 8080,
]

// The largest source, destination, protocol, source port and destination port.
const field_limits: List<Int> = [0xffff_ffff, 0xffff_ffff, 255, largest_port, largest_port]

// Allows or denies traffic among subnets, of which there's one for every ten rules. A tenth of the
// rules each ban an outside block, and the last denies everything. `any_share` is the share of
// addresses that are left open.
pub fn firewall(count: Size, any_share: F64, edit rng: Rng) -> List<Rule<Int>> {
  // The subnets are in the lower half of the addresses, and the outside is the upper half.
  subnets = List.filled_by(count.ceil_div(10), _ => rng.below(1 << 15) << 16)
  var rules = List<Rule<Int>>()
  for position, hits in falling_hits(count, edit rng) {
    (conditions, outcome) = if position == count - 1 {
      (all_from(Values.anything()), deny)
    } else if rng.below(10) == 0 {
      (all_from(block((1 << 31) + rng.below(1 << 31), 16 + rng.below(17))), deny)
    } else {
      (service(subnets, any_share, edit rng), if rng.below(10) < 7 { allow } else { deny })
    }

    rules.push(Rule { conditions, outcome, hits, cost: 1 + rng.below(4) })
  }

  rules
}

fn all_from(take sources: Values) -> List<Values> {
  [sources, Values.anything(), Values.anything(), Values.anything(), Values.anything()]
}

fn service(subnets: [Int], any_share: F64, edit rng: Rng) -> List<Values> {
  [
    addresses(subnets, any_share, edit rng),
    addresses(subnets, any_share, edit rng),
    Values.exactly(if rng.below(4) == 0 { udp } else { tcp }),
    if rng.below(10) == 0 { Values.between(1024, largest_port) } else { Values.anything() },
    destination_ports(edit rng),
  ]
}

fn addresses(subnets: [Int], any_share: F64, edit rng: Rng) -> Values {
  if rng.chance(any_share) { return Values.anything() }
  block(subnets[rng.below(subnets.size)] + rng.below(1 << 16), 16 + rng.below(17))
}

fn destination_ports(edit rng: Rng) -> Values {
  if rng.below(5) == 0 {
    low = rng.below(largest_port - 1000)
    return Values.between(low, low + rng.below(1000))
  }

  Values.one_of(List.filled_by(1 + rng.below(3), _ => usual_ports[rng.below(usual_ports.size)]))
}

// Routes prefixes from /24 to /16, longest first, to 16 next hops. Half of them are drawn inside a
// shorter one, and the last rule is the default route.
pub fn routes(count: Size, edit rng: Rng) -> List<Rule<Int>> {
  var prefixes = List<(Int, Int)>()
  for _ in 1..count {
    length = if rng.below(2) == 0 { 24 } else { 16 + rng.below(8) }
    var address = rng.below(1 << address_bits)
    if rng.choice(prefixes) is some((outer, outer_length)) and outer_length < length {
      address = outer ^ rng.below(1 << (address_bits - outer_length))
    }

    prefixes.push((address, length))
  }

  prefixes.sort_by_int(((_, length)) => -length)
  prefixes.push((0, 0))
  hits = falling_hits(count, edit rng)
  List.filled_by(count, n => Rule {
    conditions: [block(prefixes[n].0, prefixes[n].1)],
    outcome: rng.below(16),
    hits: hits[n],
  })
}

// The addresses that share their first `length` bits with this one.
fn block(address: Int, length: Int) -> Values {
  width = 1 << (address_bits - length)
  low = address & ~(width - 1)
  Values.between(low, low + width - 1)
}

// Hits that fall off as one over a randomly drawn rank.
fn falling_hits(count: Size, edit rng: Rng) -> List<Int> {
  var hits = List.filled_by(count, rank => 10_000_000 / (rank + 1))
  rng.shuffle(edit hits)
  hits
}

// Draws rules by their hits in constant time, by Walker's alias method: each column is as likely as
// any other, and is shared by its own rule and one more.
pub type Traffic { columns: List<Column>, height: Int }

data Column { own_share: Int, other: Size }

pub fn Traffic.new(rules: [Rule<Int>]) -> Traffic {
  height = rules.sum(rule => rule.hits)
  var columns =
    List.filled_by(rules.size, n => Column { own_share: rules[n].hits * rules.size, other: n })
  var short = List<Size>(), tall = List<Size>()
  for n, column in columns {
    if column.own_share < height { short.push(n) } else { tall.push(n) }
  }

  while short.pop() is some(filled) and tall.pop() is some(giver) {
    columns[filled].other = giver
    columns[giver].own_share -= height - columns[filled].own_share
    if columns[giver].own_share < height { short.push(giver) } else { tall.push(giver) }
  }

  Traffic { columns, height }
}

// Draws a rule, and appends the fields of an input that it matches.
pub fn Traffic.draw(self, rules: [Rule<Int>], edit rng: Rng, edit inputs: List<Int>) {
  own = rng.below(@columns.size)
  rule = rules[if rng.below(@height) < @columns[own].own_share { own } else { @columns[own].other }]
  for field, condition in rule.conditions {
    range = condition.ranges[rng.below(condition.ranges.size)]
    low = max(range.low, 0)
    inputs.push(low + rng.below(min(range.high, field_limits[field]) - low + 1))
  }
}
