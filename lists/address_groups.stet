// Firewalls whose rules name large groups of addresses. The fields are the source, the server and
// the port.

import busyrules { Rule, RuleList, Values }
import random
import ./firewalls { deny_all, subnets }

const subnet_count = 300

pub data Grouping {
  seed: Int,
  groups: Size,  // How many there are to choose from.
  gap: Int,  // From one group's subnets to the next one's. They overlap if it's under 256.
  ports: Size,  // How many there are to tell the rules apart.
  hosts: Size = 0,  // How many of its own a rule names beside a group.
  has_second: Bool = false,  // Whether each group is named along with one that they all share.
}

pub const groupings: List<Grouping> = [
  Grouping { seed: 0, groups: 1, gap: 100, ports: 3 },
  Grouping { seed: 1, groups: 2, gap: 1000, ports: 40 },
  Grouping { seed: 2, groups: 5, gap: 100, ports: 1000 },
  Grouping { seed: 3, groups: 30, gap: 1000, ports: 3 },
  Grouping { seed: 4, groups: 1, gap: 100, ports: 40 },
  Grouping { seed: 5, groups: 2, gap: 1000, ports: 1000 },
  Grouping { seed: 6, groups: 5, gap: 100, ports: 3, hosts: 1 },
  Grouping { seed: 7, groups: 30, gap: 1000, ports: 40, hosts: 1 },
  Grouping { seed: 8, groups: 1, gap: 100, ports: 1000, hosts: 1 },
  Grouping { seed: 9, groups: 2, gap: 1000, ports: 3, hosts: 1 },
  Grouping { seed: 18, groups: 5, gap: 100, ports: 3, hosts: 3, has_second: true },
]

pub fn grouped_firewall(grouping: Grouping) -> RuleList<Int> {
  var rng = random.new(grouping.seed)
  groups =
    List.filled_by(grouping.groups, n => subnets(subnet_count, 65_536, first: grouping.gap * n))
  second = subnets(if grouping.has_second { subnet_count } else { 0 }, 65_536, first: 50_000)

  // Half or all of the sources name a group, and none or half of the servers.
  shares = [[0.5, 1.0][rng.below(2)], [0.0, 0.5][rng.below(2)]]
  rules = List.filled_by(3000, _ => {
    addresses = shares.map(share => {
      if not rng.chance(share) { return subnets(1, 0, first: rng.below(subnet_count) << 16) }
      hosts = List.filled_by(grouping.hosts, _ => rng.below(1 << 25))
      Values.union_of([groups[rng.below(groups.size)], Values.one_of(hosts), copy second])
    })

    port = Values.exactly(rng.below(grouping.ports))
    Rule { conditions: addresses + [port], outcome: rng.below(2), hits: rng.below(1000) }
  })

  RuleList<Int>.new(3, rules + [deny_all(3)])
}
