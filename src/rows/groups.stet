// Finds groups of rules that need much the same guards. A greedy draft charges a rule for all the
// guards that it opens, however many others would share them. But once it holds a group's leader,
// those are paid for, and it sees how little the followers cost.

import ../common/load { Load, is_busier }
import ./catalog { Catalog }

// `load` has the most hits per row that the leader and its busiest followers get, guards included.
data Group { leader: u32, load: Load, has_followers: Bool = false }

// Starting with a leader that has no followers seldom does more than pack the table better.
fn ranks_above(a: Group, b: Group) -> Bool {
  if a.has_followers == b.has_followers { is_busier(a.load, b.load) } else { a.has_followers }
}

// Returns the leaders among the rules that have been looked up, from the most promising down. A
// rule follows the last leader whose guards it needs. It leads a group of its own if there's none,
// or if it's the busiest rule to need some guard that another could use too.
internal fn find_leaders<T: Owned + Copy + Equal>(catalog: Catalog<T>) -> List<u32> {
  var groups = List<Group>(), payers = List<Size?>.filled(catalog.ledger.region_count(), none)
  for rule in catalog.busiest_first {
    :fits(needs) = catalog.standings[rule] else continue
    own = catalog.loads[rule]
    unpaid = needs.guards.filter(region => payers[region] is none)
    followed = needs.guards.filter_map(region => payers[region]).max()
    if followed is some(number) and not unpaid.any(region => is_shared(region, rule, catalog)) {
      groups[number].offer(own.plus(Load { cost: unpaid.size }), catalog.capacity)
    } else if catalog.fewest_rows(rule) > 1 {
      for region in unpaid { payers[region] = groups.size }
      groups.push(Group { leader: rule, load: own.plus(Load { cost: needs.guards.size }) })
    }
  }

  groups.sort_with(ranks_above)
  groups.map(group => group.leader)
}

fn is_shared<T: Owned + Copy + Equal>(region: u32, rule: u32, catalog: Catalog<T>) -> Bool {
  users = catalog.ledger.users[region]
  users.guarded.any(user => user != rule)
    or not users.owners.is_empty()
    or users.blockers.any(user => catalog.standings[user] is :unknown)
}

fn Group.offer(edit self, follower: Load, capacity: Size) {
  if is_busier(follower, @load) and @load.cost + follower.cost <= capacity {
    @load = @load.plus(follower)
    @has_followers = true
  }
}
