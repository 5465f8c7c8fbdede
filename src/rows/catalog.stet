// Settles whether each rule fits in a table with its guards, whatever else that holds. That's slow,
// so it's only done for the rules that are asked about.

import ../common/load { Load, is_busier }
import ../conflicts/conflicts { Conflicts }
import ../rules { Rule, RuleList }
import ./layout { Field }
import ./ledger { Ledger }
import ./needs { Standing }
import ./own_rows { OwnRows }
import ./rationing { may_list_guards }
import ./regions { meets, region_count }

// `loads` has each rule's hits and its own rows, and `busiest_first` is in order of hits per row.
// Most blockers have just one region, and `only_regions` remembers its number.
internal type Catalog<T: Owned + Copy + Equal> {
  rules: [Rule<T>],
  conflicts: read Conflicts,
  layout: [Field],
  pub readonly capacity: Size,
  pub readonly loads: List<Load>,
  pub readonly busiest_first: List<u32>,
  pub readonly standings: List<Standing>,
  pub readonly ledger: Ledger<T>,
  own_rows: OwnRows,
  only_regions: List<u32?>,
}

internal fn Catalog.new(
  list: RuleList<T>,
  conflicts: Conflicts,
  layout: [Field],
  capacity: Size,
) -> Catalog<T> {
  loads = list.rules.map(rule => Load {
    hits: rule.hits,
    cost: region_count(layout, rule.conditions, rule.conditions),
  })

  standings = loads.map(load => {
    if load.hits > 0 and 1 <= load.cost <= capacity { Standing.unknown } else { Standing.excluded }
  })

  var busiest_first = List.filled_by(loads.size, rule => u32(rule))
  busiest_first.retain(rule => standings[rule] is :unknown)
  busiest_first.sort_with((a, b) => is_busier(loads[a], loads[b]))
  Catalog {
    rules: list.rules,
    conflicts,
    layout,
    capacity,
    loads,
    busiest_first,
    standings,
    ledger: Ledger<T>.new(list.rules, layout),
    own_rows: OwnRows(),
    only_regions: List<u32?>.filled(loads.size, none),
  }
}

// Settles the rule's standing.
internal fn Catalog.look_up(edit self, rule: u32) {
  if @standings[rule] is not :unknown { return }
  guards = @guards_of(rule) else {
    @standings[rule] = :excluded
    return
  }

  needs = @own_rows.enter(rule, guards, @loads, edit @standings, edit @ledger)
  @remember_if_only(rule, needs.stand_ins().first())
  @standings[rule] = :fits(needs)
}

// Returns none if there's no room for them beside the rule's own rows, or if it's passed over. An
// unknown blocker is entered in the ledger as a user of its guards, as it may take their place.
fn Catalog.guards_of(edit self, rule: u32) -> Set<u32>? {
  room = @capacity - @loads[rule].cost
  blockers = @conflicts.blockers_of(@rules, rule)
  if not may_list_guards(rule, blockers, @loads, @capacity, edit @own_rows, edit @ledger) {
    return none
  }

  var guards = Set<u32>()
  for blocker in blockers {
    if @only_regions[blocker] is some(only) {
      if meets(@ledger.ranges_of(only), @rules[rule].conditions) { guards.add(only) }
    } else {
      regions = @ledger.numbered(blocker, rule)
      guards.extend(regions)
      @remember_if_only(blocker, regions.first())
      if @standings[blocker] is :unknown {
        for region in regions { @ledger.add_blocker(region, blocker) }
      }
    }

    if guards.size > room { return none }
  }

  guards
}

fn Catalog.remember_if_only(edit self, owner: u32, region: u32?) {
  if @loads[owner].cost == 1 and region is not none { @only_regions[owner] = region }
}

// Returns all of the rule's own regions that aren't also its guards. This may have to list them, so
// it's for a rule that a draft takes.
internal fn Catalog.own_regions(edit self, rule: u32) -> List<u32> {
  if edit @standings[rule] is :fits(needs) { return needs.own_regions(rule, edit @ledger) }
  panic("only a rule that fits is taken")
}

// Returns those of a region's blockers that still haven't been looked up, and forgets the rest.
internal fn Catalog.unknown_blockers(edit self, region: u32) -> List<u32> {
  @ledger.keep_blockers(region, blocker => @standings[blocker] is :unknown)
}

// Counts the rules that have been found to need each region. That decides how many drafts are
// tried, so it includes the rows that aren't listed, or indexing them could change the table.
internal fn Catalog.use_count(self) -> i128 {
  @own_rows.count()
    + @ledger.users.sum(users => users.guarded.size)
    + @ledger.blocking_count(rule => @standings[rule] is not :fits(_))
}

// Returns how many rows a table of just this rule has at least, by what's known so far.
internal fn Catalog.fewest_rows(self, rule: Size) -> Int {
  @loads[rule].cost + if @standings[rule] is :fits(needs) { needs.guards.size } else { 0 }
}

// Lets a test index the rules that have more rows than this, however short its list is.
internal fn Catalog.index_rules(edit self, most_rows: Int) {
  @own_rows.index(most_rows, @loads, edit @standings, edit @ledger)
}
