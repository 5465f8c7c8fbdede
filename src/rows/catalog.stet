// Finds the rows that each rule needs, whatever else a table holds. Regions are numbered, so that
// equal ones can be shared. That's slow, so it's only done for the rules that are asked about.

import bitset { BitSet }
import ../conflicts { Conflicts }
import ../load { Load, is_busier }
import ../rules { Rule, RuleList }
import ./layout { Field }
import ./ledger { Ledger }
import ./owners { Owners }
import ./regions { meets, region_count }

// A vast blocker can have thousands of guards for each rule, and others for the next. So once there
// are enough regions to fill several tables, a rule is passed over if one blocker gives it many.
const spare_tables = 4
const spare_regions = 1 << 18
const few_guards = 16

// Thousands of large rules may be looked up for each one that's chosen. So once this many rows have
// been listed, the rules that have more than a few are indexed instead.
const most_listed_rows = 1 << 17
const few_rows = 16

// Regions, by their numbers. One that's both the rule's own and a guard is only in `guards`. Until
// `list_rows` is called, `own` may leave out those that are no rule's guards.
internal data Needs { own: List<u32>, guards: List<u32> }

// A rule is `excluded` if it has no hits or no rows, doesn't fit with its guards, or is passed
// over.
internal type Standing = unknown | excluded | fits(Needs)

// `loads` has each rule's hits and its own rows, and `busiest_first` is in order of hits per row.
// Most blockers have
// just one region, and `only_regions` remembers its number. The rules that fit have `row_count`
// rows of their own, and `guard_count` others as guards.
internal type Catalog<T: Owned + Copy + Equal> {
  rules: [Rule<T>],
  conflicts: read Conflicts,
  layout: [Field],
  pub readonly capacity: Size,
  pub readonly loads: List<Load>,
  pub readonly busiest_first: List<u32>,
  pub readonly standings: List<Standing>,
  pub readonly ledger: Ledger<T>,
  only_regions: List<u32?>,
  row_count: i128 = 0,
  guard_count: Int = 0,
  large: LargeRules? = none,
}

// `guards_owned` has the own regions that are some rule's guards, for each of the `indexed` rules
// that hasn't been looked up. The others are `unlisted` until a draft takes them, and `uncounted`
// until it matters how many regions there are.
data LargeRules {
  owners: Owners,
  indexed: BitSet,
  guards_owned: Map<u32, List<u32>> = Map(),
  unlisted: BitSet = BitSet(),
  uncounted: List<u32> = [],
}

internal fn Catalog.new(
  list: RuleList<T>,
  conflicts: Conflicts,
  layout: [Field],
  capacity: Size,
) -> Catalog<T> {
  loads = list.rules.map(rule => Load {
    hits: rule.hits,
    cost: region_count(layout, rule.conditions, rule.conditions),
  })

  standings = loads.map(load => {
    if load.hits > 0 and 1 <= load.cost <= capacity { Standing.unknown } else { Standing.excluded }
  })

  var busiest_first = List.filled_by(loads.size, rule => u32(rule))
  busiest_first.retain(rule => standings[rule] is :unknown)
  busiest_first.sort_with((a, b) => is_busier(loads[a], loads[b]))
  Catalog {
    rules: list.rules,
    conflicts,
    layout,
    capacity,
    loads,
    busiest_first,
    standings,
    ledger: Ledger<T>.new(list.rules, layout),
    only_regions: List<u32?>.filled(loads.size, none),
  }
}

// Settles the rule's standing.
internal fn Catalog.look_up(edit self, rule: u32) {
  if @standings[rule] is not :unknown { return }
  guards = @guards_of(rule) else {
    @standings[rule] = :excluded
    return
  }

  if @large is none and @row_count > most_listed_rows and @loads[rule].cost > few_rows {
    @index_rules(few_rows)
  }

  for region in guards {
    if not @ledger.is_guard(region) { @find_owners(region) }
    @ledger.add_guarded(region, rule)
  }

  regions = @own_regions(rule)
  @remember_if_only(rule, regions)
  own = regions.filter(region => not guards.has(region))
  for region in own { @ledger.add_owner(region, rule) }
  @row_count += @loads[rule].cost
  @guard_count += guards.size - (regions.size - own.size)
  @standings[rule] = :fits(Needs { own, guards: guards.keys() })
}

// Indexes the rules that have more rows than this, and haven't been looked up.
internal fn Catalog.index_rules(edit self, most_rows: Int) {
  positions = @busiest_first
    .filter(rule => @standings[rule] is :unknown and @loads[rule].cost > most_rows)
    .sorted()
  indexed = BitSet.of(positions.map(rule => Size(rule)))
  @large = LargeRules { owners: Owners(@rules, @layout, positions), indexed }
  for region in 0..@ledger.region_count() {
    if @ledger.is_guard(u32(region)) { @find_owners(u32(region)) }
  }
}

fn Catalog.find_owners(edit self, guard: u32) {
  edit large = @large else return
  for owner in large.owners.of(@ledger.ranges_of(guard), @rules, @layout) {
    if edit @standings[owner] is :fits(needs) {
      if large.unlisted.has(owner) { needs.own.push(guard) }
      @ledger.add_owner(guard, owner)
    } else if @standings[owner] is :unknown {
      large.guards_owned.get_or_insert(owner, []).push(guard)
    }
  }
}

// Returns the rule's own regions, or if it's indexed, just those that are guards.
fn Catalog.own_regions(edit self, rule: u32) -> List<u32> {
  if edit @large is some(large) and large.indexed.has(rule) {
    large.unlisted.add(rule)
    large.uncounted.push(rule)
    return large.guards_owned.swap_remove(rule) else []
  }

  @ledger.numbered(rule, rule)
}

// Completes the needs of a rule that fits.
internal fn Catalog.list_rows(edit self, rule: u32) {
  edit large = @large else return
  if not large.unlisted.remove(rule) { return }
  own = Set.of(@ledger.numbered(rule, rule))
  if edit @standings[rule] is :fits(needs) {
    needs.own = own.difference(Set.of(needs.guards)).keys()
  }
}

// Returns none if there's no room for them beside the rule's own rows.
fn Catalog.guards_of(edit self, rule: u32) -> Set<u32>? {
  room = @capacity - @loads[rule].cost
  blockers = @conflicts.blockers_of(@rules, rule)
  if @has_uncounted() and blockers.any(blocker => @overflows(blocker, rule, few_guards)) {
    @count_regions()
  }

  room_for_each = if @has_plenty() { min(room, few_guards) } else { room }
  if blockers.any(blocker => @overflows(blocker, rule, room_for_each)) { return none }

  var guards = Set<u32>()
  for blocker in blockers {
    if @only_regions[blocker] is some(only) {
      if meets(@ledger.ranges_of(only), @rules[rule].conditions) { guards.add(only) }
    } else {
      regions = @ledger.numbered(blocker, rule)
      guards.extend(regions)
      @remember_if_only(blocker, regions)
      if @standings[blocker] is :unknown {
        for region in regions { @ledger.add_blocker(region, blocker) }
      }
    }

    if guards.size > room { return none }
  }

  guards
}

fn Catalog.has_plenty(self) -> Bool {
  @ledger.region_count() > spare_tables * @capacity + spare_regions
}

fn Catalog.has_uncounted(self) -> Bool {
  not @has_plenty() and @large is some(large) and not large.uncounted.is_empty()
}

// Numbers the regions of the indexed rules that have been looked up, until there are plenty.
fn Catalog.count_regions(edit self) {
  while not @has_plenty() {
    edit large = @large else return
    rule = large.uncounted.pop() else return
    _ = @ledger.numbered(rule, rule)
  }
}

// Says whether one blocker's guards alone are too many, without listing them.
fn Catalog.overflows(self, blocker: u32, rule: u32, room: Int) -> Bool {
  @loads[blocker].cost > room
    and region_count(@layout, @rules[blocker].conditions, @rules[rule].conditions) > room
}

// `regions` are some of the rule's own.
fn Catalog.remember_if_only(edit self, rule: u32, regions: [u32]) {
  if @loads[rule].cost == 1 and regions is [only] { @only_regions[rule] = only }
}

// Returns those of a region's blockers that still haven't been looked up, and forgets the rest.
internal fn Catalog.unknown_blockers(edit self, region: u32) -> List<u32> {
  @ledger.keep_blockers(region, blocker => @standings[blocker] is :unknown)
}

// Counts the rules that have been found to need each region, whether or not it's been listed.
internal fn Catalog.use_count(self) -> i128 {
  @row_count + @guard_count + @ledger.blocking_count(rule => @standings[rule] is not :fits(_))
}

// Returns how many rows a table of just this rule has at least, by what's known so far.
internal fn Catalog.fewest_rows(self, rule: Size) -> Int {
  @loads[rule].cost + if @standings[rule] is :fits(needs) { needs.guards.size } else { 0 }
}
