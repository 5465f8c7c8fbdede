// Finds the own rows of each rule that fits. Thousands of large rules may be looked up for each one
// that's chosen, so theirs are left unlisted. A rule's cost depends on just those of its rows that
// are some rule's guards, and an index finds them.

import bitset { BitSet }
import ../common/load { Load }
import ./ledger { Ledger }
import ./needs { Needs, Standing }
import ./owners { Owners }

// Once this many rows have been listed, the rules that have more than a few are indexed instead.
const most_listed_rows = 1 << 17
const few_rows = 16

// - `owners` is the index of the `indexed` rules.
// - `guards_owned` has the own regions that are guards, for each of those that's still unknown.
// - `unnumbered` has those that fit, and whose regions may not all be in the ledger.
// - The rules that fit have `row_count` rows, listed or not. Of those, `self_guard_count` are also
//   the same rule's guards.
internal type OwnRows {
  owners: Owners? = none,
  indexed: BitSet = BitSet(),
  guards_owned: Map<u32, List<u32>> = Map(),
  unnumbered: List<u32> = [],
  row_count: i128 = 0,
  self_guard_count: Int = 0,
}

internal fn OwnRows.new() -> OwnRows { OwnRows {} }

// Enters a rule that fits in the ledger, as a user of its guards and an owner of its other regions.
// That may give other rules new stand-ins.
internal fn OwnRows.enter<T: Owned + Copy + Equal>(
  edit self,
  rule: u32,
  guards: Set<u32>,
  loads: [Load],
  edit standings: [Standing],
  edit ledger: Ledger<T>,
) -> Needs {
  if @owners is none and @row_count > most_listed_rows and loads[rule].cost > few_rows {
    @index(few_rows, loads, edit standings, edit ledger)
  }

  for region in guards {
    if not ledger.is_guard(region) { @find_owners(region, edit standings, edit ledger) }
    ledger.add_guarded(region, rule)
  }

  is_listed = not @indexed.has(rule)
  var own: List<u32> = if is_listed {
    ledger.numbered(rule, rule)
  } else {
    @unnumbered.push(rule)
    @guards_owned.swap_remove(rule) else []
  }

  found_count = own.size
  own.retain(region => not guards.has(region))
  for region in own { ledger.add_owner(region, rule) }
  @row_count += loads[rule].cost
  @self_guard_count += found_count - own.size
  Needs(guards.keys(), own, is_listed)
}

// Indexes the unknown rules that have more rows than this. That changes no table.
internal fn OwnRows.index<T: Owned + Copy + Equal>(
  edit self,
  most_rows: Int,
  loads: [Load],
  edit standings: [Standing],
  edit ledger: Ledger<T>,
) {
  for rule, standing in standings {
    if standing is :unknown and loads[rule].cost > most_rows { @indexed.add(rule) }
  }

  @owners = Owners(ledger.rules, ledger.layout, @indexed.list().map(rule => u32(rule)))
  for region in 0..ledger.region_count() {
    if ledger.is_guard(u32(region)) { @find_owners(u32(region), edit standings, edit ledger) }
  }
}

// Gives a region that has become a guard to each indexed rule that has it.
fn OwnRows.find_owners<T: Owned + Copy + Equal>(
  edit self,
  guard: u32,
  edit standings: [Standing],
  edit ledger: Ledger<T>,
) {
  owners = @owners else return
  for owner in owners.of(ledger.ranges_of(guard), ledger.rules, ledger.layout) {
    if edit standings[owner] is :fits(needs) {
      needs.add_stand_in(guard)
      ledger.add_owner(guard, owner)
    } else if standings[owner] is :unknown {
      @guards_owned.get_or_insert(owner, []).push(guard)
    }
  }
}

// Counts what `Needs.own_regions` would return for each rule that fits, without listing anything.
internal fn OwnRows.count(self) -> i128 { @row_count - @self_guard_count }

internal fn OwnRows.has_unnumbered(self) -> Bool { not @unnumbered.is_empty() }

// Numbers the unlisted rules' regions, until the ledger has them all, or has more than this many.
internal fn OwnRows.number_until<T: Owned + Copy + Equal>(
  edit self,
  most_regions: Int,
  edit ledger: Ledger<T>,
) {
  while ledger.region_count() <= most_regions and @unnumbered.pop() is some(rule) {
    _ = ledger.numbered(rule, rule)
  }
}
