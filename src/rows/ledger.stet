// Numbers regions, so that equal ones can be shared, and keeps track of the rules that need each.

import ../rules { Rule }
import ../values { Range }
import ./layout { Field }
import ./regions { regions_of }

// The rules that are known to need a region. Those that fit have it among their `guards` or their
// `own`. A blocker needs it before it's looked up, since it may take its guards' place.
internal data Users { guarded: List<u32> = [], owners: List<u32> = [], blockers: List<u32> = [] }

// `users` is by the regions' numbers. `blocking` has each rule and region that have ever been among
// `Users.blockers`.
internal type Ledger<T: Owned + Copy + Equal> {
  pub readonly rules: [Rule<T>],
  pub readonly layout: [Field],
  pub readonly users: List<Users> = [],
  numbers: Map<List<Range>, u32> = Map(),
  blocking: Set<(u32, u32)> = Set(),
}

internal fn Ledger.new(rules: [Rule<T>], layout: [Field]) -> Ledger<T> { Ledger { rules, layout } }

internal fn Ledger.region_count(self) -> Size { @numbers.size }

internal fn Ledger.ranges_of(self, region: u32) -> [Range] { @numbers.key_at(region) }

// Returns the numbers of the owner's regions that meet the rule, and gives a number to any new one.
internal fn Ledger.numbered(edit self, owner: u32, rule: u32) -> List<u32> {
  regions_of(@layout, @rules[owner].conditions, @rules[rule].conditions).map(region => {
    number = @numbers.get_or_insert(region, u32(@users.size))
    if number == @users.size { @users.push(Users {}) }
    number
  })
}

internal fn Ledger.is_guard(self, region: u32) -> Bool { not @users[region].guarded.is_empty() }

internal fn Ledger.add_guarded(edit self, region: u32, rule: u32) {
  @users[region].guarded.push(rule)
}

internal fn Ledger.add_owner(edit self, region: u32, rule: u32) { @users[region].owners.push(rule) }

internal fn Ledger.add_blocker(edit self, region: u32, rule: u32) {
  if @blocking.add((rule, region)) { @users[region].blockers.push(rule) }
}

// Returns those of a region's blockers that are still wanted, and forgets the rest.
internal fn Ledger.keep_blockers(edit self, region: u32, is_wanted: fn(u32) -> Bool) -> List<u32> {
  edit blockers = @users[region].blockers
  blockers.retain(blocker => is_wanted(blocker))
  blockers
}

// Counts the regions that each wanted rule has ever needed as a blocker.
internal fn Ledger.blocking_count(self, is_wanted: fn(u32) -> Bool) -> Int {
  @blocking.count(((rule, _)) => is_wanted(rule))
}
