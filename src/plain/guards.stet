// The guard entries of a front table that's being planned. Rules are known by their positions in
// the full list, and the table keeps that order.

import bitset { BitSet }

// A guard sits just above one of the table's rules, and stands for some earlier rules of one family
// that aren't in the table. It only catches inputs that those would have taken, so it costs the
// rules below it none of their hits.
pub data Guard { above: Size, family: Size, members: List<Size> }

fn Guard.can_cover(self, blocker: Size, family: Size, rule: Size) -> Bool {
  @family == family and blocker < @above <= rule
}

// Returns the blockers of a rule that have no entry above it, in ascending order.
pub fn exposed_blockers(
  guards: [Guard],
  answered: BitSet,
  rule: Size,
  blockers: BitSet,
) -> List<Size> {
  claim every blocker: Int {
    if blockers.has(blocker) {
      answered.has(blocker)
        or is_guarded(guards, blocker, rule)
        or any found in result { found == blocker }
    }
  }

  var exposed = copy blockers
  exposed.remove_all(answered)
  for guard in guards {
    invariant every blocker: Int {
      if blockers.has(blocker) {
        answered.has(blocker) or is_guarded(guards, blocker, rule) or exposed.has(blocker)
      }
    }

    if guard.above <= rule { remove_each(edit exposed, guard.members) }
  }

  exposed.list()
}

fn remove_each(edit set: BitSet, members: [Size]) {
  claim every n: Int {
    if (old set).has(n) {
      set.has(n) or any member in members { member == n }
    }
  }

  for next in members { set.remove(next) }
}

// Returns the families that need a new guard, because no guard above the rule can take all of their
// exposed blockers.
pub fn unguarded_families(
  guards: [Guard],
  rule: Size,
  exposed: [Size],
  families: [Size],
) -> List<Size> {
  // A guard that's below a family's last blocker is below its others too.
  var last_blockers = Map<Size, Size>()
  for blocker in exposed { last_blockers[families[blocker]] = blocker }
  for guard in guards {
    if last_blockers.get(guard.family) is some(last) and guard.can_cover(last, guard.family, rule) {
      _ = last_blockers.swap_remove(guard.family)
    }
  }

  last_blockers.keys()
}

// Adds each exposed blocker to a guard above the rule.
pub fn cover(edit guards: List<Guard>, rule: Size, exposed: [Size], families: [Size]) {
  claim guards.size == old guards.size and guards_all_of(guards, old guards)
  claim every blocker in exposed { is_guarded(guards, blocker, rule) }

  for blocker in exposed {
    found = guards.find_where(guard => guard.can_cover(blocker, families[blocker], rule))
    join(edit guards, found else panic("each unguarded family was given a guard"), blocker)
  }
}

fn join(edit guards: List<Guard>, index: Size, blocker: Size) {
  claim guards.size == old guards.size and guards_all_of(guards, old guards)
  claim is_guarded(guards, blocker, (old guards)[index].above)

  guards[index].members.push(blocker)
}

// Once a rule is in the table, it and its blockers need no guard further down.
fn Guard.is_relieved_of(self, member: Size, rule: Size, blockers: BitSet) -> Bool {
  @above > rule and (member == rule or blockers.has(member))
}

pub fn Guard.is_replaced_by(self, rule: Size, blockers: BitSet) -> Bool {
  @members.all(member => @is_relieved_of(member, rule, blockers))
}

// Takes a rule and its blockers out of the guards below it, and drops the guards that this empties.
pub fn relieve(edit guards: List<Guard>, rule: Size, blockers: BitSet) {
  claim guards.size
    == old guards.size - (old guards).count(guard => guard.is_replaced_by(rule, blockers))
  claim every guard in old guards {
    every member in guard.members {
      guard.is_relieved_of(member, rule, blockers) or is_guarded(guards, member, guard.above)
    }
  }

  guards.retain(guard => not guard.is_replaced_by(rule, blockers))
  guards = guards.map(guard => Guard {
    ..guard,
    members: guard.members.filter(member => not guard.is_relieved_of(member, rule, blockers)),
  })
}

pub spec fn is_guarded(guards: [Guard], blocker: Int, rule: Int) -> Bool {
  any guard in guards {
    guard.above <= rule and any member in guard.members { member == blocker }
  }
}

pub spec fn guards_all_of(guards: [Guard], before: [Guard]) -> Bool {
  every guard in before {
    every member in guard.members { is_guarded(guards, member, guard.above) }
  }
}
