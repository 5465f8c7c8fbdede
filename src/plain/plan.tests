import ../samples { list_of, random_sketches }
import ./conflicts { find_blockers }
import ./families { find_families }

// Rules 0 and 1 are a family. Rule 0 blocks 2, and both block 3.
fn sample(capacity: Size) -> Plan {
  Plan([BitSet(), BitSet(), BitSet.of([0]), BitSet.of([0, 1])], [0, 0, 1, 2], capacity)
}

test "blockers of one family share a guard" {
  var plan = sample(2)
  expect plan.try_add(3)
  expect plan.guards == [Guard { above: 3, family: 0, members: [0, 1] }]
}

test "a rule whose guard doesn't fit is left out" {
  var plan = sample(1)
  expect not plan.try_add(3)
  expect plan.room() == 1
}

test "a later rule's blockers join the guard that's there" {
  var plan = sample(3)
  expect plan.try_add(2) and plan.try_add(3)
  expect plan.guards == [Guard { above: 2, family: 0, members: [0, 1] }]
}

test "a rule replaces the guard that stood for it alone, even in a full table" {
  var plan = sample(2)
  expect plan.try_add(2) and plan.try_add(0)
  expect plan.guards.is_empty()
}

test "a plan grows by what it said, and no rule has two entries" (seed: u16, picks: List<u8>) {
  list = list_of(random_sketches(seed, 30))
  var plan = Plan(find_blockers(list), find_families(list), 30)
  for rule in Set.of(picks.map(pick => Size(pick % 30))) {
    room = plan.room() - plan.growth(rule)
    expect plan.try_add(rule) and plan.room() == room
    expect plan.guards.all(guard => not guard.members.is_empty())
    entered = plan.answers + plan.guards.flat_map(guard => guard.members)
    expect Set.of(entered).size == entered.size
  }
}
