import ../plain/conflicts as plain_conflicts { find_blockers }
import ../plain/families as plain_families
import ../plain/plan as plain
import ../varied { varied_list }

const rule_count = 40

test "a plan grows as the plain one does, whatever is added" (seed: u32, picks: List<u8>) {
  list = varied_list(seed, rule_count)
  sets = find_blockers(list)
  var families = Families(list), plan = Plan(families, 25)
  var model = plain.Plan(sets, plain_families.find_families(list), 25)
  for rule in Set.of(picks.map(pick => Size(pick % rule_count))) {
    blockers = sets[rule].list().map(blocker => u32(blocker))
    lasts = plan.last_blockers(blockers, edit families)
    expect plan.growth(rule, blockers, lasts, families) == model.growth(rule)
    expect plan.try_add(rule, 1, blockers, edit families) == model.try_add(rule)
    expect plan.room == model.room()

    guards = plan.guards().filter(guard => not guard.members.is_empty())
    expect guards.map(guard => (guard.above, guard.members.map(member => Size(member))))
      == model.guards.map(guard => (guard.above, guard.members.sorted()))
  }
}
