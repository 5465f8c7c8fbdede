import ./plain/choice as plain
import ./plain/conflicts as plain_conflicts { find_blockers }
import ./plain/families as plain_families { find_families }
import ./plain/plan as plain_plan
import ./varied { varied_list }

test "no rule without hits takes up room" (seed: u32, capacity: u8) {
  var rules = varied_list(seed, 100).rules
  for position, edit rule in rules {
    if position % 2 == 0 { rule.hits = 0 }
  }

  list = RuleList<Int>.new(rules[0].conditions.size, rules)
  var survey = Survey<Int>.new(list), plan = Plan(survey.families, capacity)
  for rule in choose(list, capacity).answers {
    room_before = plan.room
    expect survey.try_add(edit plan, rule)
    expect list.rules[rule].hits > 0 or plan.room >= room_before
  }
}

test "no table answers fewer hits than choosing one rule at a time" (seed: u32, capacity: u8) {
  list = varied_list(seed, 60)
  hits = list.rules.map(rule => rule.hits)
  empty = plain_plan.Plan(find_blockers(list), find_families(list), capacity / 4)
  expect answered_hits(choose(list, capacity / 4), list)
    >= plain.answered_hits(plain.fill_singly(empty, hits), hits)
}
