import ../plain/choice as plain
import ../plain/conflicts as plain_conflicts { find_blockers }
import ../plain/families as plain_families { find_families }
import ../plain/plan as plain_plan
import ../varied { banned_services, varied_list }

fn has_plain_steps(seed: Int, count: Size, capacity: Size, idle_rules: IdleRules) -> Bool {
  list = if seed % 2 == 0 { varied_list(seed, count) } else { banned_services(seed, count) }
  empty = plain_plan.Plan(find_blockers(list), find_families(list), capacity)
  expected = plain.fill_stepwise(empty, list.rules.map(rule => rule.hits), idle_rules).answers
  survey = Survey<Int>.new(list)
  choose_stepwise(survey, capacity, idle_rules).answers == expected
    and choose_stepwise(survey, capacity, idle_rules, first_watches: 1).answers == expected
}

test "each rule is the one that working out every cost would choose" (
  seed: u32,
  capacity: u8,
  idle_rules: IdleRules,
) {
  expect has_plain_steps(seed, 50, capacity / 4, idle_rules)
}

test "so is each rule of a table whose guards are only spot-checked" {
  expect has_plain_steps(each(0..8), 400, 60, each(IdleRules.all))
}
