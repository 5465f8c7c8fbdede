import ./varied { varied_list }

test "no rule without hits takes up room" (seed: u32, capacity: u8) {
  var rules = varied_list(seed, 100).rules
  for position, edit rule in rules {
    if position % 2 == 0 { rule.hits = 0 }
  }

  list = RuleList<Int>.new(rules[0].conditions.size, rules)
  var survey = Survey<Int>.new(list), plan = Plan(survey.families, capacity)
  for rule in choose(list, capacity).answers {
    room_before = plan.room
    expect survey.try_add(edit plan, rule)
    expect list.rules[rule].hits > 0 or plan.room >= room_before
  }
}
