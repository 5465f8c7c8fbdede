import ../plain/choice as plain
import ../plain/conflicts as plain_conflicts { find_blockers }
import ../plain/families as plain_families { find_families }
import ../plain/plan as plain_plan
import ../varied { banned_services, varied_list }

test "no rule without hits takes up room" (seed: u32, capacity: u8) {
  var rules = varied_list(seed, 100).rules
  for position, edit rule in rules {
    if position % 2 == 0 { rule.hits = 0 }
  }

  list = RuleList<Int>.new(rules[0].conditions.size, rules)
  var survey = Survey<Int>.new(list), plan = Plan(survey.families, capacity)
  for rule in choose(list, capacity).answers {
    room_before = plan.room
    expect survey.try_add(edit plan, rule)
    expect list.rules[rule].hits > 0 or plan.room >= room_before
  }
}

test "no table answers fewer hits than ranking its rules in rounds" (seed: u32, capacity: u8) {
  list = varied_list(seed, 60)
  hits = list.rules.map(rule => rule.hits)
  empty = plain_plan.Plan(find_blockers(list), find_families(list), capacity / 4)
  expect answered_hits(choose(list, capacity / 4), list)
    >= plain.answered_hits(plain.fill_in_rounds(empty, hits), hits)
}

// At every step, of the rules that still fit, this adds the one with the most hits for each entry
// that it would add. One that adds no entry comes first, and the earlier rule wins a tie. A rule
// with no hits is never given room, and is only added at all if `takes_idle` says so.
fn hits_one_at_a_time(list: RuleList<Int>, capacity: Size, takes_idle: Bool) -> Int {
  var plan = plain_plan.Plan(find_blockers(list), find_families(list), capacity)
  loop {
    var best: Size? = none, best_hits: i128 = 0, best_growth = 1
    for position, rule in list.rules {
      if plan.has(position) or (rule.hits == 0 and not takes_idle) { continue }
      growth = plan.growth(position)
      if growth <= 0 {
        best = position
        break
      }

      if growth <= plan.room() and i128(rule.hits) * best_growth > best_hits * growth {
        (best, best_hits, best_growth) = (position, rule.hits, growth)
      }
    }

    _ = plan.try_add(best else return plan.answers.sum(position => list.rules[position].hits))
  }
}

test "no table answers fewer hits than choosing one rule at a time" (
  seed: u32,
  capacity: u8,
  takes_idle: Bool,
) {
  list = if seed % 2 == 0 { varied_list(seed, 40) } else { banned_services(seed, 40) }
  expect answered_hits(choose(list, capacity / 8), list)
    >= hits_one_at_a_time(list, capacity / 8, takes_idle)
}
