// Chooses the rules for a front table. This is a knapsack problem whose items share their costs, so
// the choice is greedy, by hits per entry.

import ./plan { Plan }
import ./ranking { Ranking, Survey }
import ./rules { Count, RuleList }

// Adding a rule changes what others cost, as they may share its guards. They're ranked again after
// each part in this many of the room that's left.
const ranking_share = 4

pub fn choose<T: Owned + Copy + Equal>(list: RuleList<T>, capacity: Size) -> Plan {
  claim result.shields(list.rules)

  var survey = Survey<T>.new(list), greedy = Plan(survey.families, capacity)
  if capacity == 0 { return greedy }
  fill_greedily(edit greedy, edit survey)

  // Small rules can crowd out a much busier one that needs several guards, so try starting with it.
  var other = Plan(survey.families, capacity)
  for rule in copy survey.most_hits_first {
    invariant other.shields(list.rules) and survey.is_of(list.rules)

    if survey.try_add(edit other, rule) { break }
  }

  if other.answers.all(busiest => greedy.has(busiest)) { return greedy }
  fill_greedily(edit other, edit survey)
  if answered_hits(other, list) > answered_hits(greedy, list) { other } else { greedy }
}

pub fn answered_hits<T: Owned + Copy + Equal>(plan: Plan, list: RuleList<T>) -> Count {
  plan.answers.sum(rule => list.rules[rule].hits)
}

fn fill_greedily<T: Owned + Copy + Equal>(edit plan: Plan, edit survey: Survey<T>) {
  claim survey.has_list_of(old survey) and has_grown(plan, old plan, survey)

  loop {
    invariant survey.has_list_of(old survey) and has_grown(plan, old plan, survey)

    count_before = plan.answers.size
    add_best(edit plan, edit survey)
    if plan.answers.size == count_before { return }
  }
}

fn add_best<T: Owned + Copy + Equal>(edit plan: Plan, edit survey: Survey<T>) {
  claim survey.has_list_of(old survey) and has_grown(plan, old plan, survey)

  var ranking = Ranking(plan, survey)
  room_to_leave = plan.room - max(plan.room / ranking_share, 1)
  while ranking.next(edit survey) is some(rule) {
    invariant survey.has_list_of(old survey) and has_grown(plan, old plan, survey)

    if survey.try_add(edit plan, rule) and plan.room <= room_to_leave { return }
  }
}

spec fn has_grown<T: Owned + Copy + Equal>(plan: Plan, before: Plan, survey: Survey<T>) -> Bool {
  if survey.is_of(survey.rules) and before.shields(survey.rules) { plan.shields(survey.rules) }
}
