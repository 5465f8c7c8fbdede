// Chooses a front table's rules in rounds. Each round ranks the rules by their hits per entry, and
// adds the best of them until it has used its share of the room.

import ../conflicts/conflicts { is_unblocked }
import ../rules { Rule, RuleList, hits_at, hits_of }
import ./plan { Plan, answered_hits }
import ./ranking { Ranking }
import ./survey { Survey, are_by_hits }

// Adding a rule changes what others cost, as they may share its guards. They're ranked again after
// each part in this many of the room that's left.
const ranking_share = 4

pub fn choose_in_rounds<T: Owned + Copy + Equal>(
  list: RuleList<T>,
  edit survey: Survey<T>,
  capacity: Size,
) -> Plan {
  spec is_sound =
    (old survey).is_of(list.rules) and are_by_hits(old survey.most_hits_first, list.rules)

  claim survey.has_list_of(old survey)
  claim if is_sound { result.shields(list.rules) }
  claim if is_sound and capacity > 0 {
    beats_unblocked(hits_of(result.answers, list.rules), list.rules)
  }

  var greedy = Plan(survey.families, capacity)
  if capacity == 0 { return greedy }
  fill_greedily(edit greedy, edit survey)

  // Small rules can crowd out a much busier one that needs several guards, so try starting with it.
  var other = with_busiest(edit survey, capacity)
  if other.answers.all(busiest => greedy.has(busiest)) { return greedy }
  fill_greedily(edit other, edit survey)
  if answered_hits(other, list) > answered_hits(greedy, list) { other } else { greedy }
}

// Returns a plan of just the busiest rule that fits.
fn with_busiest<T: Owned + Copy + Equal>(edit survey: Survey<T>, capacity: Size) -> Plan {
  spec rules = old survey.rules
  spec is_sound = (old survey).is_of(rules) and are_by_hits(old survey.most_hits_first, rules)

  claim survey.has_list_of(old survey)
  claim if is_sound { result.shields(rules) }
  claim every position, rule in rules {
    if is_sound and capacity > 0 and rule.hits > 0 and is_unblocked(rules, position) {
      any busiest in result.answers { hits_at(rules, busiest) >= rule.hits }
    }
  }

  var plan = Plan(survey.families, capacity)
  for at, rule in copy survey.most_hits_first {
    invariant survey.has_list_of(old survey) and plan.answers == [] and plan.room == capacity
    invariant every done in 0..at {
      tried = survey.most_hits_first[done]
      not (is_sound and capacity > 0 and hits_at(rules, tried) > 0 and is_unblocked(rules, tried))
    }

    if survey.try_add(edit plan, rule) { break }
  }

  plan
}

// Adds rules to the plan until a round finds none that fits.
pub fn fill_greedily<T: Owned + Copy + Equal>(edit plan: Plan, edit survey: Survey<T>) {
  claim survey.has_list_of(old survey) and has_grown(plan, old plan, survey)

  loop {
    count_before = plan.answers.size
    add_round(edit plan, edit survey)
    if plan.answers.size == count_before { return }
  }
}

fn add_round<T: Owned + Copy + Equal>(edit plan: Plan, edit survey: Survey<T>) {
  claim survey.has_list_of(old survey) and has_grown(plan, old plan, survey)

  var ranking = Ranking(plan, survey)
  room_to_leave = plan.room - max(plan.room / ranking_share, 1)
  while ranking.next(edit survey) is some(rule) {
    if survey.try_add(edit plan, rule) and plan.room <= room_to_leave { return }
  }
}

spec fn has_grown<T: Owned + Copy + Equal>(plan: Plan, before: Plan, survey: Survey<T>) -> Bool {
  (every rule in before.answers { plan.answers.has(rule) })
    and if survey.is_of(survey.rules) and before.shields(survey.rules) {
      plan.shields(survey.rules)
    }
}

// No rule that needs no guard has more hits than this.
pub spec fn beats_unblocked<T: Owned + Copy + Equal>(hits: Int, rules: [Rule<T>]) -> Bool {
  every position, rule in rules {
    if is_unblocked(rules, position) { rule.hits <= hits }
  }
}
