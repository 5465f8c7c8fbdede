// Chooses the rules for a front table. This is a knapsack problem whose items share their costs, so
// it's tried in three ways: by hits per entry in a few rounds, by groups that share their guards,
// and strictly one rule at a time. None of them always does best.

import ../rules { RuleList, hits_of }
import ./plan { Plan, answered_hits }
import ./rounds { beats_unblocked, choose_in_rounds, fill_greedily }
import ./sharing { choose_by_groups }
import ./stepwise { choose_stepwise }
import ./survey { Survey }

pub fn choose<T: Owned + Copy + Equal>(list: RuleList<T>, capacity: Size) -> Plan {
  claim result.shields(list.rules)
  claim capacity == 0 or beats_unblocked(hits_of(result.answers, list.rules), list.rules)

  var survey = Survey<T>.new(list)
  var best = choose_in_rounds(list, edit survey, capacity)

  // Rounds charge a rule for all the guards that it opens, however many others would share them.
  if choose_by_groups(edit survey, capacity, answered_hits(best, list)) is some(drafted) {
    var shared = plan_of(drafted, edit survey, capacity)
    fill_greedily(edit shared, edit survey)
    keep_better(edit best, shared, list)
  }

  // A rule with no hits may help by taking a guard's place, or may stop others from sharing it. So
  // if this search takes one, it's run again with those last. Otherwise that would change nothing.
  stepwise = choose_stepwise(survey, capacity, :first)
  has_idle_rule = stepwise.answers.any(rule => list.rules[rule].hits == 0)
  keep_better(edit best, stepwise, list)
  if has_idle_rule {
    keep_better(edit best, choose_stepwise(survey, capacity, :last), list)
  }

  best
}

// The plan that was found first wins a tie.
fn keep_better<T: Owned + Copy + Equal>(edit best: Plan, take other: Plan, list: RuleList<T>) {
  claim if (old best).shields(list.rules) and (old other).shields(list.rules) {
    best.shields(list.rules)
  }

  claim hits_of(best.answers, list.rules) >= hits_of(old best.answers, list.rules)

  if answered_hits(other, list) > answered_hits(best, list) { best = other }
}

fn plan_of<T: Owned + Copy + Equal>(
  chosen: [Size],
  edit survey: Survey<T>,
  capacity: Size,
) -> Plan {
  claim survey.has_list_of(old survey)
  claim if survey.is_of(survey.rules) { result.shields(survey.rules) }

  var plan = Plan(survey.families, capacity)
  for rule in chosen { _ = survey.try_add(edit plan, rule) }
  plan
}
