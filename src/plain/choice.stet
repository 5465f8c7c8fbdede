// Chooses the rules for a front table. This is a knapsack problem whose items share their costs, so
// it's tried in three ways: by hits per entry in a few rounds, by groups that share their guards,
// and strictly one rule at a time. Plan keeps every choice safe.

import ../front/stepwise { IdleRules }
import ../rules { Count }
import ./load { Load, is_busier }
import ./plan { Plan }
import ./sharing { choose_by_groups }

// Adding a rule changes what others cost, as they may share its guards. Ranking them all again is
// slow, so that's done after each part in this many of the room that's left.
const ranking_share = 4

data Candidate { rule: Size, load: Load }

pub fn fill(empty: Plan, hits: [Count]) -> Plan {
  claim result.has_limits_of(empty)

  var best = fill_in_rounds(empty, hits)

  // That charges a rule for all the guards that it opens, however many others would share them.
  to_beat = answered_hits(best, hits)
  if choose_by_groups(empty.blockers, empty.families, hits, empty.capacity, to_beat)
      is some(drafted) {
    var shared = empty
    for rule in drafted { _ = shared.try_add(rule) }
    fill_greedily(edit shared, hits)
    if answered_hits(shared, hits) > to_beat { best = shared }
  }

  for idle_rules in IdleRules.all {
    stepwise = fill_stepwise(empty, hits, idle_rules)
    if answered_hits(stepwise, hits) > answered_hits(best, hits) { best = stepwise }

    // The two ways only differ in when they take a rule with no hits.
    if not hits.has(0) { break }
  }

  best
}

// Ranks all the rules again after each one.
pub fn fill_stepwise(empty: Plan, hits: [Count], idle_rules: IdleRules) -> Plan {
  claim result.has_limits_of(empty)

  var plan = empty
  while best_rule(plan, hits, idle_rules) is some(rule) { _ = plan.try_add(rule) }
  plan
}

fn best_rule(plan: Plan, hits: [Count], idle_rules: IdleRules) -> Size? {
  var best: Candidate? = none
  for rule, count in hits {
    // A rule that replaces no guard takes at least one entry.
    if plan.has(rule)
        or (not beats(Load { hits: count, cost: 1 }, best) and plan.replaced_count(rule) == 0) {
      continue
    }

    candidate = candidate_of(plan, rule, count) else continue
    if idle_rules is :first and candidate.load.cost == 0 { return rule }
    if beats(candidate.load, best) { best = candidate }
  }

  best?.rule
}

fn beats(load: Load, best: Candidate?) -> Bool { is_busier(load, (best else return true).load) }

pub fn fill_in_rounds(empty: Plan, hits: [Count]) -> Plan {
  claim result.has_limits_of(empty)

  var greedy = empty
  fill_greedily(edit greedy, hits)

  // Small rules can crowd out a much busier one that needs several guards, so try starting with it.
  busiest =
    candidates(empty, hits).max_by(candidate => candidate.load.hits)?.rule else return greedy
  if greedy.has(busiest) { return greedy }
  var other = empty
  _ = other.try_add(busiest)
  fill_greedily(edit other, hits)
  if answered_hits(other, hits) > answered_hits(greedy, hits) { other } else { greedy }
}

pub fn answered_hits(plan: Plan, hits: [Count]) -> Count { plan.answers.sum(rule => hits[rule]) }

fn fill_greedily(edit plan: Plan, hits: [Count]) {
  claim plan.has_limits_of(old plan)

  loop {
    decreases plan.capacity - plan.answers.size

    count_before = plan.answers.size
    add_round(edit plan, hits)
    if plan.answers.size == count_before { return }
  }
}

fn add_round(edit plan: Plan, hits: [Count]) {
  claim plan.has_limits_of(old plan) and plan.answers.size >= old plan.answers.size

  var ranked = candidates(plan, hits)
  ranked.sort_with((a, b) => is_busier(a.load, b.load))
  room_to_leave = plan.room() - max(plan.room() / ranking_share, 1)
  for candidate in ranked {
    // The rules that were added before it may have changed what it costs.
    if candidate.load.hits == 0 and plan.growth(candidate.rule) > 0 { continue }
    if plan.try_add(candidate.rule) and plan.room() <= room_to_leave { return }
  }
}

// Returns the rules that fit.
fn candidates(plan: Plan, hits: [Count]) -> List<Candidate> {
  var found = List<Candidate>()
  for rule, count in hits {
    if not plan.has(rule) and candidate_of(plan, rule, count) is some(next) { found.push(next) }
  }

  found
}

// A rule with no hits is only worth having if it takes a guard's place.
fn candidate_of(plan: Plan, rule: Size, hits: Count) -> Candidate? {
  growth = plan.growth(rule)
  if growth > 0 and (hits == 0 or growth > plan.room()) { return none }
  Candidate { rule, load: Load { hits, cost: max(growth, 0) } }
}
