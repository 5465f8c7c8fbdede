// Ranks the rules that fit in a plan by their hits per entry. Only the first few are ever wanted,
// so a rule waits in the queue with the least that it could cost, and its blockers are only looked
// up if it comes first even so.

import ./conflicts { Conflicts }
import ./families { Families }
import ./load { Load, is_busier }
import ./plan { Plan }
import ./rules { Rule, RuleList }

const most_witnesses = 32

// What's known of a list, whatever the plan. A rule's witnesses are some of its blockers, all of
// different families, which are kept from the last time that it was looked up.
pub type Survey<T: Owned + Copy + Equal> {
  pub readonly rules: [Rule<T>],
  pub readonly most_hits_first: List<u32>,
  conflicts: Conflicts,
  families: Families,
  witnesses: Map<Size, List<u32>> = Map(),
}

pub fn Survey.new(list: RuleList<T>) -> Survey<T> {
  var most_hits_first = List.filled_by(list.rules.size, rule => u32(rule))
  most_hits_first.retain(rule => list.rules[rule].hits > 0)
  most_hits_first.sort_by_int(rule => -list.rules[rule].hits)
  Survey {
    rules: list.rules,
    most_hits_first,
    conflicts: Conflicts.new(list),
    families: Families(list),
  }
}

fn Survey.blockers(self, rule: Size) -> List<u32> { @conflicts.among(@rules, rule, 0, rule) }

pub fn Survey.try_add(edit self, edit plan: Plan, rule: Size) -> Bool {
  blockers = @blockers(rule)
  plan.try_add(rule, blockers, edit @families)
}

// Until `is_exact`, the load's cost is only a lower bound.
data Candidate { rule: Size, load: Load, is_exact: Bool = false }

fn ranks_above(a: Candidate, b: Candidate) -> Bool {
  if a.rule < b.rule { not is_busier(b.load, a.load) } else { is_busier(a.load, b.load) }
}

// `plan` is a copy, since rules are added to the real one as they come out of the ranking.
// `last_guards` has the place of each family's last guard, or 0.
pub type Ranking {
  plan: Plan,
  last_guards: List<u32>,
  refunds: Map<Size, Int>,
  queue: Heap<Candidate> = Heap(),
  admitted_count: Size = 0,
}

pub fn Ranking.new<T: Owned + Copy + Equal>(plan: Plan, survey: Survey<T>) -> Ranking {
  var last_guards = List.filled(survey.families.limit(), u32(0))
  for guard in plan.guards {
    if guard.members.is_empty() { continue }
    last_guards[guard.family] = max(last_guards[guard.family], u32(guard.above))
  }

  var ranking = Ranking { plan, last_guards, refunds: refunds_of(plan, survey) }
  for entry in ranking.refunds.entry_list() { ranking.admit(entry.key, entry.value, survey) }
  ranking
}

// Returns the most entries that each rule could free, leaving out those that can't free any. A rule
// that replaces a guard needs a new one for that family, unless the guard is its own or is spare.
fn refunds_of<T: Owned + Copy + Equal>(plan: Plan, survey: Survey<T>) -> Map<Size, Int> {
  var refunds = Map<Size, Int>()
  for guard in plan.guards { refunds.increment(guard.members.max() else continue) }
  for number in plan.spare_guards() {
    guard = plan.guards[number]
    last = guard.members.max() else panic("an empty guard isn't spare")
    for rule in survey.conflicts.among(survey.rules, last, last + 1, guard.above) {
      refunds.increment(rule)
    }
  }

  refunds
}

// A rule needs a new guard for this blocker, which replaces none, as its family has none below it.
fn Ranking.is_witness(self, blocker: u32, families: Families) -> Bool {
  (not @plan.has(blocker)) & (@last_guards[families.numbers[blocker]] <= blocker)
}

fn Ranking.admit<T: Owned + Copy + Equal>(edit self, rule: Size, refund: Int, survey: Survey<T>) {
  if @plan.has(rule) { return }
  opened = survey.witnesses.get(rule)?.count(blocker => @is_witness(blocker, survey.families))
  @offer(rule, survey.rules[rule].hits, 1 + (opened else 0) - refund, is_exact: false)
}

// A rule with no hits is only worth having if it takes a guard's place.
fn Ranking.offer(edit self, rule: Size, hits: Int, growth: Int, is_exact: Bool) {
  if growth <= 0 or (hits > 0 and growth <= @plan.room) {
    @queue.push(
      Candidate { rule, load: Load { hits, cost: max(growth, 0) }, is_exact },
      ranks_above,
    )
  }
}

// Returns the next best rule. The earlier one wins a tie.
pub fn Ranking.next<T: Owned + Copy + Equal>(edit self, edit survey: Survey<T>) -> Size? {
  loop {
    @admit_contenders(survey)
    Candidate { rule, load, is_exact } = try @queue.pop(ranks_above)
    if is_exact { return rule }

    blockers = survey.blockers(rule)
    @offer(rule, load.hits, @plan.growth(rule, blockers, edit survey.families), is_exact: true)
    var witnesses = survey.families.last_of_each(blockers, blocker => not @plan.has(blocker))
    witnesses.retain(blocker => @is_witness(blocker, survey.families))
    survey.witnesses[rule] = witnesses.first_items(most_witnesses)
  }
}

// Admits the rules that would come first if they took just one entry.
fn Ranking.admit_contenders<T: Owned + Copy + Equal>(edit self, survey: Survey<T>) {
  while @plan.room > 0 and survey.most_hits_first.get(@admitted_count) is some(rule) {
    at_best = Candidate { rule, load: Load { hits: survey.rules[rule].hits, cost: 1 } }
    if @queue.peek() is some(first) and ranks_above(first, at_best) { return }
    if not @refunds.has(rule) { @admit(rule, 0, survey) }
    @admitted_count += 1
  }
}
