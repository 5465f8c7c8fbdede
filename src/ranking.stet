// Ranks the rules that fit in a plan by their hits per entry. Only the first few are ever wanted,
// so a rule waits in the queue with the least that it could cost, and its blockers are only looked
// up if it comes first even so.

import ./families { Families }
import ./load { Load, is_busier }
import ./plan { Plan }
import ./survey { Sighting, Survey }

const most_witnesses = 32

// Until `is_exact`, the load's cost is only a lower bound.
data Candidate { rule: Size, load: Load, is_exact: Bool = false }

fn ranks_above(a: Candidate, b: Candidate) -> Bool {
  if a.rule < b.rule { not is_busier(b.load, a.load) } else { is_busier(a.load, b.load) }
}

// `plan` is a copy, since rules are added to the real one as they come out of the ranking.
pub type Ranking {
  plan: Plan,
  entry_count: Size,
  earliest_last_members: List<u32>,
  refunds: Map<Size, Int>,
  queue: Heap<Candidate> = Heap(),
  admitted_count: Size = 0,
}

pub fn Ranking.new<T: Owned + Copy + Equal>(plan: Plan, survey: Survey<T>) -> Ranking {
  last_members = plan.last_members()
  var ranking = Ranking {
    plan,
    entry_count: plan.answers.size + plan.posts.count(post => post.member_count > 0),
    earliest_last_members: plan.earliest_last_members(last_members),
    refunds: refunds_of(plan, last_members, survey),
  }

  for entry in ranking.refunds.entry_list() { ranking.admit(entry.key, entry.value, survey) }
  ranking
}

// Returns the most entries that each rule could free, leaving out those that can't free any. A rule
// that replaces a guard needs a new one for that family, unless the guard is its own or is spare.
fn refunds_of<T: Owned + Copy + Equal>(
  plan: Plan,
  last_members: [u32],
  survey: Survey<T>,
) -> Map<Size, Int> {
  var refunds = Map<Size, Int>()
  for number, post in plan.posts {
    if post.member_count > 0 { refunds.increment(last_members[number]) }
  }

  for number in plan.spare_guards(last_members) {
    last = last_members[number]
    for rule in survey.blocked_by(last, plan.posts[number].above) { refunds.increment(rule) }
  }

  refunds
}

// Says whether the blocker's family is sure to cost the rule an entry. It does if each of its
// guards below the blocker has a member below the rule, since that one can't serve it, or be
// replaced.
fn Ranking.is_witness(self, blocker: u32, rule: Size, families: Families) -> Bool {
  if @plan.has(blocker) { return false }
  nearest = @plan.guards_below(families.numbers[blocker], blocker).first() else return true
  @earliest_last_members[nearest] > rule
}

fn Ranking.admit<T: Owned + Copy + Equal>(edit self, rule: Size, refund: Int, survey: Survey<T>) {
  if @plan.has(rule) { return }
  opened = survey.sightings.get(rule).map(seen => @fewest_guards(rule, seen, survey.families))
  @offer(rule, survey.rules[rule].hits, 1 + (opened else 0) - refund, is_exact: false)
}

// A family that has no entry in the table is sure to cost the rule one, and so is a witness's.
fn Ranking.fewest_guards(self, rule: Size, seen: Sighting, families: Families) -> Int {
  witnessed = seen.witnesses.count(blocker => @is_witness(blocker, rule, families))
  max(seen.family_count - @entry_count, witnessed)
}

fn Ranking.offer(edit self, rule: Size, hits: Int, growth: Int, is_exact: Bool) {
  if growth <= @plan.room_for(hits) {
    @queue.push(
      Candidate { rule, load: Load { hits, cost: max(growth, 0) }, is_exact },
      ranks_above,
    )
  }
}

// Returns the next best rule. The earlier one wins a tie.
pub fn Ranking.next<T: Owned + Copy + Equal>(edit self, edit survey: Survey<T>) -> Size? {
  claim survey.has_list_of(old survey)

  loop {
    @admit_contenders(survey)
    Candidate { rule, load, is_exact } = try @queue.pop(ranks_above)
    if is_exact { return rule }

    blockers = survey.blockers(rule)
    lasts = survey.last_outside(@plan, blockers)
    @offer(rule, load.hits, @plan.growth(rule, blockers, lasts, survey.families), is_exact: true)
    witnesses = lasts.filter(blocker => @is_witness(blocker, rule, survey.families))
    survey.record(rule, Sighting {
      family_count: lasts.size,
      witnesses: witnesses.first_items(most_witnesses),
    })
  }
}

// Admits the rules that would come first if they took just one entry.
fn Ranking.admit_contenders<T: Owned + Copy + Equal>(edit self, survey: Survey<T>) {
  while @plan.room > 0 and survey.most_hits_first.get(@admitted_count) is some(rule) {
    at_best = Candidate { rule, load: Load { hits: survey.rules[rule].hits, cost: 1 } }
    if @queue.peek() is some(first) and ranks_above(first, at_best) { return }
    if not @refunds.has(rule) { @admit(rule, 0, survey) }
    @admitted_count += 1
  }
}
