// Ranks the rules that fit in a plan by their hits per entry. Only the first few are ever wanted,
// so a rule waits in the queue with the least that it could cost, and its blockers are only looked
// up if it comes first even so.

import bitset { BitSet }
import ../common/candidates { Candidate, Gate, ranks_above }
import ../common/load { Load }
import ./families { Families }
import ./plan { Plan }
import ./survey { Sighting, Survey }

const most_witnesses = 32

// `plan` is a copy, since rules are added to the real one as they come out of the ranking. So no
// cost changes, and a plain Heap will do. A cost is only a lower bound until it's been `looked_up`.
pub type Ranking {
  plan: Plan,
  entry_count: Size,
  earliest_last_members: List<u32>,
  refunds: Map<Size, Int>,
  queue: Heap<Candidate> = Heap(),
  gate: Gate = Gate(),
  looked_up: BitSet = BitSet(),
}

pub fn Ranking.new<T: Owned + Copy + Equal>(plan: Plan, survey: Survey<T>) -> Ranking {
  last_members = plan.last_members()
  var ranking = Ranking {
    plan,
    entry_count: plan.answers.size + plan.posts.count(post => post.member_count > 0),
    earliest_last_members: plan.earliest_last_members(last_members),
    refunds: refunds_of(plan, last_members, survey),
  }

  for entry in ranking.refunds.entry_list() { ranking.admit(entry.key, entry.value, survey) }
  ranking
}

// Returns the most entries that each rule could free, leaving out those that can't free any. A rule
// that replaces a guard needs a new one for that family, unless the guard is its own or is spare.
fn refunds_of<T: Owned + Copy + Equal>(
  plan: Plan,
  last_members: [u32],
  survey: Survey<T>,
) -> Map<Size, Int> {
  var refunds = Map<Size, Int>()
  for number, post in plan.posts {
    if post.member_count > 0 { refunds.increment(last_members[number]) }
  }

  for number in plan.spare_guards(last_members) {
    last = last_members[number]
    for rule in survey.blocked_by(last, plan.posts[number].above) { refunds.increment(rule) }
  }

  refunds
}

// Says whether the blocker's family is sure to cost the rule an entry. It does if each of its
// guards below the blocker has a member below the rule, since that one can't serve it, or be
// replaced.
fn Ranking.is_witness(self, blocker: u32, rule: Size, families: Families) -> Bool {
  if @plan.has(blocker) { return false }
  nearest = @plan.guards_below(families.numbers[blocker], blocker).first() else return true
  @earliest_last_members[nearest] > rule
}

fn Ranking.admit<T: Owned + Copy + Equal>(edit self, rule: Size, refund: Int, survey: Survey<T>) {
  if @plan.has(rule) { return }
  opened = survey.sightings.get(rule).map(seen => @fewest_guards(rule, seen, survey.families))
  @offer(rule, survey.rules[rule].hits, 1 + (opened else 0) - refund)
}

// A family that has no entry in the table is sure to cost the rule one, and so is a witness's.
fn Ranking.fewest_guards(self, rule: Size, seen: Sighting, families: Families) -> Int {
  witnessed = seen.witnesses.count(blocker => @is_witness(blocker, rule, families))
  max(seen.family_count - @entry_count, witnessed)
}

fn Ranking.offer(edit self, rule: Size, hits: Int, growth: Int) {
  if growth > @plan.room_for(hits) { return }
  @queue.push(Candidate { rule: u32(rule), load: Load { hits, cost: max(growth, 0) } }, ranks_above)
}

// Returns the next best rule. The earlier one wins a tie.
pub fn Ranking.next<T: Owned + Copy + Equal>(edit self, edit survey: Survey<T>) -> Size? {
  claim survey.has_list_of(old survey)

  loop {
    while @plan.room > 0 and survey.next_contender(edit @gate, @queue.peek()) is some(contender) {
      if not @refunds.has(contender) { @admit(contender, 0, survey) }
    }

    Candidate { rule, load } = try @queue.pop(ranks_above)
    if not @looked_up.add(rule) { return rule }

    blockers = survey.blockers(rule)
    lasts = survey.last_outside(@plan, blockers)
    @offer(rule, load.hits, @plan.growth(rule, blockers, lasts, survey.families))
    witnesses = lasts.filter(blocker => @is_witness(blocker, rule, survey.families))
    survey.record(rule, Sighting {
      family_count: lasts.size,
      witnesses: witnesses.first_items(most_witnesses),
    })
  }
}
