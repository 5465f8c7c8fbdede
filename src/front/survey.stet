// What all the searches for a front table know of a list, whatever the plan.

import ../common/candidates { Candidate, Gate }
import ../common/load { Load }
import ../common/words { is_listed }
import ../conflicts/conflicts { Conflicts, is_unblocked }
import ../rules { Rule, RuleList, hits_at }
import ./families { Families }
import ./plan { Plan }

// What's kept from the last time that a rule was looked up. Its blockers are of at least
// `family_count` families, and `witnesses` are some of them, all of different families.
pub data Sighting { family_count: Size, witnesses: List<u32> }

pub type Survey<T: Owned + Copy + Equal> {
  pub readonly rules: [Rule<T>],
  pub readonly most_hits_first: List<u32>,
  conflicts: Conflicts,
  pub readonly families: Families,
  pub readonly sightings: Map<Size, Sighting> = Map(),
}

pub fn Survey.new(list: RuleList<T>) -> Survey<T> {
  claim result.is_of(list.rules) and are_by_hits(result.most_hits_first, list.rules)

  Survey {
    rules: list.rules,
    most_hits_first: by_hits(list.rules),
    conflicts: Conflicts.new(list),
    families: Families(list),
  }
}

fn by_hits<T: Owned + Copy + Equal>(rules: [Rule<T>]) -> List<u32> {
  claim are_by_hits(result, rules)

  var busy = List<u32>()
  for position, rule in rules {
    invariant every done in 0..position { rules[done].hits == 0 or is_listed(busy, done) }

    if rule.hits > 0 { busy.push(u32(position)) }
  }

  busy.sort_by_int(rule => -rules[rule].hits)
  busy
}

pub fn Survey.blockers(self, rule: Size) -> List<u32> { @conflicts.blockers_of(@rules, rule) }

pub fn Survey.blocked_by(self, rule: Size, end: Size) -> List<u32> {
  @conflicts.blocked_by(@rules, rule, end)
}

// Returns the next rule that would come before `first`, if it took just one entry.
pub fn Survey.next_contender(self, edit gate: Gate, first: Candidate?) -> u32? {
  gate.admit(@most_hits_first, first, rule => Load { hits: @rules[rule].hits, cost: 1 })
}

pub fn Survey.record(edit self, rule: Size, take sighting: Sighting) {
  claim @has_list_of(old self)

  @sightings[rule] = sighting
}

// Returns how many entries a table with this rule has at least, by what's been seen so far.
pub fn Survey.fewest_entries(self, rule: Size) -> Int {
  1 + (@sightings.get(rule)?.family_count else 0)
}

// Returns the rule's last blocker in each family. Rules that have the same ones can share all their
// guards.
pub fn Survey.last_blockers(edit self, rule: Size) -> List<u32> {
  claim @has_list_of(old self)

  @families.last_of_each(@blockers(rule), _ => true)
}

// Returns each family's last blocker that the plan doesn't have.
pub fn Survey.last_outside(edit self, plan: Plan, blockers: [u32]) -> List<u32> {
  claim @has_list_of(old self)

  plan.last_blockers(blockers, edit @families)
}

// Returns the rule's blockers that have hits, and are its only ones in their families.
pub fn Survey.lone_blockers(self, rule: Size) -> List<u32> {
  blockers = @blockers(rule)
  var counts = Map<u32, Int>()
  for blocker in blockers { counts.increment(@families.numbers[blocker]) }
  blockers.filter(
    blocker => counts.get(@families.numbers[blocker]) == 1 and @rules[blocker].hits > 0
  )
}

pub fn Survey.try_add(edit self, edit plan: Plan, rule: Size) -> Bool {
  claim @has_list_of(old self)
  claim if @is_of(@rules) and (old plan).shields(@rules) { plan.shields(@rules) }
  claim plan.answers == if result { old plan.answers + [rule] } else { old plan.answers }
  claim if @is_of(@rules) and is_unblocked(@rules, rule) and hits_at(@rules, rule) > 0 {
    result or old plan.room <= 0
  }

  claim result or plan.room == old plan.room

  // Room is only ever spent on a rule that has hits.
  claim hits_at(@rules, rule) > 0 or plan.room >= old plan.room

  blockers = @blockers(rule)
  plan.try_add(rule, @rules[rule].hits, blockers, edit @families)
}

pub spec fn Survey.is_of(self, rules: [Rule<T>]) -> Bool {
  identical(@rules, rules) and @conflicts.are_of(rules)
}

pub spec fn Survey.has_list_of(self, other: Survey<T>) -> Bool {
  identical(@rules, other.rules)
    and identical(@conflicts, other.conflicts)
    and @most_hits_first == other.most_hits_first
}

// These are all the rules that have any hits, from the most to the fewest.
pub spec fn are_by_hits<T: Owned + Copy + Equal>(busy: [u32], rules: [Rule<T>]) -> Bool {
  (every position, rule in rules { rule.hits == 0 or is_listed(busy, position) })
    and every later in 0..busy.size {
      every earlier in 0..later { hits_at(rules, busy[earlier]) >= hits_at(rules, busy[later]) }
    }
}
