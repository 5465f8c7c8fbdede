// Chooses a front table's rules one at a time, each by its hits for the entries that it would add
// to the table as it then stands. A rule waits in the queue with the least that it could cost, and
// is only looked up if it comes first even so. Each step lowers the costs that it may have changed.

import bitset { BitSet }
import random { Rng }
import ../common/candidates { Candidate, Gate }
import ../common/load { Load }
import ../common/queue { Queue }
import ../conflicts/conflicts { are_in_conflict, lists_blockers }
import ./families { Families }
import ./plan { Plan }
import ./rosters { Opening, Rosters }
import ./survey { Survey }
import ./watches { Watch, Watches }

// To save memory, only this many of a rule's needs are watched. That doubles with each lookup.
const most_first_watches = 16

// When to take a rule that has no hits, and adds no entry.
pub type IdleRules = first | last

// The plan's answers are in the order in which they were chosen. The earlier rule wins a tie.
pub fn choose_stepwise<T: Owned + Copy + Equal>(
  survey: Survey<T>,
  capacity: Size,
  idle_rules: IdleRules,
  first_watches: Size = most_first_watches,
) -> Plan {
  claim if survey.is_of(survey.rules) { result.shields(survey.rules) }

  count = survey.rules.size
  var family_sizes = List.filled(survey.families.limit(), u32(0))
  for family in survey.families.numbers { family_sizes[family] += 1 }

  var chooser = Chooser<T> {
    survey,
    capacity,
    idle_rules,
    first_watches,
    families: survey.families,
    family_sizes,
    plan: Plan(survey.families, capacity),
    costs: List.filled(count, 1),
    looks: List.filled(count, 0),
    queue: Queue(count),
    watches: Watches(survey.families.numbers),
  }

  while chooser.next() is some(rule) { chooser.look_up(rule) }
  chooser.plan
}

// `looks` counts each rule's lookups. One that's had none is taken to cost one entry, or none if it
// may free a guard. `too_dear` has the rules that were dropped from the queue for lack of room, and
// `unwatched` counts the guards that a rule may still need and has no watches for.
type Chooser<T: Owned + Copy + Equal> {
  survey: read Survey<T>,
  capacity: Size,
  idle_rules: IdleRules,
  first_watches: Size,
  families: Families,
  family_sizes: List<u32>,
  plan: Plan,
  costs: List<Int>,
  looks: List<u32>,
  queue: Queue,
  gate: Gate = Gate(),
  too_dear: BitSet = BitSet(),
  watches: Watches,
  unwatched: Map<u32, Int> = Map(),
  rosters: Rosters = Rosters(),
  rng: Rng = random.new(0),
}

fn Chooser.next(edit self) -> u32? {
  loop {
    while @plan.room > 0 and @survey.next_contender(edit @gate, @queue.first()) is some(contender) {
      if @survey.fewest_entries(contender) <= @capacity { @offer(contender) }
    }

    rule = (try @queue.pop()).rule
    if @costs[rule] <= @plan.room { return rule }
    @too_dear.add(rule)
  }
}

fn Chooser.offer(edit self, rule: u32) {
  (hits, cost) = (@survey.rules[rule].hits, @costs[rule])
  if @plan.has(rule) or (hits == 0 and cost > 0) { return }
  rank = if hits == 0 and @idle_rules is :first { 1 } else { hits }
  @queue.offer(Candidate { rule, load: Load { hits: rank, cost } })
}

// Adds the rule if it costs no more than it was thought to, and otherwise queues it again.
fn Chooser.look_up(edit self, rule: u32) {
  claim if (old self).is_sound() { @is_sound() }

  blockers = @survey.blockers(rule)
  lasts = @plan.last_blockers(blockers, edit @families)
  growth = @plan.growth(rule, blockers, lasts, @families)
  if growth <= @costs[rule] { return @add(rule, blockers) }

  @looks[rule] += 1
  @costs[rule] = growth
  @offer(rule)
  if lasts.size >= @capacity { return }

  // If a family's rules or guards are added in order, its last blocker may change at every step. So
  // next time any of them may be watched.
  @watch(rule, if @looks[rule] == 1 { lasts } else { blockers })
}

// Watches one of these blockers in each family for which the rule needs a new guard. They're picked
// at random, so that no order of the steps uses them up quickly. That can't affect the table.
fn Chooser.watch(edit self, rule: u32, take blockers: List<u32>) {
  blockers.retain(blocker => not @is_alone(blocker) and not @plan.has(blocker))
  @rng.shuffle(edit blockers)
  numbers = @survey.families.numbers
  exposed = @families.last_of_each(blockers, blocker => {
    not @plan.has_guard_between(numbers[blocker], blocker, rule)
  })

  look = @looks[rule]
  watched = exposed.first_items(@first_watches << min(Int(look) - 1, exposed.size.bit_width()))
  for blocker in watched { @watches.add(blocker, Watch { rule, look }) }
  @unwatched[rule] = exposed.size - watched.size
}

// A rule that has no family needs no watches or roster. It costs each rule that it blocks an entry
// until it gets one, and nothing after that, as its guard can move up.
fn Chooser.is_alone(self, rule: u32) -> Bool { @family_sizes[@families.numbers[rule]] == 1 }

fn Chooser.add(edit self, rule: u32, blockers: [u32]) {
  claim if (old self).is_sound() and lists_blockers(blockers, @survey.rules, rule) { @is_sound() }

  (room_before, guard_count) = (@plan.room, @plan.posts.size)
  entering =
    (blockers + [rule]).filter(other => not @plan.has(other) and @plan.guard_of(other) is none)
  relieved = @plan.relieved_by(rule, blockers).filter(pair => not @is_alone(pair.0))
  if not @plan.try_add(rule, @survey.rules[rule].hits, blockers, edit @families) {
    panic("there's room for a rule that comes out of the queue")
  }

  var placed = relieved.map(pair => pair.0)
  for other in entering {
    if @is_alone(other) { @cheapen_with_blocked(other) } else { placed.push(other) }
  }

  @cheapen_served(rule, guard_count)
  news = @rosters.update(@plan, placed, relieved)
  for opening in news.openings { @cheapen_replacers(opening) }
  for last in news.lasts {
    if @looks[last] == 0 { @cheapen(last) }
  }

  if @plan.room > room_before {
    for other in replace(edit @too_dear, BitSet()).list() { @offer(u32(other)) }
  }
}

fn Chooser.cheapen_with_blocked(edit self, alone: u32) {
  @cheapen(alone)
  for other in @survey.blocked_by(alone, @survey.rules.size) {
    if @looks[other] > 0 { @cheapen(other) }
  }
}

// Some rules may need fewer guards, now that the table has this rule, and the guards from this
// number on.
fn Chooser.cheapen_served(edit self, rule: u32, first_guard: Size) {
  families =
    @plan.posts[first_guard..].map(post => post.family).filter(first => not @is_alone(first))
  var ended = @watches.take_of(rule), served = Map<u32, Int>()
  for family in families { ended.append(@watches.take_across(family, rule)) }
  for watch in ended {
    if watch.look == @looks[watch.rule] { served.increment(watch.rule) }
  }

  for other, count in served { @cheapen(other, count) }

  // Each of the other new entries may meet a need that isn't watched.
  entry_count = families.size + Int(not @is_alone(rule))
  if entry_count == 0 { return }
  for other, count in replace(edit @unwatched, Map()) {
    met = min(count, entry_count - (served.get(other) else 0))
    @cheapen(other, met)
    if met < count { @unwatched[other] = count - met }
  }
}

// A rule that replaces a guard needs a new one, unless the guard is its own or is spare. That's
// only counted in its cost once it's been looked up.
fn Chooser.cheapen_replacers(edit self, opening: Opening) {
  for rule in @survey.blocked_by(opening.last, opening.above) + [opening.last] {
    if (@looks[rule] > 0 or opening.was_spare)
        and not @plan.has(rule)
        and @may_replace(rule, opening) {
      @cheapen(rule)
    }
  }
}

fn Chooser.may_replace(self, rule: u32, opening: Opening) -> Bool {
  (opening.departed.is_empty() or not @relieves(rule, opening.departed))
    and @relieves(rule, opening.sample)
}

fn Chooser.relieves(self, rule: u32, members: [u32]) -> Bool {
  rules = @survey.rules
  members.all(
    member => member == rule or (member < rule and are_in_conflict(rules[member], rules[rule]))
  )
}

// All the rules that add no entry rank alike, so no cost has to go below 0.
fn Chooser.cheapen(edit self, rule: u32, entry_count: Int = 1) {
  cost = max(@costs[rule] - entry_count, 0)
  if cost < replace(edit @costs[rule], cost) { @offer(rule) }
}

spec fn Chooser.is_sound(self) -> Bool {
  @survey.is_of(@survey.rules) and @plan.shields(@survey.rules)
}
