// Which rules a front table answers, and the guards that they need. Rules are known by their
// positions in the full list, and the table keeps that order. Each call takes one rule's blockers,
// in ascending order, and looks only at the guards that concern them.

import ../common/words { is_listed }
import ../conflicts/conflicts { conflict_at }
import ../rules { Count, Rule, RuleList, hits_of }
import ./families { Families }

// A guard sits just above one of the table's rules, and stands for some earlier rules of one family
// that aren't in the table. It only catches inputs that those would have taken, so it costs the
// rules below it none of their hits.
pub data Guard { above: Size, members: List<u32> }

// A plan only counts a guard's members, so that one can leave a large guard in a single step.
pub data Post { above: Size, family: u32, member_count: Int = 0 }

type Standing = absent | answered | guarded(u32)

// A guard that's been emptied stays in `posts`, so that the others keep their numbers.
// The rest are in their families' lists, from the top of the table down. Families that have never
// had a guard share list 0.
pub type Plan {
  pub readonly room: Int,
  pub readonly answers: List<Size> = [],
  pub readonly posts: List<Post> = [],
  standings: List<Standing>,
  list_numbers: List<u32>,
  guard_lists: List<List<u32>> = [[]],
}
  claim every rule, standing in @standings {
    if standing is :answered { @answers.has(rule) }
  }

pub fn Plan.new(families: Families, capacity: Size) -> Plan {
  claim result.answers == [] and result.room == capacity

  Plan {
    room: capacity,
    standings: List.filled(families.numbers.size, Standing.absent),
    list_numbers: List.filled(families.limit(), 0),
  }
}

pub fn Plan.has(self, rule: Size) -> Bool {
  claim if result { @answers.has(rule) }

  @standings[rule] is :answered
}

// Returns the number of the guard that stands for the rule.
pub fn Plan.guard_of(self, rule: u32) -> u32? {
  if @standings[rule] is :guarded(number) { number } else { none }
}

// Returns the numbers of a family's guards that are below this rule, from the top down.
pub fn Plan.guards_below(self, family: u32, rule: Size) -> [u32] {
  numbers = @guard_lists[@list_numbers[family]]
  numbers[@count_above(numbers, rule)..]
}

fn Plan.count_above(self, numbers: [u32], rule: Size) -> Size {
  numbers.partition_point(number => @posts[number].above <= rule)
}

pub fn Plan.has_guard_between(self, family: u32, blocker: Size, rule: Size) -> Bool {
  @guards_below(family, blocker).first() is some(number) and @posts[number].above <= rule
}

// Returns the family's oldest guard that's below the blocker and above the rule.
fn Plan.guard_between(self, family: u32, blocker: Size, rule: Size) -> u32? {
  claim if result is some(number) { number < @posts.size and @posts[number].above <= rule }

  var oldest: u32? = none
  for number in @guards_below(family, blocker) {
    if @posts[number].above > rule { break }
    oldest = min(number, oldest else number)
  }

  oldest
}

// Returns the guard that stands for `member`, if that's further down than the rule.
fn Plan.guard_below(self, member: u32, rule: Size) -> u32? {
  if @standings[member] is :guarded(number) and @posts[number].above > rule { number } else { none }
}

// Returns each family's last blocker that isn't in the table. A guard that's below that one is
// below its others too.
pub fn Plan.last_blockers(self, blockers: [u32], edit families: Families) -> List<u32> {
  families.last_of_each(blockers, blocker => not @has(blocker))
}

// Returns how much the table would grow with this rule and its guards. That's 0 or less if they
// replace enough of the guards that are there. `lasts` comes from `last_blockers`.
pub fn Plan.growth(self, rule: Size, blockers: [u32], lasts: [u32], families: Families) -> Int {
  claim result <= 1 + lasts.size

  opened = lasts.count(last => not @has_guard_between(families.numbers[last], last, rule))

  // A guard is replaced if it's relieved of all its members, which tend to come in runs.
  var relieved = Map<u32, Int>()
  for run in @relieved_by(rule, blockers).chunks_by(pair => pair.1) {
    relieved.get_or_insert(run[0].1, 0) += run.size
  }

  replaced = relieved.count((number, count) => count == @posts[number].member_count)
  1 + opened - replaced
}

// Once a rule is in the table, it and its blockers need no guard further down. Returns each one
// that has such a guard, in order, with that guard's number.
pub fn Plan.relieved_by(self, rule: Size, blockers: [u32]) -> List<(u32, u32)> {
  claim every pair in result {
    (pair.0 == rule or is_listed(blockers, pair.0)) and not @catches(pair.0, rule)
  }

  claim every blocker in blockers {
    @is_settled(blocker, rule) or any pair in result { pair.0 == blocker }
  }

  var relieved = blockers.filter_map(blocker => (blocker, try @guard_below(blocker, rule)))
  if @guard_below(u32(rule), rule) is some(number) { relieved.push((u32(rule), number)) }
  relieved
}

// Returns how much the table may grow for a rule with these hits. One with none is only worth
// having if it takes a guard's place.
pub fn Plan.room_for(self, hits: Int) -> Int {
  if hits > 0 { @room } else { 0 }
}

// Adds a rule and the guards that it needs, if there's room for them.
pub fn Plan.try_add(
  edit self,
  rule: Size,
  hits: Int,
  blockers: [u32],
  edit families: Families,
) -> Bool {
  require not @has(rule)
  claim @answers == if result { old @answers + [rule] } else { old @answers }
  claim if hits > 0 { result or blockers.size >= old @room } else { @room >= old @room }
  claim result or @room == old @room
  claim @catches_all_of(old self)
  claim if result {
    every blocker in blockers { @catches(blocker, rule) }
  }

  lasts = @last_blockers(blockers, edit families)
  growth = @growth(rule, blockers, lasts, families)
  if growth > @room_for(hits) { return false }
  @room -= growth
  @relieve(@relieved_by(rule, blockers))
  @cover(rule, blockers, families.numbers)
  @answer(rule)
  true
}

// Gives each blocker that has no entry a guard above the rule.
fn Plan.cover(edit self, rule: Size, blockers: [u32], families: [u32]) {
  proved require every blocker in blockers { @is_settled(blocker, rule) }
  claim @catches_all_of(old self) and @answers == old @answers
  claim every blocker in blockers { @catches(blocker, rule) }

  exposed = blockers.filter(blocker => @standings[blocker] is :absent)
  for family in @unguarded_families(rule, exposed, families) { @open_guard(family, rule) }

  // The oldest guard for one blocker is also the oldest for the family's next, if it's below that.
  var joined = Map<u32, u32>()
  for at, blocker in exposed {
    invariant every done in 0..at { @catches(exposed[done], rule) }

    family = families[blocker]
    number = if joined.get(family) is some(last) and blocker < @posts[last].above <= rule {
      last
    } else {
      @guard_between(family, blocker, rule) else panic("each unguarded family was given a guard")
    }

    joined[family] = number
    @join(number, blocker)
  }
}

inline fn Plan.join(edit self, number: u32, member: u32) {
  claim @answers == old @answers
  claim every other: Int {
    every rule: Int {
      @catches(other, rule)
        == if other == member {
          (old @posts)[number].above <= rule
        } else {
          (old self).catches(other, rule)
        }
    }
  }

  @posts[number].member_count += 1
  @standings[member] = :guarded(number)
}

fn Plan.answer(edit self, rule: Size) {
  claim @answers == old @answers + [rule] and @catches_all_of(old self)
  claim every later: Int { @catches(rule, later) }

  @answers.push(rule)
  @standings[rule] = :answered
}

fn Plan.open_guard(edit self, family: u32, above: Size) {
  claim @catches_all_of(old self) and @answers == old @answers

  if @list_numbers[family] == 0 {
    @list_numbers[family] = u32(@guard_lists.size)
    @guard_lists.push([])
  }

  list = @list_numbers[family]
  place = @count_above(@guard_lists[list], above)
  @guard_lists[list].insert(place, u32(@posts.size))
  @posts.push(Post { above, family })
}

// Takes these members out of their guards, and drops the guards that this empties.
fn Plan.relieve(edit self, relieved: [(u32, u32)]) {
  claim @answers == old @answers
  claim every pair in relieved { @is_absent(pair.0) }
  claim every other: Int {
    (any pair in relieved { pair.0 == other })
      or (@is_absent(other) == (old self).is_absent(other)
        and every rule: Int { @catches(other, rule) == (old self).catches(other, rule) })
  }

  for (member, number) in relieved {
    @standings[member] = :absent
    @posts[number].member_count -= 1
    if @posts[number].member_count == 0 { @drop_guard(number) }
  }
}

fn Plan.drop_guard(edit self, number: u32) {
  post = @posts[number]
  list = @list_numbers[post.family]

  // No two guards of a family are above the same rule.
  place = @count_above(@guard_lists[list], post.above) - 1
  @guard_lists[list].remove(place)
}

// Returns the families that need a new guard, because no guard above the rule can take all of their
// exposed blockers. Their order becomes that of the table's entries, and depends on the order of
// the removals.
fn Plan.unguarded_families(self, rule: Size, exposed: [u32], families: [u32]) -> List<u32> {
  var lasts = Map<u32, u32>()
  for blocker in exposed { lasts[families[blocker]] = blocker }
  covering = lasts.filter_map((family, last) => @guard_between(family, last, rule))
  for number in covering.sorted() { lasts.swap_remove(@posts[number].family) }
  lasts.keys()
}

// Returns the guards whose members all have another guard of their family below them, which is no
// further down. A rule that they all block can replace such a guard without needing one in its
// place.
pub fn Plan.spare_guards(self, last_members: [u32]) -> List<u32> {
  var spare = List<u32>()
  for numbers in @guard_lists {
    for at in 1..numbers.size {
      if last_members[numbers[at]] < @posts[numbers[at - 1]].above { spare.push(numbers[at]) }
    }
  }

  spare
}

// Returns each guard's greatest member, or 0 if it's been emptied.
pub fn Plan.last_members(self) -> List<u32> {
  var lasts = List.filled(@posts.size, u32(0))
  for rule, standing in @standings {
    if standing is :guarded(number) { lasts[number] = u32(rule) }
  }

  lasts
}

// Returns, for each guard, the earliest last member that it or a lower one of its family has.
pub fn Plan.earliest_last_members(self, last_members: [u32]) -> List<u32> {
  var earliest = copy last_members
  for numbers in @guard_lists {
    for at in reverse 1..numbers.size {
      earliest[numbers[at - 1]] = min(earliest[numbers[at - 1]], earliest[numbers[at]])
    }
  }

  earliest
}

// Returns the guards by their numbers, each with its members in order.
pub fn Plan.guards(self) -> List<Guard> {
  claim every blocker: Int {
    every rule: Int {
      if @catches(blocker, rule) {
        is_guarded(result, blocker, rule) or any answer in @answers { answer == blocker }
      }
    }
  }

  var guards = @posts.map(post => Guard { above: post.above, members: [] })
  for rule, standing in @standings {
    if standing is :guarded(number) { guards[number].members.push(u32(rule)) }
  }

  guards
}

pub fn answered_hits<T: Owned + Copy + Equal>(plan: Plan, list: RuleList<T>) -> Count {
  claim result == hits_of(plan.answers, list.rules)

  plan.answers.sum(rule => list.rules[rule].hits)
}

// The blocker is one of the table's rules, or has a guard above this rule.
pub spec fn Plan.catches(self, blocker: Int, rule: Int) -> Bool {
  opaque

  0 <= blocker < @standings.size and match @standings[blocker] {
    :absent => false
    :answered => true
    :guarded(number) => number < @posts.size and @posts[number].above <= rule
  }
}

pub spec fn Plan.catches_all_of(self, before: Plan) -> Bool {
  every blocker: Int {
    every rule: Int {
      if before.catches(blocker, rule) { @catches(blocker, rule) }
    }
  }
}

// Each of the table's rules has an entry above it for each of its blockers.
pub spec fn Plan.shields<T: Owned + Copy + Equal>(self, rules: [Rule<T>]) -> Bool {
  opaque

  every rule in @answers {
    every blocker in 0..rule {
      if conflict_at(rules, blocker, rule) { @catches(blocker, rule) }
    }
  }
}

spec fn Plan.is_absent(self, rule: Int) -> Bool {
  0 <= rule < @standings.size and @standings[rule] is :absent
}

// The blocker has no guard below the rule.
spec fn Plan.is_settled(self, blocker: Int, rule: Int) -> Bool {
  @is_absent(blocker) or @catches(blocker, rule)
}

pub spec fn is_guarded(guards: [Guard], blocker: Int, rule: Int) -> Bool {
  any guard in guards { guard.above <= rule and is_listed(guard.members, blocker) }
}
