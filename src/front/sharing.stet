// Chooses a front table's rules by groups. A group's rules need the same guards, which the table
// pays for once, so those are worth all the hits that they let in.
//
// Finding a rule's group is slow, so it's done from the busiest rule down, and the rest are guessed
// to need no guards. That stops once the best choice depends little on the guess.

import bitset { BitSet }
import ../common/hashing { mixed }
import ../common/load { Load, is_busier }
import ../rules { Rule }
import ./survey { Survey }

// Every choice is tried among this many groups, which are those nearest to breaking even.
const tried_count = 6

// At most one part in this many of the hits that are gained may rest on a guess.
const guessed_share = 20

type Need = unknown | nothing | guards_of(u32) | too_much

// `stand_ins` are blockers that have a guard to themselves, and so can take its place.
data Group { guard_count: Size, stand_ins: List<u32> }

// `numbers` finds a group by a hash of its guards. A collision could only cost hits.
type Groups {
  capacity: Size,
  needs: List<Need>,
  found: List<Group> = [],
  numbers: Map<u64, u32> = Map(),
}

// The rules that a table would have with some groups' guards. `hits` includes the guessed rules',
// but `rules` leaves those out. `price` is the hits of the first rule that there's no room for.
data Draft { rules: BitSet = BitSet(), hits: Int = 0, guessed_hits: Int = 0, price: Int = 0 }

// Returns rules for a table, unless it finds none that may beat these hits. They're in the list's
// order, since a group's guards are only sure to be paid for once if its rules are added that way.
pub fn choose_by_groups<T: Owned + Copy + Equal>(
  edit survey: Survey<T>,
  capacity: Size,
  hits_to_beat: Int,
) -> List<Size>? {
  claim survey.has_list_of(old survey)

  var groups = Groups { capacity, needs: List.filled(survey.rules.size, Need.unknown) }
  var known_count: Size = 0
  loop {
    known_count = min(max(2 * known_count, capacity), survey.most_hits_first.size)
    for at in 0..known_count { groups.look_up(survey.most_hits_first[at], edit survey) }

    best = groups.best_draft(survey.most_hits_first, known_count, survey.rules)
    gain = best.hits - hits_to_beat
    if gain <= 0 { return none }
    if best.guessed_hits <= gain / guessed_share { return best.rules.list() }
  }
}

fn Groups.look_up<T: Owned + Copy + Equal>(edit self, rule: u32, edit survey: Survey<T>) {
  claim survey.has_list_of(old survey)

  if @needs[rule] is not :unknown { return }
  lasts = survey.last_blockers(rule)
  if lasts.is_empty() or lasts.size >= @capacity {
    @needs[rule] = if lasts.is_empty() { :nothing } else { :too_much }
    return
  }

  var hash: u64 = 1
  for last in lasts { hash = mixed(hash, last) }
  number = @numbers.get_or_insert(hash, u32(@found.size))
  @needs[rule] = :guards_of(number)
  if number < @found.size { return }

  // Only the first few groups get stand-ins, or most of a long list would have to be looked up.
  stand_ins: List<u32> = if number < tried_count { survey.lone_blockers(rule) } else { [] }
  @found.push(Group { guard_count: lasts.size, stand_ins })

  // allow(may-not-terminate): only `tried_count` calls have any stand-ins
  for blocker in stand_ins { @look_up(blocker, edit survey) }
}

// Returns each group's most hits per entry, which it gets with its guards and its busiest rules.
fn Groups.best_loads<T: Owned + Copy + Equal>(self, known: [u32], rules: [Rule<T>]) -> List<Load> {
  var loads = @found.map(group => Load { cost: group.guard_count })
  for rule in known {
    load = Load { hits: rules[rule].hits, cost: 1 }
    if @needs[rule] is :guards_of(number) and is_busier(load, loads[number]) {
      loads[number] = loads[number].plus(load)
    }
  }

  loads
}

// The groups that rank above the tried ones are always chosen, and those below them never are.
fn Groups.best_draft<T: Owned + Copy + Equal>(
  self,
  busy: [u32],
  known_count: Size,
  rules: [Rule<T>],
) -> Draft {
  loads = @best_loads(busy[..known_count], rules)
  var ranked = List.filled_by(loads.size, number => Size(number))
  ranked.sort_with((a, b) => is_busier(loads[a], loads[b]))

  // A group pays if it's busier than every rule that it and the groups before it would crowd out.
  paying_count = ranked.size.partition_point(at => {
    @draft(ranked[..at + 1], busy, rules) is some(draft)
      and is_busier(loads[ranked[at]], Load { hits: draft.price, cost: 1 })
  })

  start = max(min(paying_count - tried_count / 2, ranked.size - tried_count), 0)
  tried = ranked[start..].first_items(tried_count)
  var best = Draft {}
  for choice in 0..1 << tried.size {
    var chosen = copy ranked[..start]
    for at, number in tried {
      if choice & (1 << at) != 0 { chosen.push(number) }
    }

    if @draft(chosen, busy, rules) is some(draft) and draft.hits > best.hits { best = draft }
  }

  best
}

// Returns none if these groups' guards don't fit.
fn Groups.draft<T: Owned + Copy + Equal>(
  self,
  chosen: [Size],
  busy: [u32],
  rules: [Rule<T>],
) -> Draft? {
  var room = try Size.of(@capacity - chosen.sum(number => @found[number].guard_count))
  guarded = BitSet.of(chosen)
  var draft = Draft {}
  for number in chosen {
    for rule in @found[number].stand_ins {
      if @admits(rule, guarded) and draft.rules.add(rule) { draft.hits += rules[rule].hits }
    }
  }

  for rule in busy {
    if not @admits(rule, guarded) or draft.rules.has(rule) { continue }
    hits = rules[rule].hits
    if room == 0 { return Draft { ..draft, price: hits } }
    room -= 1
    draft.hits += hits
    if @needs[rule] is :unknown { draft.guessed_hits += hits } else { draft.rules.add(rule) }
  }

  draft
}

fn Groups.admits(self, rule: u32, guarded: BitSet) -> Bool {
  match @needs[rule] {
    :unknown | :nothing => true
    :guards_of(number) => guarded.has(number)
    :too_much => false
  }
}
