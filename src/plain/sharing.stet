// Chooses a front table's rules by groups. A group's rules need the same guards, which the table
// pays for once. Only the busiest rules are put in groups, and the rest are guessed to need no
// guards, until the best choice depends little on that guess.

import bitset { BitSet }
import ../rules { Count }
import ./load { Load, is_busier }

// Every choice is tried among this many groups, which are those nearest to breaking even.
const tried_count = 6

// At most one part in this many of the hits that are gained may rest on a guess.
const guessed_share = 20

// The last blocker that each guard has to stand for, in ascending order.
type Guards = List<Size>

// `groups` has the stand-ins of each group whose guards leave room for a rule.
type Grouping {
  blockers: [BitSet],
  families: [Size],
  hits: [Count],
  capacity: Size,
  known: Map<Size, Guards> = Map(),
  groups: Map<Guards, List<Size>> = Map(),
}

// `left_out` has the rules that only lack room.
data Draft { rules: List<Size>, left_out: List<Size> }

// Returns rules for a table, in the list's order, unless it finds none that may beat these hits.
pub fn choose_by_groups(
  blockers: [BitSet],
  families: [Size],
  hits: [Count],
  capacity: Size,
  hits_to_beat: Int,
) -> List<Size>? {
  var grouping = Grouping { blockers, families, hits, capacity }, count = capacity
  busy = List
    .filled_by(hits.size, rule => Size(rule))
    .filter(rule => hits[rule] > 0)
    .sorted_by(rule => -hits[rule])

  loop {
    for rule in busy.first_items(count) { grouping.learn(rule) }
    best = grouping.best_rules(busy, count)
    gain = grouping.hits_of(best) - hits_to_beat
    if gain <= 0 { return none }
    guessed = best.filter(rule => not grouping.known.has(rule))
    if grouping.hits_of(guessed) <= gain / guessed_share {
      return best.filter(rule => grouping.known.has(rule)).sorted()
    }

    count *= 2
  }
}

fn Grouping.hits_of(self, rules: [Size]) -> Int { rules.sum(rule => @hits[rule]) }

// A stand-in is a blocker that has hits and a guard to itself, whose place it can take. Only the
// first few groups get any.
fn Grouping.learn(edit self, rule: Size) {
  if @known.has(rule) { return }
  by_family = @blockers[rule].list().group_by(blocker => @families[blocker]).values()
  guards = by_family.map(members => members[members.size - 1]).sorted()
  @known[rule] = guards
  if not (0 < guards.size < @capacity) or @groups.has(guards) { return }

  has_stand_ins = @groups.size < tried_count
  stand_ins = by_family
    .filter(members => has_stand_ins and members.size == 1 and @hits[members[0]] > 0)
    .map(members => members[0])
  @groups[guards] = stand_ins

  // allow(may-not-terminate): only `tried_count` calls have any stand-ins
  for blocker in stand_ins { @learn(blocker) }
}

// Ranks the groups by their most hits per entry, and keeps those that come before the tried ones.
fn Grouping.best_rules(self, busy: [Size], count: Size) -> List<Size> {
  members = busy.first_items(count).group_by(rule => @known.get(rule) else panic("it was learned"))
  var ranked =
    @groups.keys().map(guards => (guards, @best_load(guards, members.get(guards) else [])))
  ranked.sort_with((a, b) => is_busier(a.1, b.1))
  groups = ranked.map(pair => pair.0)

  // A group pays if it's busier than every rule that it and the groups before it would crowd out.
  paying_count = ranked.size.partition_point(at => {
    draft = @draft(groups[..at + 1], busy) else return false
    price = @hits_of(draft.left_out.first_items(1))
    is_busier(ranked[at].1, Load { hits: price, cost: 1 })
  })

  start = max(min(paying_count - tried_count / 2, groups.size - tried_count), 0)
  var choices: List<List<Guards>> = [groups[..start]]
  for guards in groups[start..].first_items(tried_count) {
    choices.append(choices.map(chosen => chosen + [guards]))
  }

  drafts = choices.filter_map(chosen => @draft(chosen, busy))
  drafts.max_by(draft => @hits_of(draft.rules))?.rules else panic("the groups that pay fit")
}

fn Grouping.best_load(self, guards: Guards, members: [Size]) -> Load {
  var best = Load { hits: 0, cost: guards.size }
  for count in 1..=members.size {
    load = Load { hits: @hits_of(members[..count]), cost: guards.size + count }
    if is_busier(load, best) { best = load }
  }

  best
}

// Fills what room these groups' guards leave, or returns none if they don't fit.
fn Grouping.draft(self, chosen: [Guards], busy: [Size]) -> Draft? {
  room = try Size.of(@capacity - chosen.sum(guards => guards.size))
  guarded = Set.of(chosen)
  stand_ins = Set.of(chosen.flat_map(guards => @groups.get(guards) else panic("it's a group")))
  admitted = busy.filter(rule => {
    guards = @known.get(rule) else return true
    guards.is_empty() or guarded.has(guards)
  })

  var others = admitted.filter(rule => not stand_ins.has(rule))
  left_out = others.split_off(min(room, others.size))
  Draft { rules: admitted.filter(rule => stand_ins.has(rule)) + others, left_out }
}
