// A small table of busy rules, to try before the full list.

import ./choice { answered_hits, fill }
import ./conflicts { are_blockers, conflict, overlap }
import ./families { find_families, is_wider, merged_conditions }
import ./matcher { Matcher }
import ./plain/conflicts as plain { find_blockers }
import ./plan { Plan }
import ./rules { Count, Rule, RuleList, accepts, all_hold, outcome_of }
import ./values { Values }

// `defer` means that the full list has to be asked.
pub type Verdict<T: Owned + Copy + Equal> = answer(T) | defer

// An entry is a copy of one rule, or else a guard, whose verdict is `defer`. `positions` says which
// of the full list's rules it stands for.
pub data Entry<T: Owned + Copy + Equal> {
  conditions: List<Values>,
  verdict: Verdict<T>,
  positions: List<Size>,
}

// The first entry that matches decides. `answered_hits` is the total of its rules' hits. It answers
// all of those, and may also answer some that were counted for other rules with the same outcomes.
pub type FrontTable<T: Owned + Copy + Equal> {
  pub readonly field_count: Size,
  pub readonly entries: List<Entry<T>>,
  pub readonly answered_hits: Count,
  matcher: Matcher,
}
  claim @matcher == matcher_of(@entries)

pub FrontTable is Equal

fn matcher_of<T: Owned + Copy + Equal>(entries: [Entry<T>]) -> Matcher {
  Matcher.new(entries.map(entry => entry.conditions[..]))
}

pub fn FrontTable.lookup(self, input: [Int]) -> Verdict<T> {
  require input.size == @field_count
  tested claim result == verdict_of(@entries, input)

  first = @matcher.first_match(input, @entries.size, at => all_hold(@entries[at].conditions, input))
  @entries[first else return :defer].verdict
}

pub fn front_table<T: Owned + Copy + Equal>(list: RuleList<T>, capacity: Size) -> FrontTable<T> {
  claim result.field_count == list.field_count
  claim result.entries.size <= capacity
  claim is_shielded(result.entries, list.rules)

  hits = list.rules.map(rule => rule.hits)
  plan = fill(Plan(find_blockers(list), find_families(list), capacity), hits)
  entries = entries_of(list, plan)
  matcher = matcher_of(entries)
  FrontTable {
    field_count: list.field_count,
    entries,
    answered_hits: answered_hits(plan, hits),
    matcher,
  }
}

// An entry that's yet to be built. Rule n has rank 2n + 1, and its guards have rank 2n.
data Slot { rank: Int, answer: Size?, positions: List<Size> }

fn slots_of(plan: Plan) -> List<Slot> {
  claim result.size <= plan.capacity
  claim every at, slot in result {
    if slot.answer is some(rule) {
      rule < plan.blockers.size and slot.positions == [rule] and every blocker: Size {
        if blocker < rule and plan.blockers[rule].has(blocker) {
          any above in 0..at { result[above].positions.has(blocker) }
        }
      }
    }
  }

  answer_slots =
    plan.answers.map(rule => Slot { rank: 2 * rule + 1, answer: rule, positions: [rule] })
  guard_slots = plan.guards.map(guard => Slot {
    rank: 2 * guard.above,
    answer: none,
    positions: guard.members.sorted(),
  })

  spec unsorted = answer_slots + guard_slots
  slots = (answer_slots + guard_slots).sorted_by(slot => slot.rank)

  // A blocker is either an answer or a guard's member, and both rank above the rule that it blocks.
  prove every rule in plan.answers { has_slot(slots, rule, 2 * rule + 1) }
  prove every at, guard in plan.guards {
    every member in guard.members {
      unsorted[plan.answers.size + at].positions.has(member)
        and has_slot(slots, member, 2 * guard.above)
    }
  }

  prove every rule in plan.answers {
    every blocker: Size {
      if blocker < rule and plan.blockers[rule].has(blocker) { has_slot(slots, blocker, 2 * rule) }
    }
  }

  slots
}

spec fn has_slot(slots: [Slot], rule: Size, last_rank: Int) -> Bool {
  any slot in slots { slot.rank <= last_rank and slot.positions.has(rule) }
}

fn entries_of<T: Owned + Copy + Equal>(list: RuleList<T>, plan: Plan) -> List<Entry<T>> {
  proved require are_blockers(plan.blockers, list.rules)
  claim result.size <= plan.capacity and is_shielded(result, list.rules)

  slots_of(plan).map(slot => entry_of(list, slot))
}

fn entry_of<T: Owned + Copy + Equal>(list: RuleList<T>, slot: Slot) -> Entry<T> {
  positions = slot.positions
  if slot.answer is some(position) {
    rule = list.rules[position]
    Entry { conditions: rule.conditions, verdict: :answer(rule.outcome), positions }
  } else {
    Entry { conditions: merged_conditions(list, positions), verdict: :defer, positions }
  }
}

pub spec fn verdict_of<T: Owned + Copy + Equal>(entries: [Entry<T>], input: [Int]) -> Verdict<T> {
  first = entries.find_where(entry => accepts(entry.conditions, input)) else return :defer
  entries[first].verdict
}

// Each entry that answers is a copy of a rule, and the entries above it catch all that the rule's
// blockers match.
pub spec fn is_shielded<T: Owned + Copy + Equal>(entries: [Entry<T>], rules: [Rule<T>]) -> Bool {
  every at, entry in entries {
    if entry.verdict is :answer(outcome) {
      entry.positions.first() is some(position)
        and rules.get(position) is some(rule)
        and identical(entry.conditions, rule.conditions)
        and identical(outcome, rule.outcome)
        and every blocker in 0..position {
          if conflict(rules[blocker], rule) {
            any above in 0..at {
              is_wider(entries[above].conditions, rules[blocker].conditions)
            }
          }
        }
    }
  }
}

// If the full list had another outcome, its first match would be a blocker of the rule that
// answered, and an entry further up would have caught the input.
pub proof fn answer_is_right<T: Owned + Copy + Equal>(
  entries: [Entry<T>],
  rules: [Rule<T>],
  input: [Int],
) {
  require is_shielded(entries, rules), input.size <= Size.max_items()
  claim if verdict_of(entries, input) is :answer(outcome) { outcome_of(rules, input) == outcome }

  at = entries.find_where(entry => accepts(entry.conditions, input)) else return
  if entries[at].verdict is :defer { return }
  position = entries[at].positions[0]
  first = rules.find_where(rule => accepts(rule.conditions, input)) else return
  prove overlap(rules[first].conditions, rules[position].conditions)
}
