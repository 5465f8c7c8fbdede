// Builds a front table from every rule's blockers.

import ../front/front { answer_is_right, is_shielded }
import ../front_table as front_tables { Entry, FrontTable, verdict_of }
import ../rules { RuleList, outcome_of }
import ./choice { answered_hits, fill }
import ./conflicts as plain_conflicts { are_blockers, find_blockers }
import ./families { find_families, merged_conditions }
import ./plan { Plan }

pub fn front_table<T: Owned + Copy + Equal>(list: RuleList<T>, capacity: Size) -> FrontTable<T> {
  claim result.field_count == list.field_count
  claim result.entries.size <= capacity
  claim is_shielded(result.entries, list.rules)
  claim every input: List<Int> {
    if verdict_of(result.entries, input) is :answer(outcome) {
      outcome_of(list.rules, input) == outcome
    }
  } by {
    answer_is_right(result.entries, list.rules, input)
  }

  hits = list.rules.map(rule => rule.hits)
  plan = fill(Plan(find_blockers(list), find_families(list), capacity), hits)
  FrontTable<T>.new(list.field_count, entries_of(list, plan), answered_hits(plan, hits))
}

// An entry that's yet to be built. Rule n has rank 2n + 1, and its guards have rank 2n.
data Slot { rank: Int, answer: Size?, positions: List<Size> }

fn slots_of(plan: Plan) -> List<Slot> {
  claim result.size <= plan.capacity
  claim every at, slot in result {
    if slot.answer is some(rule) {
      rule < plan.blockers.size and slot.positions == [rule] and every blocker: Size {
        if blocker < rule and plan.blockers[rule].has(blocker) {
          any above in 0..at { result[above].positions.has(blocker) }
        }
      }
    }
  }

  answer_slots =
    plan.answers.map(rule => Slot { rank: 2 * rule + 1, answer: rule, positions: [rule] })
  guard_slots = plan.guards.map(guard => Slot {
    rank: 2 * guard.above,
    answer: none,
    positions: guard.members.sorted(),
  })

  spec unsorted = answer_slots + guard_slots
  slots = (answer_slots + guard_slots).sorted_by(slot => slot.rank)

  // A blocker is either an answer or a guard's member, and both rank above the rule that it blocks.
  prove every rule in plan.answers { has_slot(slots, rule, 2 * rule + 1) }
  prove every at, guard in plan.guards {
    every member in guard.members {
      unsorted[plan.answers.size + at].positions.has(member)
        and has_slot(slots, member, 2 * guard.above)
    }
  }

  prove every rule in plan.answers {
    every blocker: Size {
      if blocker < rule and plan.blockers[rule].has(blocker) { has_slot(slots, blocker, 2 * rule) }
    }
  }

  slots
}

spec fn has_slot(slots: [Slot], rule: Size, last_rank: Int) -> Bool {
  any slot in slots { slot.rank <= last_rank and slot.positions.has(rule) }
}

fn entries_of<T: Owned + Copy + Equal>(list: RuleList<T>, plan: Plan) -> List<Entry<T>> {
  proved require are_blockers(plan.blockers, list.rules)
  claim result.size <= plan.capacity and is_shielded(result, list.rules)

  slots_of(plan).map(slot => entry_of(list, slot))
}

fn entry_of<T: Owned + Copy + Equal>(list: RuleList<T>, slot: Slot) -> Entry<T> {
  positions = slot.positions
  if slot.answer is some(position) {
    rule = list.rules[position]
    Entry { conditions: rule.conditions, verdict: :answer(rule.outcome), positions }
  } else {
    Entry { conditions: merged_conditions(list, positions), verdict: :defer, positions }
  }
}
