// Makes a front table, by writing out entries for the chosen rules and their guards.

import ../common/words { is_listed }
import ../conflicts/conflicts { conflict, conflict_at, overlap }
import ../front_table as front_tables { Entry, FrontTable, verdict_of }
import ../plain/front as plain
import ../rules { Rule, RuleList, accepts, hits_at, hits_of, outcome_of, takes }
import ../values { Range, Values, covers }
import ./choice { choose }
import ./plan { Guard, Plan, answered_hits, is_guarded }
import ./rounds { beats_unblocked }

pub fn front_table<T: Owned + Copy + Equal>(list: RuleList<T>, capacity: Size) -> FrontTable<T> {
  claim result.field_count == list.field_count
  claim result.entries.size <= capacity
  claim is_shielded(result.entries, list.rules)
  claim result.answered_hits == hits_in(result.entries, list.rules)
  claim capacity == 0 or beats_unblocked(result.answered_hits, list.rules)
  claim every input: List<Int> {
    if verdict_of(result.entries, input) is :answer(outcome) {
      outcome_of(list.rules, input) == outcome
    }
  } by {
    answer_is_right(result.entries, list.rules, input)
  }

  tested claim same as plain.front_table

  plan = choose(list, capacity)
  entries = entries_of(list, plan)

  // Nothing is proved about how a plan counts its room, so the total is checked.
  if entries.size > capacity { panic("the plan took more room than it was given") }
  FrontTable<T>.new(list.field_count, entries, answered_hits(plan, list))
}

fn entries_of<T: Owned + Copy + Equal>(list: RuleList<T>, plan: Plan) -> List<Entry<T>> {
  claim if plan.shields(list.rules) { is_shielded(result, list.rules) }
  claim hits_in(result, list.rules) == hits_of(plan.answers, list.rules)

  answers = plan.answers.sorted()
  guards = in_table_order(plan.guards())
  prove every at, position in answers {
    every blocker in 0..position {
      if plan.shields(list.rules) and conflict_at(list.rules, blocker, position) {
        is_guarded(guards, blocker, position) or any done in 0..at { answers[done] == blocker }
      }
    }
  }

  var entries = List<Entry<T>>(), next: Size = 0
  for at, position in answers {
    invariant stand_for(entries, list.rules, answers[..at], guards[..next])
    invariant hits_in(entries, list.rules) == hits_of(answers[..at], list.rules)

    while next < guards.size and guards[next].above <= position {
      invariant if plan.shields(list.rules) { is_shielded(entries, list.rules) }
      invariant stand_for(entries, list.rules, answers[..at], guards[..next])
      invariant hits_in(entries, list.rules) == hits_of(answers[..at], list.rules)

      add_guard(edit entries, list, guards[next].members)
      next += 1
    }

    add_answer(edit entries, list.rules, position)
  }

  entries
}

// Leaves out the guards that have been emptied.
fn in_table_order(guards: [Guard]) -> List<Guard> {
  claim every blocker: Int {
    every rule: Int {
      if is_guarded(guards, blocker, rule) { is_guarded(result, blocker, rule) }
    }
  }

  claim every later in 0..result.size {
    every earlier in 0..later { result[earlier].above <= result[later].above }
  }

  guards.filter(guard => not guard.members.is_empty()).sorted_by(guard => guard.above)
}

fn add_answer<T: Owned + Copy + Equal>(
  edit entries: List<Entry<T>>,
  rules: [Rule<T>],
  position: Size,
) {
  spec is_ready = every blocker in 0..position {
    if conflict_at(rules, blocker, position) { is_caught(old entries, rules, blocker) }
  }

  claim if is_ready and is_shielded(old entries, rules) { is_shielded(entries, rules) }
  claim hits_in(entries, rules) == hits_in(old entries, rules) + hits_at(rules, position)
  claim every other: Int {
    if other == position or is_caught(old entries, rules, other) {
      is_caught(entries, rules, other)
    }
  }

  rule = rules[position]
  entries.push(Entry {
    conditions: rule.conditions,
    verdict: :answer(rule.outcome),
    positions: [position],
  })
}

// The members are of one family, so their entry matches just the inputs that one of them does.
fn add_guard<T: Owned + Copy + Equal>(
  edit entries: List<Entry<T>>,
  list: RuleList<T>,
  members: [u32],
) {
  claim if is_shielded(old entries, list.rules) { is_shielded(entries, list.rules) }
  claim hits_in(entries, list.rules) == hits_in(old entries, list.rules)
  claim every rule: Int {
    if is_listed(members, rule) or is_caught(old entries, list.rules, rule) {
      is_caught(entries, list.rules, rule)
    }
  }

  positions = members.map(member => Size(member))
  entries.push(Entry { conditions: merged_conditions(list, positions), verdict: :defer, positions })
}

fn merged_conditions<T: Owned + Copy + Equal>(
  list: RuleList<T>,
  positions: [Size],
) -> List<Values> {
  claim every position in positions {
    if position < list.rules.size { is_wider(result, list.rules[position].conditions) }
  }

  List.filled_by(list.field_count, field => merged_values(list.rules, positions, field))
}

fn merged_values<T: Owned + Copy + Equal>(
  rules: [Rule<T>],
  positions: [Size],
  field: Size,
) -> Values {
  claim every position in positions {
    every value: Int {
      if takes(rules, field, position, value) { result.holds(value) }
    }
  }

  var ranges = List<Range>()
  for at, position in positions {
    invariant every done in 0..at {
      every value: Int {
        if takes(rules, field, positions[done], value) { covers(ranges, value) }
      }
    }

    ranges.extend(rules[position].conditions[field].ranges)
  }

  Values.of_ranges(ranges)
}

// The hits of the rules that these entries answer for.
pub spec fn hits_in<T: Owned + Copy + Equal>(entries: [Entry<T>], rules: [Rule<T>]) -> Int {
  entries.sum(
    entry => if entry.verdict is :answer(_) and entry.positions.first() is some(position) {
      hits_at(rules, position)
    } else {
      0
    }
  )
}

pub spec fn is_wider(wide: [Values], narrow: [Values]) -> Bool {
  wide.size == narrow.size and every field, condition in narrow {
    every value: Int { wide[field].holds(value) or not condition.holds(value) }
  }
}

// Some entry matches all that the rule at this position does, if there is such a rule.
spec fn is_caught<T: Owned + Copy + Equal>(
  entries: [Entry<T>],
  rules: [Rule<T>],
  position: Int,
) -> Bool {
  opaque

  not (0 <= position < rules.size)
    or any entry in entries { is_wider(entry.conditions, rules[position].conditions) }
}

spec fn stand_for<T: Owned + Copy + Equal>(
  entries: [Entry<T>],
  rules: [Rule<T>],
  answers: [Size],
  guards: [Guard],
) -> Bool {
  (every answer in answers { is_caught(entries, rules, answer) }) and every guard in guards {
    every member in guard.members { is_caught(entries, rules, member) }
  }
}

// Each entry that answers is a copy of a rule, and the entries above it catch all that the rule's
// blockers match.
pub spec fn is_shielded<T: Owned + Copy + Equal>(entries: [Entry<T>], rules: [Rule<T>]) -> Bool {
  every at, entry in entries {
    if entry.verdict is :answer(outcome) {
      entry.positions.first() is some(position)
        and rules.get(position) is some(rule)
        and identical(entry.conditions, rule.conditions)
        and identical(outcome, rule.outcome)
        and every blocker in 0..position {
          if conflict(rules[blocker], rule) {
            any above in 0..at {
              is_wider(entries[above].conditions, rules[blocker].conditions)
            }
          }
        }
    }
  }
}

// If the full list had another outcome, its first match would be a blocker of the rule that
// answered, and an entry further up would have caught the input.
pub proof fn answer_is_right<T: Owned + Copy + Equal>(
  entries: [Entry<T>],
  rules: [Rule<T>],
  input: [Int],
) {
  require is_shielded(entries, rules), input.size <= Size.max_items()
  claim if verdict_of(entries, input) is :answer(outcome) { outcome_of(rules, input) == outcome }

  at = entries.find_where(entry => accepts(entry.conditions, input)) else return
  if entries[at].verdict is :defer { return }
  position = entries[at].positions[0]
  first = rules.find_where(rule => accepts(rule.conditions, input)) else return
  prove overlap(rules[first].conditions, rules[position].conditions)
}
