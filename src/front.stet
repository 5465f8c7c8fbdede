// A small table of busy rules, to try before the full list.

import ./choice { answered_hits, choose }
import ./conflicts { conflict, overlap }
import ./matcher { Matcher }
import ./plain/front as plain
import ./plan { Plan }
import ./rules { Count, Rule, RuleList, accepts, all_hold, outcome_of }
import ./values { Range, Values }

// `defer` means that the full list has to be asked.
pub type Verdict<T: Owned + Copy + Equal> = answer(T) | defer

// An entry is a copy of one rule, or else a guard, whose verdict is `defer`. `positions` says which
// of the full list's rules it stands for.
pub data Entry<T: Owned + Copy + Equal> {
  conditions: List<Values>,
  verdict: Verdict<T>,
  positions: List<Size>,
}

// The first entry that matches decides. `answered_hits` is the total of its rules' hits. It answers
// all of those, and may also answer some that were counted for other rules with the same outcomes.
pub type FrontTable<T: Owned + Copy + Equal> {
  pub readonly field_count: Size,
  pub readonly entries: List<Entry<T>>,
  pub readonly answered_hits: Count,
  matcher: Matcher,
}
  claim every entry in @entries { entry.conditions.size == @field_count }
  claim @matcher == matcher_of(@entries)

pub FrontTable is Equal

internal fn FrontTable.new(
  field_count: Size,
  take entries: List<Entry<T>>,
  answered_hits: Count,
) -> FrontTable<T> {
  require entries.all(entry => entry.conditions.size == field_count)
  claim result.field_count == field_count and identical(result.entries, old entries)

  matcher = matcher_of(entries)
  FrontTable { field_count, entries, answered_hits, matcher }
}

fn matcher_of<T: Owned + Copy + Equal>(entries: [Entry<T>]) -> Matcher {
  Matcher.new(entries.map(entry => entry.conditions[..]))
}

pub fn FrontTable.lookup(self, input: [Int]) -> Verdict<T> {
  require input.size == @field_count
  tested claim result == verdict_of(@entries, input)

  first = @matcher.first_match(input, @entries.size, at => all_hold(@entries[at].conditions, input))
  @entries[first else return :defer].verdict
}

pub fn front_table<T: Owned + Copy + Equal>(list: RuleList<T>, capacity: Size) -> FrontTable<T> {
  claim result.field_count == list.field_count
  tested claim same as plain.front_table

  plan = choose(list, capacity)
  FrontTable<T>.new(list.field_count, entries_of(list, plan), answered_hits(plan, list))
}

fn entries_of<T: Owned + Copy + Equal>(list: RuleList<T>, plan: Plan) -> List<Entry<T>> {
  guards = plan.guards.filter(guard => not guard.members.is_empty()).sorted_by(guard => guard.above)
  var entries = List<Entry<T>>(), next = 0
  for position in plan.answers.sorted() {
    while guards.get(next) is some(guard) and guard.above == position {
      entries.push(guard_entry(list, guard.members.map(member => Size(member)).sorted()))
      next += 1
    }

    rule = list.rules[position]
    entries.push(Entry {
      conditions: rule.conditions,
      verdict: :answer(rule.outcome),
      positions: [position],
    })
  }

  entries
}

// The rules are of one family, so this entry matches just the inputs that one of them does.
fn guard_entry<T: Owned + Copy + Equal>(list: RuleList<T>, take positions: List<Size>) -> Entry<T> {
  conditions = List.filled_by(list.field_count, field => {
    var ranges = List<Range>()
    for position in positions { ranges.extend(list.rules[position].conditions[field].ranges) }
    Values.of_ranges(ranges)
  })

  Entry { conditions, verdict: :defer, positions }
}

pub spec fn verdict_of<T: Owned + Copy + Equal>(entries: [Entry<T>], input: [Int]) -> Verdict<T> {
  first = entries.find_where(entry => accepts(entry.conditions, input)) else return :defer
  entries[first].verdict
}

pub spec fn is_wider(wide: [Values], narrow: [Values]) -> Bool {
  wide.size == narrow.size and every field, condition in narrow {
    every value: Int { wide[field].holds(value) or not condition.holds(value) }
  }
}

// Each entry that answers is a copy of a rule, and the entries above it catch all that the rule's
// blockers match.
pub spec fn is_shielded<T: Owned + Copy + Equal>(entries: [Entry<T>], rules: [Rule<T>]) -> Bool {
  every at, entry in entries {
    if entry.verdict is :answer(outcome) {
      entry.positions.first() is some(position)
        and rules.get(position) is some(rule)
        and identical(entry.conditions, rule.conditions)
        and identical(outcome, rule.outcome)
        and every blocker in 0..position {
          if conflict(rules[blocker], rule) {
            any above in 0..at {
              is_wider(entries[above].conditions, rules[blocker].conditions)
            }
          }
        }
    }
  }
}

// If the full list had another outcome, its first match would be a blocker of the rule that
// answered, and an entry further up would have caught the input.
pub proof fn answer_is_right<T: Owned + Copy + Equal>(
  entries: [Entry<T>],
  rules: [Rule<T>],
  input: [Int],
) {
  require is_shielded(entries, rules), input.size <= Size.max_items()
  claim if verdict_of(entries, input) is :answer(outcome) { outcome_of(rules, input) == outcome }

  at = entries.find_where(entry => accepts(entry.conditions, input)) else return
  if entries[at].verdict is :defer { return }
  position = entries[at].positions[0]
  first = rules.find_where(rule => accepts(rule.conditions, input)) else return
  prove overlap(rules[first].conditions, rules[position].conditions)
}
