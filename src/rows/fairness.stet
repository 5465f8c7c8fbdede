// What it means for rows to be right, and why adding a rule below its guards keeps them so.

import ../common/words { is_listed }
import ../conflicts/conflicts { conflict_at, overlap }
import ../front_table { Verdict }
import ../rules { Rule, accepts, is_first_match, outcome_of }
import ./layout { Field, can_hold, is_within }
import ./regions { encloses }
import ./writing { Row }

// What trying the rows in turn gives.
pub spec fn verdict_of<T: Owned + Copy + Equal>(rows: [Row<T>], input: [Int]) -> Verdict<T> {
  first = rows.find_where(row => encloses(row.ranges, input)) else return :defer
  rows[first].verdict
}

internal spec fn catch_input<T: Owned + Copy + Equal>(rows: [Row<T>], input: [Int]) -> Bool {
  any row in rows { encloses(row.ranges, input) }
}

// The input is within the layout, and the rule at this position matches it.
internal spec fn reaches<T: Owned + Copy + Equal>(
  input: [Int],
  layout: [Field],
  rules: [Rule<T>],
  position: Int,
) -> Bool {
  is_within(layout, input)
    and 0 <= position < rules.size
    and accepts(rules[position].conditions, input)
}

internal spec fn catch_rules<T: Owned + Copy + Equal>(
  rows: [Row<T>],
  layout: [Field],
  rules: [Rule<T>],
  positions: [Size],
) -> Bool {
  every position in positions {
    every input: List<Int> {
      catch_input(rows, input) or not reaches(input, layout, rules, position)
    }
  }
}

// No row gives a wrong answer, and no guard takes an input from a held rule.
internal spec fn are_fair<T: Owned + Copy + Equal>(
  rows: [Row<T>],
  rules: [Rule<T>],
  held: [Size],
) -> Bool {
  every input: List<Int> {
    match verdict_of(rows, input) {
      :answer(outcome) => outcome_of(rules, input) == outcome
      :defer => not catch_input(rows, input)
        or every position in held { not is_first_match(rules, input, position) }
    }
  }
}

// The earlier rows keep their ranges and verdicts. The rest suit the layout, and have this verdict.
internal spec fn extend<T: Owned + Copy + Equal>(
  rows: [Row<T>],
  before: [Row<T>],
  layout: [Field],
  verdict: Verdict<T>,
) -> Bool {
  rows.size >= before.size and every at, row in rows {
    if at < before.size {
      row.ranges == before[at].ranges and identical(row.verdict, before[at].verdict)
    } else {
      can_hold(layout, row.ranges) and identical(row.verdict, verdict)
    }
  }
}

// The new rows are guards. They catch all that these blockers share with the rule at `position`,
// and nothing that no blocker matches.
internal spec fn are_guarded<T: Owned + Copy + Equal>(
  rows: [Row<T>],
  before: [Row<T>],
  layout: [Field],
  rules: [Rule<T>],
  blockers: [u32],
  position: Int,
) -> Bool {
  extend(rows, before, layout, :defer) and every input: List<Int> {
    is_blocked = any blocker in blockers { reaches(input, layout, rules, blocker) }
    if catch_input(rows, input) {
      is_blocked or catch_input(before, input)
    } else {
      not (is_blocked and reaches(input, layout, rules, position))
    }
  }
}

// A new guard's input matches a blocker, so its first match is above the rule. If that were held,
// an earlier row would have caught the input.
internal proof fn guards_are_fair<T: Owned + Copy + Equal>(
  before: [Row<T>],
  rows: [Row<T>],
  layout: [Field],
  rules: [Rule<T>],
  held: [Size],
  at: Int,
  blockers: [u32],
) {
  require 0 <= at < held.size <= Size.max_items() and held.is_sorted()
  require every blocker in blockers { blocker < held[at] }
  require every other in 0..held[at] {
    if conflict_at(rules, other, held[at]) { is_listed(blockers, other) or held.has(other) }
  }

  require are_fair(before, rules, held) and catch_rules(before, layout, rules, held[..at])
  require are_guarded(rows, before, layout, rules, blockers, held[at])
  claim are_fair(rows, rules, held) and catch_rules(rows, layout, rules, held[..at])
  claim shield(rows, layout, rules, held[at])
}

// The rows catch every input that this rule shares with a blocker.
internal spec fn shield<T: Owned + Copy + Equal>(
  rows: [Row<T>],
  layout: [Field],
  rules: [Rule<T>],
  position: Int,
) -> Bool {
  every blocker in 0..position {
    every input: List<Int> {
      if conflict_at(rules, blocker, position) and reaches(input, layout, rules, blocker) {
        catch_input(rows, input) or not reaches(input, layout, rules, position)
      }
    }
  }
}

// If the full list had another outcome for a new row's input, its first match would be a blocker,
// and an earlier row would have caught the input.
internal proof fn answers_are_fair<T: Owned + Copy + Equal>(
  before: [Row<T>],
  rows: [Row<T>],
  layout: [Field],
  rules: [Rule<T>],
  held: [Size],
  position: Int,
) {
  require 0 <= position < rules.size
  require are_fair(before, rules, held) and shield(before, layout, rules, position)
  require extend(rows, before, layout, :answer(rules[position].outcome))
  require every input: List<Int> {
    catch_input(rows, input)
      == (catch_input(before, input) or reaches(input, layout, rules, position))
  }

  claim are_fair(rows, rules, held)
}
