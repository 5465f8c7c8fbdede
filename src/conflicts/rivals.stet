// Works out one rule's conflicts when it's asked, for lists that have too many to store.

import masks { clear_first_set_bit, first_set_bit }
import ../common/words { bit_of, clear_bit, is_clear, is_in, no_rules, rules_before, set_bit }
import ../rules { Rule, RuleList }
import ../values { Values, meet }
import ./conflicts { conflict_at, meet_in_each_field, overlap_by_field }
import ./overlaps { Overlaps }

// Outcomes can only be compared, and not hashed, so just the first few get a set of their own.
const most_known_outcomes = 32

// `opposed[kinds[rule]]` has the rules that can match something, and have another outcome. For a
// rule whose outcome has no set of its own, it has all that can match something.
pub type Rivals { fields: List<Overlaps>, kinds: List<u8>, opposed: List<List<u64>> }

pub fn Rivals.new<T: Owned + Copy + Equal>(list: RuleList<T>) -> Rivals {
  claim result.are_of(list.rules)

  fields = List.filled_by(list.field_count, field => overlaps_of(list.rules, field))
  (kinds, opposed) = sorted_by_outcome(list.rules)
  Rivals { fields, kinds, opposed }
}

fn overlaps_of<T: Owned + Copy + Equal>(rules: [Rule<T>], field: Size) -> Overlaps {
  claim are_of_field(result, rules, field)

  Overlaps(rules.map(rule => rule.conditions[field].ranges[..]))
}

fn possible_rules<T: Owned + Copy + Equal>(rules: [Rule<T>]) -> List<u64> {
  claim every position: Int {
    is_in(result, position)
      == (0 <= position < rules.size and are_possible(rules[position].conditions))
  }

  var possible = no_rules(rules.size)
  for position, rule in rules {
    if rule.conditions.all(condition => not condition.ranges.is_empty()) {
      set_bit(edit possible, position)
    }
  }

  possible
}

fn sorted_by_outcome<T: Owned + Copy + Equal>(rules: [Rule<T>]) -> (List<u8>, List<List<u64>>) {
  claim are_sorted_out(result.0, result.1, rules)

  possible = possible_rules(rules)
  var known = List<T>(), kinds = List<u8>(), opposed = List<List<u64>>()
  for position, rule in rules {
    invariant kinds.size == position
      and known.size == opposed.size
      and known.size <= most_known_outcomes
    invariant every done, kind in kinds {
      if kind == most_known_outcomes {
        known.size == kind
      } else {
        kind < known.size and known[kind] == rules[done].outcome
      }
    }

    invariant every kind, set in opposed {
      every other: Int {
        is_in(set, other)
          == (is_in(possible, other) and (other >= position or rules[other].outcome != known[kind]))
      }
    }

    invariant every later in 0..known.size {
      every earlier in 0..later { known[earlier] != known[later] }
    }

    kind = known.find(rule.outcome) else known.size
    kinds.push(u8(kind))
    if kind == most_known_outcomes { continue }
    if kind == known.size {
      known.push(rule.outcome)
      opposed.push(possible)
    }

    clear_bit(edit opposed[kind], position)
  }

  opposed.push(possible)
  (kinds, opposed)
}

// Returns the set of the rules before `end` that conflict with the one at `position`.
pub fn Rivals.conflicts<T: Owned + Copy + Equal>(
  self,
  rules: [Rule<T>],
  position: Size,
  end: Size,
) -> List<u64> {
  claim every other: Int {
    if is_in(result, other) { other < end }
  }

  claim if @are_of(rules) {
    every other in 0..end { is_in(result, other) == conflict_at(rules, other, position) }
  }

  rule = rules[position]
  kind = @kinds[position]
  var found = rules_before(@opposed[kind], end)
  keep_overlapping(@fields, position, rule.conditions, edit found, rules)
  if kind == most_known_outcomes { drop_alike(edit found, rules, rule.outcome) }

  prove every other in 0..rules.size {
    conflict_at(rules, other, position)
      == (rules[other].outcome != rule.outcome
        and meet_in_each_field(rules[other].conditions, rule.conditions))
  } by {
    overlap_by_field(rules[other].conditions, rule.conditions)
  }

  found
}

fn keep_overlapping<T: Owned + Copy + Equal>(
  fields: [Overlaps],
  position: Size,
  conditions: [Values],
  edit found: [u64],
  _rules: [Rule<T>],
) {
  spec is_sound = are_of_fields(fields, _rules)
    and position < _rules.size
    and identical(conditions, _rules[position].conditions)
    and every other: Int {
      if is_in(old found, other) {
        other < _rules.size and are_possible(_rules[other].conditions)
      }
    }

  claim every other: Int {
    if is_in(found, other) { is_in(old found, other) }
  }

  claim if is_sound {
    every other: Int {
      is_in(found, other)
        == (is_in(old found, other) and meet_in_each_field(_rules[other].conditions, conditions))
    }
  }

  var scratch = no_rules(64 * found.size)
  for field, condition in conditions {
    invariant if is_sound {
      every other: Int {
        is_in(found, other)
          == (is_in(old found, other) and every done in 0..field {
            meet(_rules[other].conditions[done].ranges, conditions[done].ranges)
          })
      }
    }

    if condition.is_anything() {
      prove every other in _rules {
        if is_sound and are_possible(other.conditions) {
          meet(other.conditions[field].ranges, condition.ranges)
        }
      } by {
        prove condition.holds(other.conditions[field].ranges[0].low)
      }

      continue
    }

    if not fields[field].keep_overlapping(position, condition, edit found, edit scratch) { return }
  }
}

fn drop_alike<T: Owned + Copy + Equal>(edit found: [u64], rules: [Rule<T>], outcome: T) {
  claim every other: Int {
    is_in(found, other)
      == (is_in(old found, other) and other < rules.size and rules[other].outcome != outcome)
  }

  for at in 0..found.size { found[at] = unlike(found[at], 64 * at, rules, outcome) }
}

// Returns the rules of one word that have another outcome. Its lowest bit is rule `first`.
inline fn unlike<T: Owned + Copy + Equal>(
  word: u64,
  first: Size,
  rules: [Rule<T>],
  outcome: T,
) -> u64 {
  claim every bit in 0..64 {
    has_bit(result, bit)
      == (has_bit(word, bit) and first + bit < rules.size and rules[first + bit].outcome != outcome)
  }

  var kept: u64 = 0, left = word
  while left != 0 {
    invariant every bit in 0..64 { has_bit(word, bit) or not has_bit(left, bit) }
    invariant every bit in 0..64 {
      has_bit(kept, bit)
        == (has_bit(word, bit)
          and not has_bit(left, bit)
          and first + bit < rules.size
          and rules[first + bit].outcome != outcome)
    }

    bit = first_set_bit(left)
    if rules[first + bit].outcome != outcome { kept |= bit_of(bit) }
    left = clear_first_set_bit(left)
  }

  kept
}

pub spec fn Rivals.are_of<T: Owned + Copy + Equal>(self, rules: [Rule<T>]) -> Bool {
  opaque

  are_of_fields(@fields, rules) and are_sorted_out(@kinds, @opposed, rules)
}

spec fn are_of_fields<T: Owned + Copy + Equal>(fields: [Overlaps], rules: [Rule<T>]) -> Bool {
  (every rule in rules { rule.conditions.size == fields.size })
    and every field, overlaps in fields { are_of_field(overlaps, rules, field) }
}

spec fn are_of_field<T: Owned + Copy + Equal>(
  overlaps: Overlaps,
  rules: [Rule<T>],
  field: Int,
) -> Bool {
  overlaps.conditions.size == rules.size and every position, rule in rules {
    0 <= field < rule.conditions.size
      and overlaps.conditions[position] == rule.conditions[field].ranges
  }
}

spec fn are_sorted_out<T: Owned + Copy + Equal>(
  kinds: [u8],
  opposed: [List<u64>],
  rules: [Rule<T>],
) -> Bool {
  kinds.size == rules.size and every position, kind in kinds {
    kind < opposed.size and every other: Int {
      is_in(opposed[kind], other)
        == (0 <= other < rules.size
          and are_possible(rules[other].conditions)
          and (kind == most_known_outcomes or rules[other].outcome != rules[position].outcome))
    }
  }
}

spec fn are_possible(conditions: [Values]) -> Bool {
  every condition in conditions { condition.ranges.size > 0 }
}
