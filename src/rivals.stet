// Works out one rule's conflicts when it's asked, for lists that have too many to store.

import ./buckets { Buckets }
import ./rules { Rule, RuleList }
import ./words { bit_of, clear_bit, each_bit, set_bit, words_for }

// Outcomes can only be compared, and not hashed, so just the first few get a set of their own.
const most_known_outcomes = 32

// `opposed[kinds[rule]]` has the rules that can match something, and have another outcome. For a
// rule whose outcome has no set of its own, it has all that can match something.
pub type Rivals { fields: List<Buckets>, kinds: List<u8>, opposed: List<List<u64>> }

pub fn Rivals.new<T: Owned + Copy + Equal>(list: RuleList<T>) -> Rivals {
  fields = List.filled_by(
    list.field_count,
    field => Buckets(list.rules.map(rule => rule.conditions[field].ranges[..])),
  )

  var possible = List.filled(words_for(list.rules.size), u64(0))
  for position, rule in list.rules {
    if rule.conditions.all(condition => not condition.ranges.is_empty()) {
      set_bit(edit possible, position)
    }
  }

  var known = List<T>(), kinds = List<u8>(), opposed = List<List<u64>>()
  for position, rule in list.rules {
    kind = known.find(rule.outcome) else known.size
    kinds.push(u8(kind))
    if kind == opposed.size { opposed.push(possible) }
    if kind == most_known_outcomes { continue }
    if kind == known.size { known.push(rule.outcome) }
    clear_bit(edit opposed[kind], position)
  }

  Rivals { fields, kinds, opposed }
}

// Returns the set of the rules before `end` that conflict with the one at `position`.
pub fn Rivals.conflicts<T: Owned + Copy + Equal>(
  self,
  rules: [Rule<T>],
  position: Size,
  end: Size,
) -> List<u64> {
  rule = rules[position]
  kind = @kinds[position]
  var found = copy @opposed[kind][..words_for(end)]
  if end % 64 != 0 { found[end / 64] &= bit_of(end) - 1 }

  var scratch = List.filled(found.size, u64(0))
  for field, condition in rule.conditions {
    if condition.is_anything() { continue }
    if not @fields[field].keep_overlapping(condition, edit found, edit scratch) { return found }
  }

  if kind == most_known_outcomes {
    for at in 0..found.size {
      var alike: u64 = 0
      each_bit(found[at], bit => {
        if rules[64 * at + bit].outcome == rule.outcome { alike |= bit_of(bit) }
      })

      found[at] ^= alike
    }
  }

  found
}
