// Finds the rules that can share a guard entry. A family's rules have the same conditions in all
// but one field, as a list of blocked addresses does. So one entry can match just the inputs that
// any of them matches.

import ../front/front { is_wider }
import ../rules { RuleList }
import ../values { Range, Values }

// The rules that match `first` in every field but `field`.
data Group { field: Size, first: Size, size: Size }

// Returns a number for each rule, which is the same for the rules of a family.
pub fn find_families<T: Owned + Copy + Equal>(list: RuleList<T>) -> List<Size> {
  // Numbering the conditions means that a large set is hashed once, and not once for each field.
  var numbers = Map<List<Range>, Size>()
  patterns = list.rules.map(
    rule => rule.conditions.map(condition => numbers.get_or_insert(condition.ranges, numbers.size))
  )

  // A rule is in a group for each field, and chooses the largest.
  var chosen = List.filled_by(patterns.size, first => Group { field: 0, first, size: 1 })
  for field in 0..list.field_count {
    for members in alike_except_in(field, patterns) {
      group = Group { field, first: members[0], size: members.size }
      for rule in members {
        if group.size > chosen[rule].size { chosen[rule] = group }
      }
    }
  }

  var families = Map<Group, Size>()
  chosen.map(group => families.get_or_insert(group, families.size))
}

fn alike_except_in(field: Size, patterns: [List<Size>]) -> List<List<Size>> {
  var groups = Map<List<Size>, List<Size>>()
  for rule, pattern in patterns {
    groups.get_or_insert(pattern[..field] + pattern[field + 1..], []).push(rule)
  }

  groups.values()
}

// Returns conditions that hold for every input that one of these rules matches. If the rules are of
// one family, they hold for no other input.
pub fn merged_conditions<T: Owned + Copy + Equal>(
  list: RuleList<T>,
  positions: [Size],
) -> List<Values> {
  claim result.size == list.field_count
  claim every position in positions {
    if position < list.rules.size { is_wider(result, list.rules[position].conditions) }
  }

  var merged = List<Values>()
  for field in 0..list.field_count {
    merged.push(Values.union_of(positions.map(position => list.rules[position].conditions[field])))
  }

  merged
}
