// An order of the rules that can only be changed by safe moves. Whatever moves a search chooses, it
// can't lose a rule, or put one before its ancestors.

import ../reordering/reordering { has_each_once }
import ./precedence { Precedence }

// `rules[place]` is the original position of the rule that's now at that place.
pub type Order { pub readonly precedence: Precedence, pub readonly rules: List<Size> }
  claim has_each_once(@rules, @precedence.ancestors.size)
  claim @precedence.allows(@rules)

// Returns the order in which the rules were supplied.
pub fn Order.new(take precedence: Precedence) -> Order {
  claim identical(result.precedence, old precedence)
  claim every place, rule in result.rules { rule == place }

  rules = List.filled_by(precedence.ancestors.size, rule => Size(rule))
  Order { precedence, rules }
}

// Moves the rule at place `from` forward, pushing the ancestors that it meets ahead of it, until
// that group starts at place `to`.
pub fn Order.move_forward(edit self, from: Size, to: Size) {
  require to <= from < @rules.size
  claim identical(@precedence, old @precedence)

  moved = @rules[from]
  ancestors = @precedence.ancestors[moved]
  var ahead = List<Size>(), behind = List<Size>()
  for place in to..from + 1 {
    invariant is_split(@precedence, @rules[to..place], ahead, behind)
    invariant every rule in behind { rule != moved and not ancestors.has(rule) }

    rule = @rules[place]
    if rule == moved or ancestors.has(rule) { ahead.push(rule) } else { behind.push(rule) }
  }

  @regroup(to, from + 1, ahead, behind)
}

// Moves the rule at place `from` back, pushing the descendants that it meets behind it, until that
// group ends at place `to`.
pub fn Order.move_back(edit self, from: Size, to: Size) {
  require from <= to < @rules.size
  claim identical(@precedence, old @precedence)

  moved = @rules[from]
  descendants = @precedence.descendants[moved]
  var ahead = List<Size>(), behind = List<Size>()
  for place in from..to + 1 {
    invariant is_split(@precedence, @rules[from..place], ahead, behind)
    invariant every rule in behind { rule == moved or descendants.has(rule) }

    rule = @rules[place]
    if rule == moved or descendants.has(rule) { behind.push(rule) } else { ahead.push(rule) }
  }

  @regroup(from, to + 1, ahead, behind)
}

fn Order.regroup(edit self, start: Size, end: Size, ahead: [Size], behind: [Size]) {
  require start <= end <= @rules.size
  proved require is_split(@precedence, @rules[start..end], ahead, behind)
  claim identical(@precedence, old @precedence)

  spec before = @rules
  group = ahead + behind
  prove every rule in group { before[start..end].has(rule) }
  prove @precedence.allows(group)
  @rules[start..end].copy_from(group)
  prove @rules == before[..start] + group + before[end..]
}

// The rules are shared out between two lists, and the first can safely go ahead of the second.
spec fn is_split(precedence: Precedence, rules: [Size], ahead: [Size], behind: [Size]) -> Bool {
  is_permutation(ahead + behind, rules)
    and precedence.allows(ahead)
    and precedence.allows(behind)
    and every first in ahead {
      every second in behind { not precedence.precedes(second, first) }
    }
}
