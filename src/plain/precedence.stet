// Which rules have to precede which, either directly or through the rules between them. A rule is
// known by its position in the list that was supplied.

import bitset { BitSet }

// A rule's ancestors are its blockers, their blockers, and so on. `descendants` is the same
// relation the other way around, so that a scan in either direction reads just one set.
pub type Precedence { pub readonly ancestors: List<BitSet>, pub readonly descendants: List<BitSet> }
  claim every set in @ancestors { is_closed(set, @ancestors) }
  claim every rule, set in @ancestors { is_below(set, rule) }
  claim is_inverse(@descendants, @ancestors)

pub fn Precedence.new(blockers: [BitSet]) -> Precedence {
  proved require every rule, set in blockers { is_below(set, rule) }
  claim result.ancestors.size == blockers.size
  claim every rule, set in blockers { includes(result.ancestors[rule], set) }

  var ancestors = List<BitSet>()
  for direct in blockers { ancestors.push(with_ancestors(direct, ancestors)) }

  Precedence { descendants: inverted(ancestors), ancestors }
}

fn with_ancestors(rules: BitSet, ancestors: [BitSet]) -> BitSet {
  proved require is_below(rules, ancestors.size)
  proved require every set in ancestors { is_closed(set, ancestors) }
  claim includes(result, rules) and is_closed(result, ancestors)

  // Later rules go first, as they tend to bring in the earlier ones, which then need no union.
  var found = BitSet()
  members = rules.list()
  for at, rule in reverse members {
    invariant every done in at..members.size { found.has(members[done]) }

    if found.add(rule) { found.add_all(ancestors[rule]) }
  }

  found
}

fn inverted(ancestors: [BitSet]) -> List<BitSet> {
  claim is_inverse(result, ancestors)

  var descendants = List.filled(ancestors.size, BitSet())
  for rule, set in ancestors {
    invariant every first, found in descendants {
      every second: Int {
        found.has(second) == (0 <= second < rule and ancestors[second].has(first))
      }
    }

    add_to_each(edit descendants, set.list(), rule)
  }

  descendants
}

fn add_to_each(edit sets: [BitSet], chosen: [Size], rule: Size) {
  claim every at, set in sets {
    every member: Int {
      set.has(member) == ((old sets)[at].has(member) or (member == rule and chosen.has(at)))
    }
  }

  for next in chosen { sets[next].add(rule) }
}

// No rule in the order comes before one of its ancestors.
pub spec fn Precedence.allows(self, order: [Size]) -> Bool {
  every later in 0..order.size {
    every earlier in 0..later { not @precedes(order[later], order[earlier]) }
  }
}

pub spec fn Precedence.precedes(self, first: Int, second: Int) -> Bool {
  0 <= second < @ancestors.size and @ancestors[second].has(first)
}

// The set has every ancestor of its members.
spec fn is_closed(set: BitSet, ancestors: [BitSet]) -> Bool {
  every rule: Int {
    if set.has(rule) {
      0 <= rule < ancestors.size and includes(set, ancestors[rule])
    }
  }
}

spec fn is_inverse(descendants: [BitSet], ancestors: [BitSet]) -> Bool {
  descendants.size == ancestors.size and every first, set in descendants {
    every second: Int {
      set.has(second) == (0 <= second < ancestors.size and ancestors[second].has(first))
    }
  }
}

spec fn includes(set: BitSet, subset: BitSet) -> Bool {
  every rule: Int { set.has(rule) or not subset.has(rule) }
}

spec fn is_below(set: BitSet, limit: Int) -> Bool {
  every rule: Int { 0 <= rule < limit or not set.has(rule) }
}
