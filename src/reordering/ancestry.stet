// Thins a rule's blockers to its parents, which are those that don't already precede another.

import ../common/words { bit_of, is_clear, is_in, no_rules, only_rule, set_bit, subtract, unite }

// Only this many of a rule's blockers have their ancestors looked up, or the time could grow with
// the cube of a list's length. An ancestor that's missed can only cost a link that wasn't needed.
const most_lookups = 256

// A rule's known ancestors. Most rules have one parent, and then borrow its set to save memory.
pub type Ancestry = root | through(u32) | listed(List<u64>)

// Drops the blockers that are found to be ancestors of others, and returns the rule's ancestry.
// `blocked` has the rules that have any ancestors.
pub simd fn keep_parents(edit blockers: [u64], ancestries: [Ancestry], blocked: [u64]) -> Ancestry {
  proved require look_back(ancestries)
  claim every rule: Int {
    if is_in(blockers, rule) { is_in(old blockers, rule) }
  }

  claim every rule: Int {
    if is_in(old blockers, rule) or result.has(rule, ancestries) {
      is_behind(blockers, rule, ancestries)
    }
  }

  claim if result is :root { is_clear(blockers) }
  claim if result is :through(parent) { parent < ancestries.size }

  if blockers.all(word => word == 0) { return :root }

  var ancestors = ancestors_of(blockers, ancestries, blocked)
  subtract(edit blockers, ancestors)
  prove every rule: Int {
    if is_in(ancestors, rule) { is_behind(blockers, rule, ancestries) }
  }

  if only_rule(blockers) is some(parent) and ancestries[parent] is not :through(_) {
    return :through(u32(parent))
  }

  unite(edit ancestors, blockers)
  :listed(ancestors)
}

// Later rules go first, as they tend to bring in the earlier ones, which then need no union.
inline fn ancestors_of(rules: [u64], ancestries: [Ancestry], blocked: [u64]) -> List<u64> {
  proved require look_back(ancestries)
  claim are_brought_in(result, rules, 0, ancestries)

  var ancestors = no_rules(64 * rules.size), lookups_left = most_lookups
  for at in reverse 0..rules.size {
    invariant ancestors.size == rules.size and are_brought_in(ancestors, rules, 64 * at, ancestries)

    var left = rules[at] & blocked[at] & ~ancestors[at]
    spec var end = 64
    while left != 0 {
      invariant are_brought_in(ancestors, rules, 64 * at + end, ancestries)
      invariant every bit in 0..64 {
        if has_bit(left, bit) {
          bit < end and has_bit(rules[at], bit) and not has_bit(ancestors[at], bit)
        }
      }

      if lookups_left == 0 { return ancestors }
      lookups_left -= 1
      bit = highest_bit(left)
      prove is_in(rules, 64 * at + bit) and not is_in(ancestors, 64 * at + bit)
      add_ancestors(edit ancestors, ancestries, 64 * at + bit)
      left &= ~(ancestors[at] | bit_of(bit))
      spec end = bit
    }
  }

  ancestors
}

inline fn highest_bit(word: u64) -> Size {
  claim has_bit(word, result) and every bit in result + 1..64 { not has_bit(word, bit) }

  word.bit_width() - 1
}

inline fn add_ancestors(edit ancestors: [u64], ancestries: [Ancestry], rule: Size) {
  claim every other: Int {
    is_in(ancestors, other) == (is_in(old ancestors, other) or is_ancestor(ancestries, other, rule))
  }

  var owner = rule
  if ancestries[rule] is :through(parent) {
    set_bit(edit ancestors, parent)
    owner = parent
  }

  if ancestries[owner] is :listed(words) { unite(edit ancestors, words) }
}

pub spec fn Ancestry.has(self, rule: Int, ancestries: [Ancestry]) -> Bool {
  match self {
    :root => false
    :through(parent) => rule == parent
      or (parent < ancestries.size and ancestries[parent] is :listed(words) and is_in(words, rule))
    :listed(words) => is_in(words, rule)
  }
}

pub spec fn is_ancestor(ancestries: [Ancestry], ancestor: Int, rule: Int) -> Bool {
  opaque

  0 <= rule < ancestries.size and ancestries[rule].has(ancestor, ancestries)
}

// Each ancestry names only earlier rules.
pub spec fn look_back(ancestries: [Ancestry]) -> Bool {
  (every rule, ancestry in ancestries {
    if ancestry is :through(parent) { parent < rule }
  })
    and every ancestor: Int {
      every rule: Int {
        if is_ancestor(ancestries, ancestor, rule) { ancestor < rule }
      }
    }
}

// The rule is one of these parents, or an ancestor of one.
pub spec fn is_behind(parents: [u64], rule: Int, ancestries: [Ancestry]) -> Bool {
  is_in(parents, rule) or any parent: Int {
    is_in(parents, parent) and is_ancestor(ancestries, rule, parent)
  }
}

// Each of `ancestors` is an ancestor of one of the rules from `first` on, which isn't one itself.
spec fn are_brought_in(ancestors: [u64], rules: [u64], first: Int, ancestries: [Ancestry]) -> Bool {
  every ancestor: Int {
    if is_in(ancestors, ancestor) {
      any rule: Int {
        rule >= first
          and is_in(rules, rule)
          and not is_in(ancestors, rule)
          and is_ancestor(ancestries, ancestor, rule)
      }
    }
  }
}

pub proof fn one_more_ancestry(ancestries: [Ancestry], next: Ancestry) {
  require look_back(ancestries), if next is :through(parent) { parent < ancestries.size }
  claim every ancestor: Int {
    every rule: Int {
      is_ancestor(ancestries + [next], ancestor, rule)
        == (is_ancestor(ancestries, ancestor, rule)
          or (rule == ancestries.size and next.has(ancestor, ancestries)))
    }
  }
}
