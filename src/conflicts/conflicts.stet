// Finds the rules that have to keep their order.

import ../common/words { is_listed, list_of_rules }
import ../plain/conflicts as plain
import ../rules { Rule, RuleList, accepts }
import ../values { Values, meet, meeting_point }
import ./blockers { Blockers }
import ./pairs { Pairs, find_pairs }
import ./rivals { Rivals }

// Two rules conflict if some input matches both, and their outcomes differ.
pub spec fn conflict<T: Owned + Copy + Equal>(a: Rule<T>, b: Rule<T>) -> Bool {
  a.outcome != b.outcome and overlap(a.conditions, b.conditions)
}

pub fn are_in_conflict<T: Owned + Copy + Equal>(a: Rule<T>, b: Rule<T>) -> Bool {
  a.outcome != b.outcome and a.conditions.size.all_below(field => {
    a.conditions[field].shared_value(b.conditions[field]) is not none
  })
}

pub spec fn overlap(a: [Values], b: [Values]) -> Bool {
  any input: List<Int> { accepts(a, input) and accepts(b, input) }
}

pub spec fn meet_in_each_field(a: [Values], b: [Values]) -> Bool {
  a.size == b.size and every field in 0..a.size { meet(a[field].ranges, b[field].ranges) }
}

// The rules at these positions conflict.
pub spec fn conflict_at<T: Owned + Copy + Equal>(rules: [Rule<T>], a: Int, b: Int) -> Bool {
  opaque

  claim if result { 0 <= a < rules.size and 0 <= b < rules.size }

  0 <= a < rules.size and 0 <= b < rules.size and conflict(rules[a], rules[b])
}

// No earlier rule conflicts with this one.
pub spec fn is_unblocked<T: Owned + Copy + Equal>(rules: [Rule<T>], rule: Int) -> Bool {
  every earlier in 0..rule { not conflict_at(rules, earlier, rule) }
}

pub spec fn lists_blockers<T: Owned + Copy + Equal>(
  blockers: [u32],
  rules: [Rule<T>],
  rule: Int,
) -> Bool {
  every other: Int {
    is_listed(blockers, other) == (other < rule and conflict_at(rules, other, rule))
  }
}

// The fields' shared values make up an input that both rules match.
pub proof fn overlap_by_field(a: [Values], b: [Values]) {
  require a.size <= Size.max_items()
  claim overlap(a, b) == meet_in_each_field(a, b)

  if meet_in_each_field(a, b) {
    example = shared_input(a, b, a.size)
    prove accepts(a, example) and accepts(b, example)
  }
}

spec fn shared_input(a: [Values], b: [Values], count: Int) -> [Int] {
  require 0 <= count <= a.size and meet_in_each_field(a, b)
  claim result.size == count
  claim every field, value in result { a[field].holds(value) and b[field].holds(value) }

  if count == 0 {
    []
  } else {
    shared_input(a, b, count - 1) + [meeting_point(a[count - 1].ranges, b[count - 1].ranges)]
  }
}

pub spec fn are_blockers<T: Owned + Copy + Equal>(blockers: [Blockers], rules: [Rule<T>]) -> Bool {
  blockers.size == rules.size and every later in 0..rules.size {
    every earlier: Int {
      blockers[later].has(earlier)
        == (0 <= earlier < later and conflict(rules[earlier], rules[later]))
    }
  }
}

// Answers questions about the conflicts of one list, which has to be passed in again with each.
pub type Conflicts = few(Pairs) | many(Rivals)

pub fn Conflicts.new<T: Owned + Copy + Equal>(list: RuleList<T>) -> Conflicts {
  claim result.are_of(list.rules)

  :few(find_pairs(list) else return :many(Rivals(list)))
}

// Functions take this as a claim's condition, and not as a `proved require`. An
// importer would have to prove that for its own outcome type, and can't if that holds a float.
pub spec fn Conflicts.are_of<T: Owned + Copy + Equal>(self, rules: [Rule<T>]) -> Bool {
  match self {
    :few(pairs) => pairs.are_of(rules)
    :many(rivals) => rivals.are_of(rules)
  }
}

// Returns the earlier rules that conflict with this one, in order.
pub fn Conflicts.blockers_of<T: Owned + Copy + Equal>(
  self,
  rules: [Rule<T>],
  rule: Size,
) -> List<u32> {
  claim if @are_of(rules) { lists_blockers(result, rules, rule) }

  match self {
    :few(pairs) => pairs.blockers.items_of(rule)
    :many(rivals) => list_of_rules(rivals.conflicts(rules, rule, rule))
  }
}

// Returns the later rules before `end` that conflict with this one, in order.
pub fn Conflicts.blocked_by<T: Owned + Copy + Equal>(
  self,
  rules: [Rule<T>],
  rule: Size,
  end: Size,
) -> List<u32> {
  match self {
    :few(pairs) => pairs.blocked.items_of(rule).filter(other => other < end)
    :many(rivals) => list_of_rules(rivals.conflicts(rules, rule, end)).filter(other => other > rule)
  }
}

fn Conflicts.blocker_set<T: Owned + Copy + Equal>(self, rules: [Rule<T>], rule: Size) -> Blockers {
  claim if @are_of(rules) {
    every other: Int {
      result.has(other) == (other < rule and conflict_at(rules, other, rule))
    }
  }

  match self {
    :few(pairs) => Blockers.of(pairs.blockers.items_of(rule))
    :many(rivals) => Blockers.of_words(rivals.conflicts(rules, rule, rule))
  }
}

// Returns each rule's blockers: the positions of the earlier rules that it conflicts with.
pub fn find_blockers<T: Owned + Copy + Equal>(list: RuleList<T>) -> List<Blockers> {
  claim are_blockers(result, list.rules)
  tested claim result.map(blockers => blockers.list())
    == plain.find_blockers(list).map(set => set.list())

  conflicts = Conflicts.new(list)
  List.filled_by(list.rules.size, rule => conflicts.blocker_set(list.rules, rule))
}
