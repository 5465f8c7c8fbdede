// Finds the rules that overlap a rule in one field. Many rules may name the same large set, such as
// an address group. Only the first of them is put in the buckets, and only it is searched for.

import ./buckets { Buckets }
import ./values { Range, Values, are_apart, meet }
import ./words {
  has_rule, intersect_and_clear, is_clear, is_in, no_rules, set_bit, unite_start, words_for,
}

// A set with fewer ranges is quick to search for, however many rules name it.
const fewest_group_ranges = 8

// `conditions` has each rule's ranges, and `leaders` has the first rule of its group, or the rule
// itself if it's in none. The other sets are filed under their groups' leaders.
pub type Overlaps {
  buckets: Buckets,
  leaders: List<u32>,
  followers: Map<u32, List<u64>>,
  answers: Map<u32, List<u64>>,
  pub readonly conditions: ProofOnly<List<List<Range>>>,
}
  claim are_grouped(@conditions, @leaders, @followers, @buckets)
  claim are_answers(@answers, @conditions)

pub fn Overlaps.new(conditions: [[Range]]) -> Overlaps {
  proved require every ranges in conditions { are_apart(ranges) }
  claim result.conditions == conditions

  leaders = leaders_of(conditions)
  followers = followers_of(leaders)
  buckets = Buckets(List.filled_by(conditions.size, rule => {
    if leaders[rule] == rule { conditions[rule] } else { conditions[rule][..0] }
  }))

  var answers = Map<u32, List<u64>>()
  for leader in followers.keys() {
    invariant are_answers(answers, conditions)

    var found = no_rules(conditions.size)
    buckets.find_overlapping(conditions[leader], edit found)
    add_followers(edit found, followers, leaders)
    answers[leader] = found
  }

  Overlaps { buckets, leaders, followers, answers, conditions: proof_only(conditions) }
}

// Rules are only grouped if their ranges take more memory than the group's two sets would.
fn leaders_of(conditions: [[Range]]) -> List<u32> {
  claim are_leaders(result, conditions)

  firsts = first_equals(conditions)
  var range_counts = List.filled(conditions.size, 0)
  for rule, first in firsts { range_counts[first] += conditions[rule].size }
  List.filled_by(conditions.size, rule => {
    if range_counts[firsts[rule]] >= words_for(conditions.size) { firsts[rule] } else { u32(rule) }
  })
}

// Returns the first rule that has each rule's set, or the rule itself if the set is small.
fn first_equals(conditions: [[Range]]) -> List<u32> {
  claim are_leaders(result, conditions)

  var firsts = List<u32>(), seen = Map<[Range], u32>()
  for rule, ranges in conditions {
    invariant are_leaders(firsts, conditions[..rule])
    invariant every set, first in seen {
      first < rule and firsts[first] == first and conditions[first] == set
    }

    is_large = ranges.size >= fewest_group_ranges
    firsts.push(if is_large { seen.get_or_insert(ranges, u32(rule)) } else { u32(rule) })
  }

  firsts
}

fn followers_of(leaders: [u32]) -> Map<u32, List<u64>> {
  claim are_followers(result, leaders)

  var followers = Map<u32, List<u64>>()
  for rule, leader in leaders {
    if leader == rule { continue }
    set_bit(edit followers.get_or_insert_by(leader, () => no_rules(leaders.size)), rule)
  }

  followers
}

// Keeps only the rules that overlap this one, and returns false if that leaves none. `rules` may
// stop short of the list's end.
pub simd fn Overlaps.keep_overlapping(
  self,
  rule: Size,
  condition: Values,
  edit rules: [u64],
  edit scratch: [u64],
) -> Bool {
  require scratch.size == rules.size
  proved require is_clear(scratch)
  claim is_clear(scratch) and (result or is_clear(rules))
  claim every other: Int {
    if is_in(rules, other) { is_in(old rules, other) }
  }

  claim if rule < @conditions.size and condition.ranges == @conditions[rule] {
    every other: Int {
      is_in(rules, other)
        == (is_in(old rules, other)
          and other < @conditions.size
          and meet(@conditions[other], condition.ranges))
    }
  }

  if @answers.get(@leaders[rule]) is some(answer) {
    unite_start(edit scratch, answer)
  } else {
    @buckets.find_overlapping(condition.ranges, edit scratch)
    add_followers(edit scratch, @followers, @leaders)
  }

  intersect_and_clear(edit rules, edit scratch)
}

inline fn add_followers(edit rules: [u64], followers: Map<u32, List<u64>>, _leaders: [u32]) {
  proved require are_followers(followers, _leaders)
  proved require every leader in _leaders { _leaders.get(leader) == leader }
  claim every rule in 0..64 * rules.size {
    is_in(rules, rule)
      == (is_in(old rules, rule) or (rule < _leaders.size and is_in(old rules, _leaders[rule])))
  }

  for leader, set in followers {
    invariant every rule in 0..64 * rules.size {
      is_in(rules, rule)
        == (is_in(old rules, rule)
          or (rule < _leaders.size
            and is_in(old rules, _leaders[rule])
            and not _rest.has(_leaders[rule])))
    }

    if has_rule(rules, leader) { unite_start(edit rules, set) }
  }
}

spec fn are_leaders(leaders: [u32], conditions: [[Range]]) -> Bool {
  leaders.size == conditions.size and every rule, leader in leaders {
    leader <= rule and leaders[leader] == leader and conditions[leader] == conditions[rule]
  }
}

spec fn are_followers(followers: Map<u32, List<u64>>, leaders: [u32]) -> Bool {
  (every rule, leader in leaders { leader == rule or followers.has(leader) })
    and every leader, set in followers {
      leaders.has(leader) and every rule: Int {
        is_in(set, rule)
          == (0 <= rule < leaders.size and leaders[rule] == leader and rule != leader)
      }
    }
}

spec fn are_grouped(
  conditions: [[Range]],
  leaders: [u32],
  followers: Map<u32, List<u64>>,
  buckets: Buckets,
) -> Bool {
  are_leaders(leaders, conditions)
    and are_followers(followers, leaders)
    and buckets.conditions.size == conditions.size
    and every rule, ranges in buckets.conditions {
      if leaders[rule] == rule { ranges == conditions[rule] } else { ranges.size == 0 }
    }
}

spec fn are_answers(answers: Map<u32, List<u64>>, conditions: [[Range]]) -> Bool {
  every leader, set in answers {
    leader < conditions.size and are_meeting(set, conditions, conditions[leader])
  }
}

// As far as it goes, the set has just the rules that meet these ranges.
spec fn are_meeting(set: [u64], conditions: [[Range]], ranges: [Range]) -> Bool {
  every rule in 0..64 * set.size {
    is_in(set, rule) == (rule < conditions.size and meet(conditions[rule], ranges))
  }
}
