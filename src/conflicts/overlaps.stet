// Finds the rules that overlap a rule in one field. A core that many rules share is only indexed
// once, and only searched for once.

import ../common/words {
  intersect_and_clear, is_clear, is_in, list_of_rules, no_rules, set_bit, unite_start,
}
import ../values { Range, Values, are_apart, meet }
import ./buckets { Buckets }
import ./cores { Cores }

// `conditions` has each rule's ranges, and `answers` has the rules that overlap each core.
pub type Overlaps {
  index: Index,
  answers: List<List<u64>>,
  pub readonly conditions: ProofOnly<List<List<Range>>>,
}
  claim @index.is_of(@conditions)
  claim @answers.size == @index.cores.sets.size
  claim every core, set in @answers {
    are_meeting(set, @conditions, @index.cores.sets[core].ranges)
  }

// `by_rule` has the ranges that aren't in cores, and `sharers` has the rules that have each core.
data Index { cores: Cores, by_rule: Buckets, by_core: Buckets, sharers: List<List<u64>> }

pub fn Overlaps.new(conditions: [[Range]]) -> Overlaps {
  proved require every ranges in conditions { are_apart(ranges) }
  claim result.conditions == conditions

  index = Index(conditions)
  var answers = List<List<u64>>()
  for set in index.cores.sets {
    var found = no_rules(conditions.size)
    index.search(set, edit found, proof_only(conditions))
    answers.push(found)
  }

  Overlaps { index, answers, conditions: proof_only(conditions) }
}

// Keeps only the rules that overlap this one, and returns false if that leaves none. `rules` may
// stop short of the list's end.
pub simd fn Overlaps.keep_overlapping(
  self,
  rule: Size,
  condition: Values,
  edit rules: [u64],
  edit scratch: [u64],
) -> Bool {
  require scratch.size == rules.size
  proved require is_clear(scratch)
  claim is_clear(scratch) and (result or is_clear(rules))
  claim every other: Int {
    if is_in(rules, other) { is_in(old rules, other) }
  }

  claim if rule < @conditions.size and condition.ranges == @conditions[rule] {
    every other: Int {
      is_in(rules, other)
        == (is_in(old rules, other)
          and other < @conditions.size
          and meet(@conditions[other], condition.ranges))
    }
  }

  if @index.cores.shares[rule] is some(share) {
    @index.search(share.extras, edit scratch, @conditions)
    unite_start(edit scratch, @answers[share.core])
  } else {
    @index.search(condition, edit scratch, @conditions)
  }

  intersect_and_clear(edit rules, edit scratch)
}

fn Index.new(conditions: [[Range]]) -> Index {
  proved require every ranges in conditions { are_apart(ranges) }
  claim result.is_of(conditions)

  cores = Cores(conditions)
  by_rule = Buckets(List.filled_by(conditions.size, rule => {
    if cores.shares[rule] is some(share) { share.extras.ranges[..] } else { conditions[rule] }
  }))

  by_core = Buckets(cores.sets.map(set => set.ranges[..]))
  sharers = sharers_of(cores)
  Index { cores, by_rule, by_core, sharers }
}

fn sharers_of(cores: Cores) -> List<List<u64>> {
  claim are_sharers(result, cores)

  var sharers = List.filled(cores.sets.size, no_rules(cores.shares.size))
  for rule, found in cores.shares {
    if found is some(share) { set_bit(edit sharers[share.core], rule) }
  }

  sharers
}

inline fn Index.search(
  self,
  values: Values,
  edit found: [u64],
  _conditions: ProofOnly<List<List<Range>>>,
) {
  proved require @is_of(_conditions) and is_clear(found)
  claim are_meeting(found, _conditions, values.ranges)

  @by_rule.find_overlapping(values.ranges, edit found)
  if @sharers.is_empty() { return }
  var met = no_rules(@sharers.size)
  @by_core.find_overlapping(values.ranges, edit met)
  add_sharers(edit found, @sharers, list_of_rules(met))
}

inline fn add_sharers(edit found: [u64], sharers: [List<u64>], met: [u32]) {
  claim every rule in 0..64 * found.size {
    is_in(found, rule)
      == (is_in(old found, rule)
        or any core in met { core < sharers.size and is_in(sharers[core], rule) })
  }

  for core in met { unite_start(edit found, sharers[core]) }
}

spec fn Index.is_of(self, conditions: [[Range]]) -> Bool {
  @cores.make_up(conditions)
    and are_sharers(@sharers, @cores)
    and @by_core.conditions.size == @cores.sets.size
    and (every core, set in @cores.sets { @by_core.conditions[core] == set.ranges })
    and @by_rule.conditions.size == conditions.size
    and every rule, ranges in @by_rule.conditions {
      if @cores.shares[rule] is some(share) {
        ranges == share.extras.ranges
      } else {
        ranges == conditions[rule]
      }
    }
}

spec fn has_core(cores: Cores, rule: Int, core: Int) -> Bool {
  0 <= rule < cores.shares.size and cores.shares[rule] is some(share) and share.core == core
}

spec fn are_sharers(sharers: [List<u64>], cores: Cores) -> Bool {
  sharers.size == cores.sets.size and every core, set in sharers {
    every rule: Int { is_in(set, rule) == has_core(cores, rule, core) }
  }
}

// As far as it goes, the set has just the rules that meet these ranges.
spec fn are_meeting(set: [u64], conditions: [[Range]], ranges: [Range]) -> Bool {
  every rule in 0..64 * set.size {
    is_in(set, rule) == (rule < conditions.size and meet(conditions[rule], ranges))
  }
}
