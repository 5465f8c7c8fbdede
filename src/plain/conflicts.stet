// Finds the rules that have to keep their order, by comparing every pair.

import bitset { BitSet }
import ../conflicts/conflicts { conflict, overlap }
import ../rules { Rule, RuleList, accepts }
import ../values { Values }

// Returns each rule's blockers: the positions of the earlier rules that it conflicts with.
pub fn find_blockers<T: Owned + Copy + Equal>(list: RuleList<T>) -> List<BitSet> {
  claim are_blockers(result, list.rules)

  var blockers = List<BitSet>()
  for position in 0..list.rules.size { blockers.push(blockers_of(list, position)) }
  blockers
}

pub spec fn are_blockers<T: Owned + Copy + Equal>(blockers: [BitSet], rules: [Rule<T>]) -> Bool {
  blockers.size == rules.size and every later in 0..rules.size {
    every earlier: Int {
      blockers[later].has(earlier)
        == (0 <= earlier < later and conflict(rules[earlier], rules[later]))
    }
  }
}

fn blockers_of<T: Owned + Copy + Equal>(list: RuleList<T>, later: Size) -> BitSet {
  require later < list.rules.size
  claim every earlier: Int {
    result.has(earlier)
      == (0 <= earlier < later and conflict(list.rules[earlier], list.rules[later]))
  }

  rule = list.rules[later]
  var blockers = BitSet()
  for earlier in 0..later {
    invariant every done: Int {
      blockers.has(done) == (0 <= done < earlier and conflict(list.rules[done], rule))
    }

    other = list.rules[earlier]
    if other.outcome != rule.outcome and overlaps(other.conditions, rule.conditions) {
      blockers.add(earlier)
    }
  }

  blockers
}

fn overlaps(a: [Values], b: [Values]) -> Bool {
  require a.size == b.size
  claim result == overlap(a, b)

  spec var example: List<Int> = []
  for field, condition in a {
    _value = condition.shared_value(b[field]) else return false
    spec example = example + [_value]
  }

  // The fields' shared values make up an input that both rules match.
  prove accepts(a, example) and accepts(b, example)
  true
}
