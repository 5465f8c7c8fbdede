// Lists every conflict of a list in which few rules overlap, such as a routing table.

import sorted/numbers { sort_u64s }
import ./rules { RuleList }

// Listing the pairs only pays if a rule's ranges overlap no more than this many others on average.
const most_pairs_per_rule = 16

// A rule conflicts with `others[starts[rule]..starts[rule + 1]]`, which ascend.
pub type Pairs { starts: List<Size>, others: List<u32> }

data Piece { low: Int, high: Int, rule: u32 }

// Returns none unless there's a field in which few rules overlap.
pub fn find_pairs<T: Owned + Copy + Equal>(list: RuleList<T>) -> Pairs? {
  for field in 0..list.field_count {
    var pairs = overlapping_pairs(list, field) else continue
    pairs.retain(pair => conflicts_elsewhere(list, field, pair))
    return listed_both_ways(pairs, list.rules.size)
  }

  none
}

// A pair is packed into one number, so that it sorts quickly, by its later rule first.
fn pair_of(a: u32, b: u32) -> u64 { (u64(max(a, b)) << 32) | u64(min(a, b)) }

fn rules_of(pair: u64) -> (u32, u32) { (u32(pair & 0xffff_ffff), u32(pair >> 32)) }

// Returns the pairs of rules that overlap in this field, in order, or none if there are too many.
fn overlapping_pairs<T: Owned + Copy + Equal>(list: RuleList<T>, field: Size) -> List<u64>? {
  var pieces = List<Piece>(), open_count = 0
  for position, rule in list.rules {
    open_count += Int(rule.conditions[field].is_anything())
    if open_count > most_pairs_per_rule { return none }
    for range in rule.conditions[field].ranges {
      pieces.push(Piece { low: range.low, high: range.high, rule: u32(position) })
    }
  }

  pieces.sort_by_int(piece => piece.low)
  var pairs = List<u64>()
  for at, piece in pieces {
    for other in pieces[at + 1..] {
      if other.low > piece.high { break }
      pairs.push(pair_of(piece.rule, other.rule))
    }

    if pairs.size > most_pairs_per_rule * list.rules.size { return none }
  }

  sort_u64s(edit pairs)
  pairs.dedup()
  pairs
}

// Says whether two rules that overlap in one field conflict.
fn conflicts_elsewhere<T: Owned + Copy + Equal>(list: RuleList<T>, known: Size, pair: u64) -> Bool {
  (earlier, later) = rules_of(pair)
  a = list.rules[earlier]
  b = list.rules[later]
  a.outcome != b.outcome
    and list.field_count.all_below(
      field => field == known or a.conditions[field].shared_value(b.conditions[field]) is not none
    )
}

// Each rule's list is filled from its end, which leaves its cursor at its start.
fn listed_both_ways(pairs: [u64], rule_count: Size) -> Pairs {
  var starts = List.filled(rule_count + 1, Size(0))
  for pair in pairs {
    (earlier, later) = rules_of(pair)
    starts[earlier] += 1
    starts[later] += 1
  }

  for rule in 1..starts.size { starts[rule] += starts[rule - 1] }

  var others = List.filled(2 * pairs.size, u32(0))
  for pair in reverse pairs {
    (earlier, later) = rules_of(pair)
    starts[earlier] -= 1
    others[starts[earlier]] = later
    starts[later] -= 1
    others[starts[later]] = earlier
  }

  Pairs { starts, others }
}

// Returns the rules in `from..to` that conflict with this one, in order.
pub fn Pairs.conflicts(self, rule: Size, from: Size, to: Size) -> [u32] {
  all = @others[@starts[rule]..@starts[rule + 1]]
  all[all.partition_point(other => other < from)..all.partition_point(other => other < to)]
}
