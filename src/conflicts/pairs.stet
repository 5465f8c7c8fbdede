// Lists every conflict of a list in which few rules overlap, such as a routing table.

import sorted/numbers { sort_u64s }
import ../common/filing { Filed, Filing }
import ../rules { Rule, RuleList, takes }
import ../values { Range, covers }
import ./conflicts { conflict_at, overlap_by_field }

// Listing the pairs only pays if a rule's ranges overlap no more than this many others on average.
const most_pairs_per_rule = 16

// For each rule, the earlier and the later rules that conflict with it, in order.
pub type Pairs { pub readonly blockers: Filing, pub readonly blocked: Filing }

data Piece { values: Range, rule: u32 }

// Returns none unless there's a field in which few rules overlap.
pub fn find_pairs<T: Owned + Copy + Equal>(list: RuleList<T>) -> Pairs? {
  claim if result is some(pairs) { pairs.are_of(list.rules) }

  for field in 0..list.field_count {
    pairs = overlapping_pairs(list.rules, field) else continue
    return filed_both_ways(conflicting(pairs, list, field), list.rules.size)
  }

  none
}

// A pair is packed into one number, so that it sorts quickly, by its later rule first.
fn pair_of(a: u32, b: u32) -> u64 {
  claim earlier_of(result) == min(a, b) and later_of(result) == max(a, b)

  (u64(max(a, b)) << 32) | u64(min(a, b))
}

fn earlier_of(pair: u64) -> u32 { u32(pair & 0xffff_ffff) }

fn later_of(pair: u64) -> u32 { u32(pair >> 32) }

// Returns the pairs of rules that overlap in this field, in order, or none if there are too many.
fn overlapping_pairs<T: Owned + Copy + Equal>(rules: [Rule<T>], field: Size) -> List<u64>? {
  claim if result is some(pairs) {
    every earlier: Int {
      every later: Int {
        has_pair(pairs, earlier, later)
          == (earlier < later and meet_at(rules, field, earlier, later))
      }
    }
  }

  var pieces = try pieces_of(rules, field)
  spec unsorted = pieces
  pieces.sort_by_int(piece => piece.values.low)
  proof order_is_ignored(unsorted, pieces)

  in_order(try sweep(pieces, most_pairs_per_rule * rules.size))
}

fn pieces_of<T: Owned + Copy + Equal>(rules: [Rule<T>], field: Size) -> List<Piece>? {
  claim if result is some(pieces) {
    every rule: Int {
      every value: Int {
        has_piece(pieces, rule, value) == takes(rules, field, rule, value)
      }
    }
  }

  var pieces = List<Piece>(), open_count = 0
  for position in 0..rules.size {
    condition = rules[position].conditions[field]
    open_count += Int(condition.is_anything())
    if open_count > most_pairs_per_rule { return none }
    add_pieces(edit pieces, u32(position), condition.ranges)
  }

  pieces
}

inline fn add_pieces(edit pieces: List<Piece>, rule: u32, ranges: [Range]) {
  claim every other: Int {
    every value: Int {
      has_piece(pieces, other, value)
        == (has_piece(old pieces, other, value) or (other == rule and covers(ranges, value)))
    }
  }

  for values in ranges { pieces.push(Piece { values, rule }) }
}

// Returns the pairs of rules whose pieces overlap, or none if it finds more than `most_pairs`.
fn sweep(pieces: [Piece], most_pairs: Int) -> List<u64>? {
  proved require ascend(pieces)
  claim if result is some(pairs) {
    every earlier: Int {
      every later: Int {
        has_pair(pairs, earlier, later) == (earlier < later and share_value(pieces, earlier, later))
      }
    }
  }

  var pairs = List<u64>()
  for at, piece in pieces {
    invariant are_overlaps(pairs, pieces)

    var next = at + 1
    while next < pieces.size and pieces[next].values.low <= piece.values.high {
      invariant every done in 0..at { is_paired(pairs, pieces, done, pieces.size) }

      other = pieces[next]
      prove has_piece(pieces, piece.rule, other.values.low)
        and has_piece(pieces, other.rule, other.values.low)
      if other.rule != piece.rule { pairs.push(pair_of(piece.rule, other.rule)) }
      next += 1
    }

    if pairs.size > most_pairs { return none }
  }

  pairs
}

fn in_order(take pairs: List<u64>) -> List<u64> {
  claim every earlier: Int {
    every later: Int {
      has_pair(result, earlier, later) == has_pair(old pairs, earlier, later)
    }
  }

  sort_u64s(edit pairs)
  pairs.dedup()
  pairs
}

// Returns the pairs that conflict, out of those that overlap in one field.
fn conflicting<T: Owned + Copy + Equal>(
  take pairs: List<u64>,
  list: RuleList<T>,
  field: Size,
) -> List<u64> {
  proved require field < list.field_count
  proved require every earlier: Int {
    every later: Int {
      has_pair(pairs, earlier, later)
        == (earlier < later and meet_at(list.rules, field, earlier, later))
    }
  }

  claim every earlier: Int {
    every later: Int {
      has_pair(result, earlier, later)
        == (earlier < later and conflict_at(list.rules, earlier, later))
    }
  }

  pairs.retain(pair => conflicts_elsewhere(list, field, earlier_of(pair), later_of(pair)))
  pairs
}

// Says whether two rules that overlap in one field conflict.
fn conflicts_elsewhere<T: Owned + Copy + Equal>(
  list: RuleList<T>,
  known: Size,
  earlier: u32,
  later: u32,
) -> Bool {
  claim if meet_at(list.rules, known, earlier, later) {
    result == conflict_at(list.rules, earlier, later)
  }

  a = list.rules[earlier]
  b = list.rules[later]
  proof overlap_by_field(a.conditions, b.conditions)
  a.outcome != b.outcome
    and list.field_count.all_below(
      field => field == known or a.conditions[field].shared_value(b.conditions[field]) is not none
    )
}

fn filed_both_ways(pairs: [u64], rule_count: Size) -> Pairs {
  claim every earlier: Int {
    every later: Int {
      result.blockers.has(later, earlier) == has_pair(pairs, earlier, later)
    }
  }

  Pairs {
    blockers: Filing(
      pairs.map(pair => Filed { key: later_of(pair), item: earlier_of(pair) }),
      rule_count,
    ),
    blocked: Filing(
      pairs.map(pair => Filed { key: earlier_of(pair), item: later_of(pair) }),
      rule_count,
    ),
  }
}

pub spec fn Pairs.are_of<T: Owned + Copy + Equal>(self, rules: [Rule<T>]) -> Bool {
  opaque

  every earlier: Int {
    every later: Int {
      @blockers.has(later, earlier) == (earlier < later and conflict_at(rules, earlier, later))
    }
  }
}

spec fn has_pair(pairs: [u64], earlier: Int, later: Int) -> Bool {
  any pair in pairs { earlier_of(pair) == earlier and later_of(pair) == later }
}

spec fn meet_at<T: Owned + Copy + Equal>(rules: [Rule<T>], field: Size, a: Int, b: Int) -> Bool {
  any value: Int {
    takes(rules, field, a, value) and takes(rules, field, b, value)
  }
}

spec fn has_piece(pieces: [Piece], rule: Int, value: Int) -> Bool {
  opaque

  any piece in pieces { piece.rule == rule and piece.values.holds(value) }
}

spec fn share_value(pieces: [Piece], a: Int, b: Int) -> Bool {
  any value: Int { has_piece(pieces, a, value) and has_piece(pieces, b, value) }
}

spec fn ascend(pieces: [Piece]) -> Bool {
  every later in 0..pieces.size {
    every earlier in 0..later { pieces[earlier].values.low <= pieces[later].values.low }
  }
}

spec fn are_overlaps(pairs: [u64], pieces: [Piece]) -> Bool {
  every pair in pairs {
    earlier_of(pair) < later_of(pair) and share_value(pieces, earlier_of(pair), later_of(pair))
  }
}

// The piece at `at` has been paired with each later one that it overlaps, up to `end`.
spec fn is_paired(pairs: [u64], pieces: [Piece], at: Int, end: Int) -> Bool {
  0 <= at < end <= pieces.size and every next in at + 1..end {
    (a, b) = (pieces[at], pieces[next])
    if a.rule != b.rule and a.values.overlaps(b.values) {
      has_pair(pairs, min(a.rule, b.rule), max(a.rule, b.rule))
    }
  }
}

proof fn order_is_ignored(a: [Piece], b: [Piece]) {
  require is_permutation(b, a)
  claim every rule: Int {
    every value: Int { has_piece(a, rule, value) == has_piece(b, rule, value) }
  }
}
