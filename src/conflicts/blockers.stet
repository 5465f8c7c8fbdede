// One rule's blockers, in memory that follows their number.

import bitset { BitSet }
import ../common/words { bit_set_of, is_in, is_listed, list_of_rules }

// The positions of the earlier rules that conflict with one rule.
pub type Blockers { positions: Positions }
  claim if @positions is :few(listed) { ascend(listed) }

// A BitSet has a bit for every rule up to its last, so it only suits a rule with many blockers.
type Positions = few(List<u32>) | many(BitSet)

internal fn Blockers.of(take positions: List<u32>) -> Blockers {
  claim every position: Int { result.has(position) == is_listed(old positions, position) }

  positions.sort()
  positions.dedup()
  positions.shrink_to_fit()
  Blockers { positions: :few(positions) }
}

internal fn Blockers.of_words(take words: List<u64>) -> Blockers {
  claim every position: Int { result.has(position) == is_in(old words, position) }

  words.truncate((words.find_last_where(word => word != 0) else -1) + 1)
  if is_sparse(words) { return Blockers.of(list_of_rules(words)) }
  Blockers { positions: :many(bit_set_of(words)) }
}

// There are fewer blockers than words.
fn is_sparse(words: [u64]) -> Bool {
  var count = 0
  for word in words {
    count += word.count_ones()
    if count >= words.size { return false }
  }

  true
}

pub fn Blockers.has(self, position: Int) -> Bool {
  match @positions {
    :few(listed) => listed.get(listed.partition_point(other => other < position)) is some(found)
      and found == position
    :many(bits) => bits.has(position)
  }
}

pub fn Blockers.count(self) -> Size {
  match @positions {
    :few(listed) => listed.size
    :many(bits) => bits.count()
  }
}

pub fn Blockers.is_empty(self) -> Bool {
  match @positions {
    :few(listed) => listed.is_empty()
    :many(bits) => bits.is_empty()
  }
}

// Returns the positions in ascending order.
pub fn Blockers.list(self) -> List<Size> {
  claim every position: Int {
    @has(position) == any found in result { found == position }
  }

  claim every later in 0..result.size {
    every earlier in 0..later { result[earlier] < result[later] }
  }

  match @positions {
    :few(listed) => listed.map(position => Size(position))
    :many(bits) => bits.list()
  }
}

spec fn ascend(positions: [u32]) -> Bool {
  every later in 0..positions.size {
    every earlier in 0..later { positions[earlier] < positions[later] }
  }
}
