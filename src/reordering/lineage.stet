// Every rule's ancestors and descendants, for a list that has too many links to follow.

import bitset { BitSet }
import ../common/words { words_for }

// A set's words from number `first` on. Those before it are empty.
data Tail { first: Size = 0, words: List<u64> = [] }

pub type Lineage { pub readonly ancestors: List<BitSet>, descendants: List<Tail> }

pub fn Lineage.new(take ancestors: List<BitSet>) -> Lineage {
  claim identical(result.ancestors, old ancestors)

  Lineage { descendants: descendants_of(ancestors), ancestors }
}

// Marking the ancestors of 64 neighbors gives one word of every rule's descendants.
fn descendants_of(ancestors: [BitSet]) -> List<Tail> {
  var tails = List.filled(ancestors.size, Tail {})
  word_count = words_for(ancestors.size)
  for at, sets in ancestors.chunks(64).list() {
    var marks = List.filled(ancestors.size, u64(0))
    mark_members(sets.size, edit marks, (lane, word) => word_at(sets[lane], word))
    for rule, mark in marks {
      if mark == 0 { continue }
      edit tail = tails[rule]
      if tail.words.is_empty() {
        tail = Tail { first: at, words: List.filled(word_count - at, 0) }
      }

      tail.words[at - tail.first] = mark
    }
  }

  tails
}

// Sets bit k of the mark of each ancestor of `rules[k]`.
pub fn Lineage.mark_ancestors(self, rules: [u32], edit marks: [u64]) {
  mark_members(rules.size, edit marks, (lane, at) => word_at(@ancestors[rules[lane]], at))
}

// Sets bit k of the mark of each descendant of `rules[k]`.
pub fn Lineage.mark_descendants(self, rules: [u32], edit marks: [u64]) {
  mark_members(rules.size, edit marks, (lane, at) => {
    tail = @descendants[rules[lane]]
    tail.words.get(at - tail.first) else 0
  })
}

// A set's key is its words, up to the last that has a member.
fn word_at(set: BitSet, at: Size) -> u64 { set.key().get(at) else 0 }

// Each lane has a set, whose words `word_of` gives. Sets a lane's bit in the marks of its members.
inline fn mark_members(lane_count: Size, edit marks: [u64], word_of: fn(Size, Size) -> u64) {
  for at in 0..words_for(marks.size) {
    var square: [u64; 64] = [0; 64]
    for lane in 0..lane_count { square[lane] = word_of(lane, at) }
    if square.all(word => word == 0) { continue }
    transpose(edit square)
    for bit, edit mark in marks[64 * at..min(64 * at + 64, marks.size)] { mark |= square[bit] }
  }
}

// Swaps the rows and the columns of a square of bits, by swapping the corners of ever smaller ones.
fn transpose(edit square: [u64; 64]) {
  swap_corners(edit square, 32, 0x0000_0000_ffff_ffff)
  swap_corners(edit square, 16, 0x0000_ffff_0000_ffff)
  swap_corners(edit square, 8, 0x00ff_00ff_00ff_00ff)
  swap_corners(edit square, 4, 0x0f0f_0f0f_0f0f_0f0f)
  swap_corners(edit square, 2, 0x3333_3333_3333_3333)
  swap_corners(edit square, 1, 0x5555_5555_5555_5555)
}

// `low_bits` has the lower half of every `2 * side` bits.
inline fn swap_corners(edit square: [u64; 64], side: Size, low_bits: u64) {
  for first in 0..64 by 2 * side {
    for row in first..first + side {
      changes = ((square[row] >> side) ^ square[row + side]) & low_bits
      square[row] ^= changes <<% side
      square[row + side] ^= changes
    }
  }
}
