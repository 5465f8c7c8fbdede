// Sets of rules as slices of 64-bit words. Unlike BitSets, many of these can share one list, and an
// operation can cover just a part of one.

import masks { clear_first_set_bit }

pub fn words_for(count: Size) -> Size { count.ceil_div(64) }

pub fn bit_of(rule: Size) -> u64 { u64(1) << (rule % 64) }

pub inline fn set_bit(edit words: [u64], rule: Size) { words[rule / 64] |= bit_of(rule) }

pub inline fn unite(edit words: [u64], other: [u64]) {
  require other.size == words.size

  for at in 0..words.size { words[at] |= other[at] }
}

// Visits the set bits of a word from the lowest up.
pub inline fn each_bit(word: u64, visit: fn(Size)) {
  var left = word
  while left != 0 {
    visit(left.trailing_zeros())
    left = clear_first_set_bit(left)
  }
}
