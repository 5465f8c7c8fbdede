// Sets of rules as slices of 64-bit words. Unlike BitSets, many of these can share one list, and an
// operation can cover just a part of one.

import bitset { BitSet }
import masks { clear_first_set_bit, first_set_bit }

pub fn words_for(count: Size) -> Size { count.ceil_div(64) }

// Returns an empty set with room for this many rules.
pub fn no_rules(count: Size) -> List<u64> {
  claim result.size == words_for(count) and is_clear(result)

  List.filled(words_for(count), u64(0))
}

pub fn bit_of(rule: Size) -> u64 {
  claim every bit in 0..64 { has_bit(result, bit) == (bit == rule % 64) }

  u64(1) << (rule % 64)
}

pub inline fn set_bit(edit words: [u64], rule: Size) {
  claim every other: Int {
    is_in(words, other) == (other == rule or is_in(old words, other))
  }

  words[rule / 64] |= bit_of(rule)
}

pub inline fn clear_bit(edit words: [u64], rule: Size) {
  claim every other: Int {
    is_in(words, other) == (other != rule and is_in(old words, other))
  }

  words[rule / 64] &= ~bit_of(rule)
}

pub inline fn flip_bit(edit words: [u64], rule: Size) {
  claim every other: Int {
    is_in(words, other) == ((other == rule) != is_in(old words, other))
  }

  words[rule / 64] ^= bit_of(rule)
}

// `other` may have fewer words.
pub inline fn unite(edit words: [u64], other: [u64]) {
  require other.size <= words.size
  claim every rule: Int {
    is_in(words, rule) == (is_in(old words, rule) or is_in(other, rule))
  }

  for at in 0..other.size { words[at] |= other[at] }
}

// `other` may have more words, which are left out.
pub inline fn unite_start(edit words: [u64], other: [u64]) {
  claim every rule in 0..64 * words.size {
    is_in(words, rule) == (is_in(old words, rule) or is_in(other, rule))
  }

  unite(edit words, other[..words.size])
}

pub inline fn subtract(edit words: [u64], other: [u64]) {
  require other.size == words.size
  claim every rule: Int {
    is_in(words, rule) == (is_in(old words, rule) and not is_in(other, rule))
  }

  for at in 0..words.size { words[at] &= ~other[at] }
}

// Returns a set's rule, if it has just one.
pub inline fn only_rule(words: [u64]) -> Size? {
  claim if result is some(only) {
    every rule: Int { is_in(words, rule) == (rule == only) }
  }

  at = try words.find_where(word => word != 0)
  if clear_first_set_bit(words[at]) != 0 or words[at + 1..].any(word => word != 0) { return none }
  64 * at + first_set_bit(words[at])
}

pub inline fn flip_all(edit words: [u64], other: [u64]) {
  require other.size == words.size
  claim every rule: Int {
    is_in(words, rule) == (is_in(old words, rule) != is_in(other, rule))
  }

  for at in 0..words.size { words[at] ^= other[at] }
}

// Keeps only the rules that `other` has, and clears that. Returns false if none is left.
pub inline fn intersect_and_clear(edit words: [u64], edit other: [u64]) -> Bool {
  require other.size == words.size
  claim every rule: Int {
    is_in(words, rule) == (is_in(old words, rule) and is_in(old other, rule))
  }

  claim is_clear(other) and (result or is_clear(words))

  var any_left: u64 = 0
  for at in 0..words.size {
    invariant every done in 0..at { any_left != 0 or words[done] == 0 }
    invariant every done in 0..at {
      other[done] == 0 and words[done] == (old words)[done] & (old other)[done]
    }

    words[at] &= other[at]
    any_left |= words[at]
    other[at] = 0
  }

  any_left != 0
}

// Returns the rules of a set that come before `end`, in as few words as that takes.
pub fn rules_before(words: [u64], end: Size) -> List<u64> {
  claim every rule: Int { is_in(result, rule) == (rule < end and is_in(words, rule)) }

  var before = copy words[..words_for(end)]
  if end % 64 != 0 { before[end / 64] = low_bits(before[end / 64], end % 64) }
  before
}

fn low_bits(word: u64, count: Size) -> u64 {
  claim every bit in 0..64 { has_bit(result, bit) == (bit < count and has_bit(word, bit)) }

  word & ((u64(1) << count) - 1)
}

// Visits the set bits of a word from the lowest up.
pub inline fn each_bit(word: u64, visit: fn(Size)) {
  var left = word
  while left != 0 {
    visit(left.trailing_zeros())
    left = clear_first_set_bit(left)
  }
}

// Appends the rules that word number `at` of a set has, in order.
pub inline fn list_word(edit rules: List<u32>, at: Size, word: u64) {
  claim every rule: Int {
    is_listed(rules, rule) == (is_listed(old rules, rule) or has_bit(word, rule - 64 * at))
  }

  var left = word
  while left != 0 {
    invariant every bit in 0..64 { has_bit(word, bit) or not has_bit(left, bit) }
    invariant every rule: Int {
      is_listed(rules, rule)
        == (is_listed(old rules, rule)
          or (has_bit(word, rule - 64 * at) and not has_bit(left, rule - 64 * at)))
    }

    rules.push(u32(64 * at + first_set_bit(left)))
    left = clear_first_set_bit(left)
  }
}

pub fn list_of_rules(words: [u64]) -> List<u32> {
  claim every rule: Int { is_listed(result, rule) == is_in(words, rule) }

  var rules = List<u32>()
  for at, word in words { list_word(edit rules, at, word) }

  rules
}

pub fn bit_set_of(take words: List<u64>) -> BitSet {
  claim every rule: Int { result.has(rule) == is_in(old words, rule) }

  words.shrink_to_fit()
  BitSet.of_words(words)
}

pub spec fn is_in(words: [u64], rule: Int) -> Bool {
  opaque

  claim if result { 0 <= rule < 64 * words.size }

  0 <= rule < 64 * words.size and has_bit(words[rule / 64], rule % 64)
}

pub spec fn is_listed(rules: [u32], rule: Int) -> Bool {
  any listed in rules { listed == rule }
}

pub spec fn is_clear(words: [u64]) -> Bool {
  every rule: Int { not is_in(words, rule) }
}

pub proof fn first_words(words: [u64], count: Int) {
  require 0 <= count <= words.size
  claim every rule: Int {
    is_in(words[..count], rule) == (rule < 64 * count and is_in(words, rule))
  }
}
