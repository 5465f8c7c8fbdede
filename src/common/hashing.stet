// A quick hash of some numbers, for where a Map would need a key to be built from them.

// Returns the hash with one more value mixed in.
pub fn mixed(hash: u64, value: Int) -> u64 {
  product = (hash +% u64.wrap(value)) *% 0x9e37_79b9_7f4a_7c15
  product ^ (product >> 32)
}
