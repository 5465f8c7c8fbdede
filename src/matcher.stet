// An index that finds an input's first match without trying each rule. It serves full lists and
// front tables alike, and sees only their conditions.

import ./sieve { Sieve, sieve_size }
import ./values { Values }
import ./winners { Winners }

// A list this short is quicker to try rule by rule.
const most_scanned_rules = 4

// An index numbers its parts in 32 bits. A list with more ranges than this is tried rule by rule.
const most_indexed_ranges = 1 << 23

pub type Matcher = scan | one_field(Winners) | several_fields(List<Sieve>)

// `rows` has each rule's conditions.
pub fn Matcher.new(rows: [[Values]]) -> Matcher {
  range_count = rows.sum(row => row.sum(condition => max(condition.ranges.size, 1)))
  if rows.size <= most_scanned_rules or range_count > most_indexed_ranges { return :scan }
  if rows[0].size == 1 { return :one_field(Winners(rows)) }

  positions = List.filled_by(rows.size, position => u32(position))
  :several_fields(positions.chunks(sieve_size).map(chunk => Sieve(rows, chunk)))
}

// `matches` tries the input on the rule at one position, of which there are `count`.
pub inline fn Matcher.first_match(
  self,
  input: [Int],
  count: Size,
  matches: fn(Size) -> Bool,
) -> Size? {
  var position: Size = 0
  match self {
    :scan => {
      while position < count and not matches(position) { position += 1 }
    }
    :one_field(winners) => position = winners.first_match(input[0])
    :several_fields(sieves) => {
      position = count
      for sieve in sieves {
        if sieve.positions[0] >= position { break }
        position = sieve.first_match(input, position)
      }
    }
  }

  if position < count { position } else { none }
}
