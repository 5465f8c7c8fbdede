// An index that finds an input's first match without trying each rule. It serves full lists and
// front tables alike, and sees only their conditions.

import ./indexing { ascend }
import ./layer { Layer, layer_of }
import ./outline { Layout }
import ./sieve { Sieve, sieve_size }
import ./values { Values }
import ./winners { Winners }

// A list this short is quicker to try rule by rule.
const most_scanned_rules = 4

// An index numbers its parts in 32 bits. A list with more ranges than this is tried rule by rule.
const most_indexed_ranges = 1 << 23

// Fields are ranked on a sample of about this many rules.
const sample_size = 256

// A layer is only worth searching if it takes one in this many of the rules that are left.
const layer_share = 4

pub type Matcher = scan | one_field(Winners) | several_fields(List<Layer>, List<Sieve>)

// `rows` has each rule's conditions.
pub fn Matcher.new(rows: [[Values]]) -> Matcher {
  range_count = rows.sum(row => row.sum(condition => max(condition.ranges.size, 1)))
  if rows.size <= most_scanned_rules or range_count > most_indexed_ranges { return :scan }
  if rows[0].size == 1 { :one_field(Winners(rows)) } else { layers_and_sieves(rows) }
}

// Files rules in layers, until the rest fit in one sieve or no field suits them.
fn layers_and_sieves(rows: [[Values]]) -> Matcher {
  var layers = List<Layer>(), rest = List.filled_by(rows.size, position => u32(position))
  var unsuitable = Set<Size>()
  while rest.size > sieve_size {
    invariant ascend(rest)

    sample = rest.chunks(rest.size.ceil_div(sample_size)).map(chunk => rows[chunk[0]])
    fields = most_varied_first(sample)
    field = fields.first_where(field => not unsuitable.has(field)) else break
    (layer, others) = layer_of(rows, rest, field, Layout(sample, fields))
    if rest.size - others.size < rest.size / layer_share {
      unsuitable.add(field)
    } else {
      layers.push(layer)
      rest = others
    }
  }

  :several_fields(layers, rest.chunks(sieve_size).map(chunk => Sieve(rows, chunk)))
}

fn most_varied_first(sample: [[Values]]) -> List<Size> {
  fields = List.filled_by(sample[0].size, field => Size(field))
  varieties =
    fields.map(field => Set.of(sample.filter_map(row => row[field].ranges.first()?.low)).size)
  fields.sorted_by(field => -varieties[field])
}

// `matches` tries the input on the rule at one position, of which there are `count`.
pub inline fn Matcher.first_match(
  self,
  input: [Int],
  count: Size,
  matches: fn(Size) -> Bool,
) -> Size? {
  var position: Size = 0
  match self {
    :scan => {
      while position < count and not matches(position) { position += 1 }
    }
    :one_field(winners) => position = winners.first_match(input[0])
    :several_fields(layers, sieves) => position = first_in(layers, sieves, input, count, matches)
  }

  if position < count { position } else { none }
}

simd fn first_in(
  layers: [Layer],
  sieves: [Sieve],
  input: [Int],
  count: Size,
  matches: fn(Size) -> Bool,
) -> Size {
  var first = count
  for layer in layers { first = layer.first_match(input, first, matches) }
  for at, sieve in sieves {
    // Trying one sieve is quicker than waiting for the layers' answer, to see if it's needed.
    if at > 0 and sieve.positions[0] >= first { break }
    first = sieve.first_match(input, first)
  }

  first
}
