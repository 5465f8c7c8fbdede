// An index that finds an input's first match without trying each rule. It serves full lists and
// tables alike, and sees only their conditions.

import ../common/words { is_listed }
import ../values { Values }
import ./indexing { Matchable, ascend, have_fields, is_match, matches_at, patterns_of }
import ./layer { Layer, layer_of }
import ./outline { Packing }
import ./sieve { Sieve, sieve_finds_first, sieve_size }
import ./winners { Winners }

// A list this short is quicker to try rule by rule.
const most_scanned_rules = 4

// An index numbers its parts in 32 bits. A list with more ranges than this is tried rule by rule.
const most_indexed_ranges = 1 << 23

// Fields are ranked on a sample of about this many rules.
const sample_size = 256

// A layer is only worth searching if it takes one in this many of the rules that are left.
const layer_share = 4

pub type Matcher = scan | one_field(Winners) | several_fields(List<Layer>, List<Sieve>)

pub fn Matcher.new<R: Matchable>(items: [R]) -> Matcher {
  claim result.indexes(patterns_of(items))

  patterns = items.map(item => item.pattern())
  range_count = patterns.sum(pattern => pattern.sum(condition => max(condition.ranges.size, 1)))
  if patterns.size <= most_scanned_rules or range_count > most_indexed_ranges { return :scan }
  if patterns[0].size == 1 { :one_field(Winners(patterns)) } else { layers_and_sieves(patterns) }
}

// Files rules in layers, until the rest fit in one sieve or no field suits them.
fn layers_and_sieves(patterns: [[Values]]) -> Matcher {
  claim result.indexes(patterns)

  var layers = List<Layer>(), rest = List.filled_by(patterns.size, position => u32(position))
  var unsuitable = Set<Size>()
  while rest.size > sieve_size {
    invariant every position in 0..patterns.size {
      is_in_layers(layers, position) or is_listed(rest, position)
    }

    (layer, others) = next_layer(patterns, rest, edit unsuitable) else break
    layers.push(layer)
    rest = others
  }

  :several_fields(layers, sieves_of(patterns, rest))
}

// Returns a layer for the first field that suits these rules, and the positions that it leaves out.
// A field that doesn't suit them isn't tried again.
fn next_layer(
  patterns: [[Values]],
  positions: [u32],
  edit unsuitable: Set<Size>,
) -> (Layer, List<u32>)? {
  proved require ascend(positions)
  claim if result is some((layer, others)) {
    layer.indexes(patterns)
      and ascend(others)
      and (every position in positions { layer.has(position) or others.has(position) })
      and every position in others { positions.has(position) }
  }

  sample = positions.chunks(positions.size.ceil_div(sample_size)).map(chunk => patterns[chunk[0]])
  fields = most_varied_first(sample)
  if fields.is_empty() { return none }
  packing = Packing(sample, fields)
  for field in fields {
    if unsuitable.has(field) { continue }
    (layer, others) = layer_of(patterns, positions, field, packing)
    if positions.size - others.size >= positions.size / layer_share { return (layer, others) }
    unsuitable.add(field)
  }

  none
}

fn sieves_of(patterns: [[Values]], positions: [u32]) -> List<Sieve> {
  proved require ascend(positions) and every position in positions { position < patterns.size }
  claim are_in_order(result) and every sieve in result { sieve.indexes(patterns) }
  claim every position in positions { is_in_sieves(result, position) }

  var sieves = List<Sieve>(), done: Size = 0
  while done < positions.size {
    invariant every sieve in sieves {
      done == positions.size or sieve.positions[0] < positions[done]
    }

    end = min(done + sieve_size, positions.size)
    sieves.push(Sieve(patterns, positions[done..end]))
    done = end
  }

  sieves
}

fn most_varied_first(sample: [[Values]]) -> List<Size> {
  fields = List.filled_by(sample[0].size, field => Size(field))
  varieties = fields.map(
    field => Set.of(sample.filter_map(pattern => pattern[field].ranges.first()?.low)).size
  )
  fields.sorted_by(field => -varieties[field])
}

// `items` are the ones that the index was made from.
pub inline fn Matcher.first_match<R: Matchable>(self, items: [R], input: [Int]) -> Size? {
  spec patterns = patterns_of(items)

  claim if @indexes(patterns) and have_fields(patterns, input.size) {
    is_first(patterns, input, result else items.size)
  }

  claim result != items.size

  var position: Size = 0
  match self {
    :scan => {
      while position < items.size and not matches_at(items, position, input) { position += 1 }
    }
    :one_field(winners) => position = winners.first_match(input[0])
    :several_fields(layers, sieves) => position = first_in(layers, sieves, items, input)
  }

  if position < items.size { position } else { none }
}

simd fn first_in<R: Matchable>(layers: [Layer], sieves: [Sieve], items: [R], input: [Int]) -> Size {
  spec patterns = patterns_of(items)
  spec is_sound = index_all(layers, sieves, patterns) and have_fields(patterns, input.size)

  claim if is_sound { is_first(patterns, input, result) }

  var first = items.size
  for at, layer in layers {
    invariant every position in 0..first {
      if is_sound and is_match(patterns, position, input) {
        not is_in_layers(layers[..at], position)
      }
    }

    first = layer.first_match(items, input, first)
  }

  for at, sieve in sieves {
    invariant if is_sound { first == items.size or is_match(patterns, first, input) }
    invariant every position in 0..first {
      if is_sound and is_match(patterns, position, input) { is_in_sieves(sieves[at..], position) }
    }

    // Trying one sieve is quicker than waiting for the layers' answer, to see if it's needed.
    if at > 0 and sieve.positions[0] >= first { break }
    spec limit = first
    first = sieve.first_match(input, first)
    proof if is_sound { sieve_finds_first(sieve, patterns, input, limit, first) }
  }

  first
}

pub spec fn Matcher.indexes(self, patterns: [[Values]]) -> Bool {
  opaque

  match self {
    :scan => true
    :one_field(winners) => patterns.size > 0 and patterns[0].size == 1 and winners.index(patterns)
    :several_fields(layers, sieves) => index_all(layers, sieves, patterns)
  }
}

// `found` is the first rule that matches, or else the number of rules.
pub spec fn is_first(patterns: [[Values]], input: [Int], found: Int) -> Bool {
  (found == patterns.size or is_match(patterns, found, input))
    and every earlier in 0..found { not is_match(patterns, earlier, input) }
}

spec fn index_all(layers: [Layer], sieves: [Sieve], patterns: [[Values]]) -> Bool {
  (every layer in layers { layer.indexes(patterns) })
    and (every sieve in sieves { sieve.indexes(patterns) })
    and are_in_order(sieves)
    and every position in 0..patterns.size {
      is_in_layers(layers, position) or is_in_sieves(sieves, position)
    }
}

spec fn is_in_layers(layers: [Layer], position: Int) -> Bool {
  any layer in layers { layer.has(position) }
}

spec fn is_in_sieves(sieves: [Sieve], position: Int) -> Bool {
  any sieve in sieves { is_listed(sieve.positions, position) }
}

spec fn are_in_order(sieves: [Sieve]) -> Bool {
  (every sieve in sieves { sieve.positions.size > 0 and ascend(sieve.positions) })
    and every later in 0..sieves.size {
      every earlier in 0..later { sieves[earlier].positions[0] < sieves[later].positions[0] }
    }
}
