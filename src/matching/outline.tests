import ../varied { edge_inputs, key_edges, varied_list }

test "an outline fits all that its rule matches, and nothing else if it's exact" (seed: u32) {
  list = varied_list(seed, 8)
  if list.field_count == 0 { return }
  patterns = list.rules.map(rule => rule.conditions[..])
  packing = Packing(patterns, List.filled_by(list.field_count, field => Size(field)))
  for input in edge_inputs(list, 20) {
    keys = packing.keys_of(input) else continue
    for rule in list.rules {
      outline = packing.outline_of(rule.conditions, 0)
      fits = packing.fits(outline, keys)
      expect fits == rule.matches(input) or (fits and not outline.is_exact)
    }
  }
}

test "only values of 32 bits have keys" {
  packing = Packing([], [0])
  expect packing.keys_of([each(0, 0xffff_ffff)]) is not none
  expect packing.keys_of([each(-1, 1 << 32, Int.min_value())]) is none
}

test "a range at the edge of 32 bits keeps all of its keys, and gains none" {
  packing = Packing([], [0])
  for at, low in key_edges {
    for high in key_edges[at..] {
      outline = packing.outline_of([Values.between(low, high)], 0)
      for value in key_edges {
        keys = packing.keys_of([value]) else continue
        expect packing.fits(outline, keys) == (low <= value <= high)
      }
    }
  }
}
