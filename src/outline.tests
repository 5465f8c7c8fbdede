import ./varied { edge_inputs, key_edges, varied_list }

test "an outline fits all that its rule matches, and nothing else if it's exact" (seed: u32) {
  list = varied_list(seed, 8)
  if list.field_count == 0 { return }
  rows = list.rules.map(rule => rule.conditions[..])
  layout = Layout(rows, List.filled_by(list.field_count, field => Size(field)))
  for input in edge_inputs(list, 20) {
    keys = layout.keys_of(input) else continue
    for rule in list.rules {
      outline = layout.outline_of(rule.conditions, 0)
      fits = layout.fits(outline, keys)
      expect fits == rule.matches(input) or (fits and not outline.is_exact)
    }
  }
}

test "only values of 32 bits have keys" {
  layout = Layout([], [0])
  expect layout.keys_of([each(0, 0xffff_ffff)]) is not none
  expect layout.keys_of([each(-1, 1 << 32, Int.min_value())]) is none
}

test "a range at the edge of 32 bits keeps all of its keys, and gains none" {
  layout = Layout([], [0])
  for at, low in key_edges {
    for high in key_edges[at..] {
      outline = layout.outline_of([Values.between(low, high)], 0)
      for value in key_edges {
        keys = layout.keys_of([value]) else continue
        expect layout.fits(outline, keys) == (low <= value <= high)
      }
    }
  }
}
