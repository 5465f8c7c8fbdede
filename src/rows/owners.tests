import ./model { model_regions, small_switch }

fn finds_each_owner(rules: [Rule<Int>], layout: [Field], filed: [u32]) -> Bool {
  regions = rules.map(rule => model_regions(layout, rule.conditions))
  owners = Owners(rules, layout, filed)
  regions.flat_map(own => own).all(region => {
    owners.of(region, rules, layout).sorted() == filed.filter(rule => regions[rule].has(region))
  })
}

test "a region's owners are the filed rules that have it in the model" (seed: u32) {
  (list, layout) = small_switch(seed, 8)
  expect finds_each_owner(list.rules, layout, [0, 1, 3, 4, 5, 7])
}

test "a rule that's filed under a whole field is found too" {
  rules = List.filled_by(4, n => {
    ranges = List.filled_by(1 + 3 * n, k => Range { low: 4096 * k + 1 + n, high: 4096 * k + 4094 })
    Rule { conditions: [Values.of_ranges(ranges)], outcome: 0, hits: 1 }
  })

  expect finds_each_owner(rules, [Field { bits: 16, kind: :prefix }], [0, 1, 2, 3])
}
