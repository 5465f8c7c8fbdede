import ./model { model_rows, small_switch }

type Capacity = Int where 0 <= it <= 20

test "a rule fits if the model's table of just that rule does" (seed: u32, capacity: Capacity) {
  (list, layout) = small_switch(seed, 8)
  conflicts = Conflicts.new(list)
  var catalog = Catalog<Int>.new(list, conflicts, layout, capacity)
  for position, rule in list.rules {
    catalog.look_up(u32(position))
    rows = model_rows(list.rules, layout, [position])
    if rule.hits > 0 and 1 <= rows.size <= capacity {
      expect catalog.standings[position] is :fits(_) and catalog.fewest_rows(position) == rows.size
    } else {
      expect catalog.standings[position] is :excluded
    }
  }
}
