import random
import ../conflicts/conflicts { Conflicts }
import ./catalog { Catalog }
import ./model { model_rows, small_switch }

test "a draft counts just the model's rows, in whatever order its rules are added" (
  seed: u32,
  is_indexed: Bool,
) {
  (list, layout) = small_switch(seed, 8)
  conflicts = Conflicts.new(list)
  var catalog = Catalog<Int>.new(list, conflicts, layout, 1000), draft = Draft(1000)
  var rng = random.new(seed), order = copy catalog.busiest_first
  rng.shuffle(edit order)
  if is_indexed { catalog.index_rules(1) }
  for rule in order {
    catalog.look_up(rule)
    own = catalog.own_regions(rule)
    :fits(needs) = catalog.standings[rule] else panic("there's room for every rule")
    draft.add(rule, catalog.loads[rule], needs.guards, own)
    expect draft.room == 1000 - model_rows(list.rules, layout, draft.held.list()).size
  }
}
