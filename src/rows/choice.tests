import ../conflicts/conflicts { Conflicts }
import ../rules { RuleList }
import ./layout { Field }
import ./model { small_switch }
import ./row_table { row_table }
import ./writing { write_rows }

// The hits of the best table, found by trying every set of rules.
fn most_hits(list: RuleList<Int>, layout: [Field], capacity: Size) -> Int {
  conflicts = Conflicts.new(list)
  possible = row_table(list, layout, Size.largest()).held
  var most = 0
  for chosen in 0..1 << list.rules.size {
    held = possible.filter(position => (chosen >> position) & 1 == 1)
    hits = held.sum(position => list.rules[position].hits)
    if hits > most and write_rows(list.rules, conflicts, layout, held).size <= capacity {
      most = hits
    }
  }

  most
}

test "short lists mostly get the best choice there is" {
  var best_count = 0, total = 0, best_total = 0
  for seed in 0..200 {
    ((list, layout), capacity) = (small_switch(seed, 10), 1 + seed % 16)
    (hits, most) =
      (row_table(list, layout, capacity).answered_hits, most_hits(list, layout, capacity))
    expect most * 70 / 100 <= hits <= most
    best_count += Int(hits == most)
    (total, best_total) = (total + hits, best_total + most)
  }

  expect best_count >= 180 and total >= best_total * 99 / 100
}

test "indexing the large rules changes no choice, whenever it's done" (
  seed: u32,
  capacity: u8,
  earlier: u8,
) {
  (list, layout) = small_switch(seed, 30)
  conflicts = Conflicts.new(list)
  var listed = Catalog<Int>.new(list, conflicts, layout, capacity / 4)
  for rule in 0..earlier % 8 { listed.look_up(u32(4 * rule)) }
  var indexed = copy listed
  indexed.index_rules(1)
  expect choose(indexed) == choose(listed)

  for rule in 0..30 {
    listed.look_up(u32(rule))
    indexed.look_up(u32(rule))
  }

  expect indexed.use_count() == listed.use_count()
}
