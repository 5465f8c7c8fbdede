import random
import ../varied { edge_inputs, varied_list }
import ./model { drawn_layout, is_fair, model_rows, small_inputs, small_switch, try_in_turn }

type Capacity = Int where 0 <= it <= 24

test "a lookup gives what trying the rows in turn does" (seed: u32) {
  (list, layout) = small_switch(seed, 8)
  held: List<Size> = [1, 2, 4, 7]
  front = RowTable<Int>.new(layout, model_rows(list.rules, layout, held), held, 0)
  for input in small_inputs { expect front.lookup(input) == try_in_turn(front.rows, input) }
}

fn expect_good_rows(front: RowTable<Int>, list: RuleList<Int>, capacity: Size) {
  expect front.rows.size <= capacity
  expect front.rows == model_rows(list.rules, front.layout, front.held)
  expect front.held.is_sorted() and front.held.all(position => list.rules[position].hits > 0)
  answering = front.rows.filter(row => row.verdict is not :defer).flat_map(row => row.positions)
  expect front.held == Set.of(answering).keys()
  expect front.answered_hits == front.held.sum(position => list.rules[position].hits)
}

test "a table fits, and treats every input fairly" (seed: u32, capacity: Capacity) {
  (list, layout) = small_switch(seed, 8)
  front = row_table(list, layout, capacity)
  expect_good_rows(front, list, capacity)
  for input in small_inputs {
    expect is_fair(front.lookup(input), input, list.rules, layout, front.held)
  }
}

test "so does a table with wide fields or huge counts" (seed: u32, count: u8, capacity: u8) {
  list = varied_list(seed, count / 16)
  layout = drawn_layout(seed, list.field_count)
  front = row_table(list, layout, capacity / 4)
  expect_good_rows(front, list, capacity / 4)
  for input in edge_inputs(list, 30) {
    expect front.lookup(input) == try_in_turn(front.rows, input)
    expect is_fair(front.lookup(input), input, list.rules, layout, front.held)
  }
}

test "a table is worth any one rule that fits with its guards" (seed: u32, capacity: Capacity) {
  (list, layout) = small_switch(seed, 8)
  hits = row_table(list, layout, capacity).answered_hits
  for position, rule in list.rules {
    if 1 <= model_rows(list.rules, layout, [position]).size <= capacity { expect hits >= rule.hits }
  }
}

fn expect_all_held(seed: u32) {
  (list, layout) = small_switch(seed, 8)
  busy = List.filled_by(8, n => Size(n)).filter(position => list.rules[position].hits > 0)
  rows = model_rows(list.rules, layout, busy)
  expect row_table(list, layout, each(rows.size, Size.largest())).rows == rows
}

test "with just enough room, a table holds every rule that has hits" (seed: u32) {
  expect_all_held(seed)
}

test "even one whose row was first seen in another rule" { expect_all_held(1_916_298_764) }

// Releases every held rule, in a drawn order.
fn expect_good_releases(
  take front: RowTable<Int>,
  list: RuleList<Int>,
  inputs: [List<Int>],
  seed: u32,
) {
  var rng = random.new(seed), order = copy front.held
  rng.shuffle(edit order)
  for position in order {
    smaller = front.release(list, position)
    expect smaller.layout == front.layout
    expect smaller.held == front.held.filter(other => other != position)
    expect smaller.rows.filter(row => row.verdict is not :defer)
      == front.rows.filter(row => row.verdict is not :defer and row.positions != [position])
    expect_good_rows(smaller, list, front.rows.size)
    for input in inputs {
      expect is_fair(smaller.lookup(input), input, list.rules, front.layout, smaller.held)
    }

    front = smaller
  }
}

test "a release adds no row, and leaves the other rules just what they need" (
  seed: u32,
  capacity: Capacity,
) {
  (list, layout) = small_switch(seed, 8)
  inputs = small_inputs.map(input => copy input[..])
  expect_good_releases(row_table(list, layout, capacity), list, inputs, seed)
}

test "so does a release with wide fields or huge counts" (seed: u32, count: u8, capacity: u8) {
  list = varied_list(seed, count / 16)
  front = row_table(list, drawn_layout(seed, list.field_count), capacity / 4)
  expect_good_releases(front, list, edge_inputs(list, 30), seed)
}
