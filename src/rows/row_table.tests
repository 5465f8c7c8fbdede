import ./model { model_rows, small_inputs, small_switch, try_in_turn }

test "a lookup gives what trying the rows in turn does" (seed: u32) {
  (list, layout) = small_switch(seed, 8)
  held: List<Size> = [1, 2, 4, 7]
  front = RowTable<Int>.new(layout, model_rows(list.rules, layout, held), held, 0)
  for input in small_inputs { expect front.lookup(input) == try_in_turn(front.rows, input) }
}
