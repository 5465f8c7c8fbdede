import ../rules { RuleList }
import ../values { Values }
import ./model { is_fair, model_rows, small_inputs, small_switch, try_in_turn }

test "any rules get the model's rows, which answer all that they should and nothing wrongly" (
  seed: u32,
  chosen: u8,
) {
  (list, layout) = small_switch(seed, 8)
  held = List.filled_by(8, n => Size(n)).filter(n => (chosen >> n) & 1 == 1)
  rows = write_rows(list.rules, Conflicts.new(list), layout, held)
  expect rows == model_rows(list.rules, layout, held)
  for input in small_inputs {
    expect is_fair(try_in_turn(rows, input), input, list.rules, layout, held)
  }
}

test "blockers and held rules share an equal guard" {
  list = RuleList<Int>.new(1, [
    Rule { conditions: [Values.one_of([3, 200])], outcome: 0, hits: 0 },
    Rule { conditions: [Values.between(0, 3)], outcome: 1, hits: 1 },
    Rule { conditions: [Values.one_of([3, 6])], outcome: 0, hits: 0 },
    Rule { conditions: [Values.between(0, 7)], outcome: 1, hits: 1 },
  ])

  rows = write_rows(list.rules, Conflicts.new(list), [Field { bits: 8, kind: :prefix }], [1, 3])
  expect rows.map(row => row.ranges[0].low) == [3, 0, 6, 0]
  expect rows.map(row => row.positions) == [[0, 2], [1], [2], [3]]
}
