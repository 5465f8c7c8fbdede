// Calls the package as its users do.

import busyrules {
  Field, Range, Rule, RuleList, Values, find_blockers, front_table, reorder, row_table,
}

test "the example in README.md, with text for outcomes" {
  list = RuleList<Text>.new(1, [
    Rule { conditions: [Values.exactly(8080)], outcome: "allow", hits: 30 },
    Rule { conditions: [Values.one_of([21, 23])], outcome: "deny", hits: 5, cost: 2 },
    Rule { conditions: [Values.exactly(25)], outcome: "deny", hits: 1 },
    Rule { conditions: [Values.between(0, 1023)], outcome: "allow", hits: 900 },
  ])

  expect find_blockers(list)[3].list() == [1, 2]
  reordered = reorder(list)
  expect reordered.positions == [1, 2, 3, 0]
  expect list.estimated_cost() == 4549 and reordered.list.estimated_cost() == 3763
  front = front_table(list, 2)
  expect front.lookup([443]) == :answer("allow") and front.lookup([23]) == :defer
}

test "the row table in README.md" {
  list = RuleList<Text>.new(1, [
    Rule { conditions: [Values.one_of([23, 8080])], outcome: "deny", hits: 5 },
    Rule { conditions: [Values.between(0, 1535)], outcome: "allow", hits: 900 },
  ])

  front = row_table(list, [Field { bits: 16, kind: :prefix }], 3)
  expect front.rows.map(row => row.ranges[0].low) == [23, 0, 1024]
  expect front.rows.filter_map(row => front.prefix_length(row, 0)) == [16, 6, 7]
  expect front.held == [1] and front.answered_hits == 900
  expect front.lookup([443]) == :answer("allow") and front.lookup([23]) == :defer
  smaller = front.release(list, 1)
  expect smaller.rows.is_empty() and smaller.held.is_empty()
}

test "with no fields, every rule overlaps every other" {
  list = RuleList<Int>.new(0, List.filled_by(3, n => Rule { conditions: [], outcome: n, hits: n }))
  expect reorder(list).positions == [0, 1, 2]
  expect front_table(list, 3).lookup([]) == :answer(0)
}

test "the largest values, counts and costs pass through every call" {
  most = Int.max_value()
  top = Values.of_ranges([Range { low: most - 1, high: most }])
  list = RuleList<Int>.new(1, [
    Rule { conditions: [Values.exactly(0)], outcome: 1, hits: 0, cost: most - 2 },
    Rule { conditions: [top], outcome: 0, hits: 1 },
    Rule { conditions: [Values.exactly(Int.min_value())], outcome: 0, hits: 0 },
    Rule { conditions: [Values.anything()], outcome: 1, hits: most - 1, cost: 0 },
  ])

  expect reorder(list).positions == [1, 2, 3, 0]
  front = front_table(list, 2)
  expect front.lookup([0]) == :answer(1) and front.lookup([most]) == :defer
  expect front_table(list, 3).answered_hits == most
}

test "lists and tables can be compared, and used as keys" {
  rules = List.filled_by(9, n => Rule { conditions: [Values.exactly(n)], outcome: n, hits: n })
  list = RuleList<Int>.new(1, rules)
  expect list == RuleList<Int>.new(1, rules) and list != reorder(list).list
  expect Set.of([list, list]).size == 1
  expect Set.of([front_table(list, 6), front_table(list, 6), front_table(list, 7)]).size == 2
}
