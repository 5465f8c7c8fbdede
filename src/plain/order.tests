import bitset { BitSet }

// Five rules, of which 1 blocks 3, and 3 blocks 4.
fn sample() -> Order {
  Order(Precedence([BitSet(), BitSet(), BitSet(), BitSet.of([1]), BitSet.of([3])]))
}

test "a rule that moves forward pushes its ancestors ahead of it" {
  (to, expected) = each((0, [1, 3, 4, 0, 2]), (2, [0, 1, 3, 4, 2]), (4, [0, 1, 2, 3, 4]))
  var order = sample()
  order.move_forward(4, to)
  expect order.rules == expected
}

test "a rule that moves back pushes its descendants behind it" {
  (to, expected) = each((1, [0, 1, 2, 3, 4]), (2, [0, 2, 1, 3, 4]), (4, [0, 2, 1, 3, 4]))
  var order = sample()
  order.move_back(1, to)
  expect order.rules == expected
}
