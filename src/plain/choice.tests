import bitset { BitSet }

// Each rule is a family of its own, so each blocker needs its own guard.
fn chosen(blockers: [List<Size>], hits: [Count], capacity: Size) -> List<Size> {
  families = List.filled_by(hits.size, rule => Size(rule))
  fill(Plan(blockers.map(rules => BitSet.of(rules)), families, capacity), hits).answers.sorted()
}

test "the busiest rules are chosen, and the earlier one wins a tie" {
  expect chosen([[], [], [], []], [5, 1, 9, 5], 2) == [0, 2]
}

test "a rule with no hits takes up no room" { expect chosen([[], []], [0, 1], 2) == [1] }

test "a rule pays for its guards" {
  expect chosen([[], [], [0, 1], [], [], []], [0, 0, 29, 10, 10, 10], 3) == [3, 4, 5]
}

test "one small rule doesn't crowd out a much busier one" {
  expect chosen([[], [], [0, 1], []], [0, 0, 29, 10], 3) == [0, 1, 2]
}

test "a guard cuts a long chain of blockers short" {
  expect chosen([[], [0], [1], [2], [3]], [1, 1, 1, 1, 90], 2) == [4]
}

test "a guard that's already there makes other rules cheaper" {
  expect chosen([[], [0], [1], [1], []], [0, 0, 50, 30, 20], 3) == [2, 3]
}
