test "a rule follows its blockers, and theirs" {
  precedence = Precedence([BitSet(), BitSet(), BitSet.of([0]), BitSet.of([2]), BitSet.of([1, 3])])
  expect precedence.ancestors.map(set => set.list()) == [[], [], [0], [0, 2], [0, 1, 2, 3]]
}
