import ./samples { Sketch, all_inputs, list_of, model_conflict, model_outcome, span, spans }

test "a busy rule moves forward, along with the rule that has to precede it" {
  list =
    spans([span(20, 29, :log, hits: 3), span(5, 5, :deny, hits: 1), span(0, 9, :allow, hits: 90)])
  reordered = reorder(list)
  expect reordered.positions == [1, 2, 0]
  expect list.estimated_cost() == 275 and reordered.list.estimated_cost() == 190
}

test "a busy rule stays where it is if its blocker costs too much to bring along" {
  list =
    spans([span(20, 29, :log, hits: 3), span(5, 5, :deny, cost: 50), span(0, 9, :allow, hits: 90)])
  expect reorder(list).positions == [0, 1, 2]
}

test "overlapping rules with the same outcome may swap" {
  expect reorder(spans([span(5, 5, :allow, hits: 1), span(0, 9, :allow, hits: 2)])).positions
    == [1, 0]
}

test "rules that tie keep their order" {
  (hits, cost) = (each(0, 7), each(0, 3))
  expect reorder(spans(List.filled_by(4, n => span(n, n, :allow, hits, cost)))).positions
    == [0, 1, 2, 3]
}

expect reorder(spans([])).positions == []

test "the largest counts and costs are compared exactly" {
  half = Int.max_value() / 2
  list = spans([span(1, 1, :deny, half, half + 1), span(2, 2, :allow, half + 1, half)])
  expect reorder(list).positions == [1, 0]
}

test "no outcome changes, no conflict swaps and no rule is lost" (sketches: List<Sketch>) {
  list = list_of(sketches)
  reordered = reorder(list)
  expect reordered.list.estimated_cost() <= list.estimated_cost()
  expect reordered.positions.sorted() == List.filled_by(sketches.size, n => Size(n))
  for input in all_inputs {
    expect reordered.list.decide(input) == model_outcome(sketches, input)
  }

  for place, position in reordered.positions {
    expect reordered.list.rules[place] == list.rules[position]
    for above in reordered.positions[..place] {
      expect above < position or not model_conflict(sketches[above], sketches[position])
    }
  }
}

test "rules that don't conflict are sorted by hits per cost" (sketches: List<Sketch>) {
  rules = reorder(list_of(sketches.map(sketch => Sketch { ..sketch, action: :allow }))).list.rules
  for place, rule in rules {
    expect rules[..place].all(above => above.hits * rule.cost >= rule.hits * above.cost)
  }
}
