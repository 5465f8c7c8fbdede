import ./samples { Action, Sketch, all_inputs, list_of, model_outcome, span, spans }

test "the first rule that matches decides" {
  list = spans([span(5, 5, :deny), span(0, 9, :allow)])
  expect list.decide([5]) == :deny and list.first_match([5]) == 0
  expect list.decide([6]) == :allow and list.first_match([6]) == 1
  expect list.decide([10]) is none
}

test "a list decides as the model does" (sketches: List<Sketch>) {
  list = list_of(sketches)
  for input in all_inputs { expect list.decide(input) == model_outcome(sketches, input) }
}

test "each hit pays for its own rule and those above it" {
  list = spans([span(1, 1, :deny, hits: 10, cost: 2), span(2, 2, :allow, hits: 100, cost: 3)])
  expect list.estimated_cost() == 10 * 2 + 100 * 5
}

test "a rule needs one condition for each field" {
  expect RuleList<Action>.new(each(0, 2), [span(1, 1, :deny)]) fails :wrong_field_count(0)
}

test "the totals can be as large as an Int, and no larger" {
  most = Int.max_value()
  huge = span(1, 1, :deny, hits: most, cost: most)
  expect spans([huge]).estimated_cost() == i128(most) * most
  expect spans([huge, span(2, 2, :deny, hits: 1, cost: 0)]) fails :hits_overflow
  expect spans([huge, span(2, 2, :deny, hits: 0, cost: 1)]) fails :costs_overflow
}
