import ../samples { Digit, Sketch, all_inputs, list_of }

fn point(x: Digit, y: Digit) -> Sketch {
  Sketch { xs: [x, x], ys: [y, y], action: :deny, hits: 0, cost: 1 }
}

test "a rule joins the largest family that it could be in" {
  list = list_of([point(0, 0), point(0, 3), point(1, 0), point(2, 0), point(3, 2)])
  expect find_families(list) == [0, 1, 0, 0, 2]
}

test "a family's merged conditions match just what its rules do" (sketches: List<Sketch>) {
  list = list_of(sketches)
  families = find_families(list)
  for family in Set.of(families) {
    members = List.filled_by(sketches.size, n => Size(n)).filter(n => families[n] == family)
    merged = merged_conditions(list, members)
    for input in all_inputs {
      is_matched = merged[0].has(input[0]) and merged[1].has(input[1])
      expect is_matched == members.any(member => sketches[member].takes(input))
    }
  }
}
