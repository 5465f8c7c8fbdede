fn load_of(rule: u32) -> Load { Load { hits: [5, 5, 9][rule], cost: 1 } }

test "a gate admits each rule once, as soon as it could come first" {
  var gate = Gate()
  ranked: List<u32> = [2, 0, 1]
  first = Candidate { rule: 2, load: Load { hits: 9, cost: 1 } }
  expect gate.admit(ranked, none, load_of) == 2
  expect gate.admit(ranked, first, load_of) is none

  dearer = Candidate { rule: 2, load: Load { hits: 9, cost: 2 } }
  expect gate.admit(ranked, dearer, load_of) == 0
  expect gate.admit(ranked, Candidate { rule: 0, load: load_of(0) }, load_of) is none
  expect gate.admit(ranked, dearer, load_of) == 1
  expect gate.admit(ranked, none, load_of) is none
}
