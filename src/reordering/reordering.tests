import ../samples {
  Sketch, all_inputs, counted, list_of, model_conflict, model_outcome, random_sketches, span, spans,
}
import ../varied { grid_list, tiered_list, varied_list }

test "a busy rule moves forward, along with the rule that has to precede it" {
  list =
    spans([span(20, 29, :log, hits: 3), span(5, 5, :deny, hits: 1), span(0, 9, :allow, hits: 90)])
  reordered = reorder(list)
  expect reordered.positions == [1, 2, 0]
  expect list.estimated_cost() == 275 and reordered.list.estimated_cost() == 190
}

test "a busy rule stays where it is if its blocker costs too much to bring along" {
  list =
    spans([span(20, 29, :log, hits: 3), span(5, 5, :deny, cost: 50), span(0, 9, :allow, hits: 90)])
  expect reorder(list).positions == [0, 1, 2]
}

test "a costly blocker comes forward if the rules behind it are worth it together" {
  list = spans([
    span(20, 29, :log, hits: 10),
    span(0, 9, :deny, cost: 10),
    span(1, 1, :allow, hits: 70),
    span(2, 2, :allow, hits: 70),
  ])
  expect reorder(list).positions == [1, 2, 3, 0]
}

test "overlapping rules with the same outcome may swap" {
  expect reorder(spans([span(5, 5, :allow, hits: 1), span(0, 9, :allow, hits: 2)])).positions
    == [1, 0]
}

test "rules that tie keep their order" {
  (hits, cost) = (each(0, 7), each(0, 3))
  expect reorder(spans(List.filled_by(4, n => span(n, n, :allow, hits, cost)))).positions
    == [0, 1, 2, 3]
}

expect reorder(spans([])).positions == []

test "the largest counts and costs are compared exactly" {
  half = Int.max_value() / 2
  list = spans([span(1, 1, :deny, half, half + 1), span(2, 2, :allow, half + 1, half)])
  expect reorder(list).positions == [1, 0]
}

test "no outcome changes, no conflict swaps and no rule is lost" (sketches: List<Sketch>) {
  list = list_of(sketches)
  reordered = reorder(list)
  expect reordered.list.estimated_cost() <= list.estimated_cost()
  expect reordered.positions.sorted() == List.filled_by(sketches.size, n => Size(n))
  for input in all_inputs {
    expect reordered.list.decide(input) == model_outcome(sketches, input)
  }

  for place, position in reordered.positions {
    expect reordered.list.rules[place] == list.rules[position]
    for above in reordered.positions[..place] {
      expect above < position or not model_conflict(sketches[above], sketches[position])
    }
  }
}

test "rules that don't conflict are sorted by hits per cost" (sketches: List<Sketch>) {
  rules = reorder(list_of(sketches.map(sketch => Sketch { ..sketch, action: :allow }))).list.rules
  for place, rule in rules {
    expect rules[..place].all(above => above.hits * rule.cost >= rule.hits * above.cost)
  }
}

test "a list comes back cheaper if swapping two neighbors would be" (sketches: List<Sketch>) {
  // Each list is one swap away from a good order, so there's little else to find.
  tuned = reorder(list_of(sketches)).positions.map(position => sketches[position])
  for at in 1..min(tuned.size, 12) {
    (busy, quiet) = (tuned[at - 1], tuned[at])
    if model_conflict(busy, quiet) or Int(busy.hits) * quiet.cost <= Int(quiet.hits) * busy.cost {
      continue
    }

    var swapped = copy tuned
    swapped.swap(at - 1, at)
    list = list_of(swapped)
    expect reorder(list).list.estimated_cost() < list.estimated_cost()
  }
}

// What a search for this input really costs.
fn cost_to_decide(sketches: [Sketch], input: [Int]) -> Int {
  var cost = 0
  for sketch in sketches {
    cost += sketch.cost
    if sketch.takes(input) { break }
  }

  cost
}

test "the traffic that was counted never costs more to replay" (
  sketches: List<Sketch>,
  traffic: [u8; 16],
) {
  before = counted(sketches, traffic)
  after = reorder(list_of(before)).positions.map(position => before[position])
  var saved = 0
  for n, input in all_inputs {
    saved += Int(traffic[n]) * (cost_to_decide(before, input) - cost_to_decide(after, input))
  }

  expect saved >= 0
}

// The cost of the best allowed order, found by working out the best for each set of leading rules.
fn least_cost(sketches: [Sketch]) -> Int {
  var least = List<Int?>.filled(1 << sketches.size, none)
  least[0] = 0
  for placed in 0..least.size {
    so_far = least[placed] else continue
    for next, sketch in sketches {
      var to_reach: Int = sketch.cost, is_allowed = placed & (1 << next) == 0
      for n, other in sketches {
        if placed & (1 << n) != 0 {
          to_reach += other.cost
        } else if n < next and model_conflict(other, sketch) {
          is_allowed = false
        }
      }

      cost = so_far + to_reach * sketch.hits
      grown = placed | (1 << next)
      if is_allowed { least[grown] = min(cost, least[grown] else cost) }
    }
  }

  least[least.size - 1] else panic("the original order is allowed")
}

test "short lists nearly always get the best order there is" {
  var best_count = 0
  for seed in 0..200 {
    sketches = random_sketches(seed, 9)
    cost = reorder(list_of(sketches)).list.estimated_cost()
    least = least_cost(sketches)
    expect least <= cost <= least + least / 50
    if cost == least { best_count += 1 }
  }

  expect best_count >= 190
}

test "the order is the one that the plain code finds" (seed: u32, count: u8) {
  list = varied_list(seed, count)
  expect reorder(list).positions == plain.reorder(list).positions
}

test "so is the order of a list that takes several batches" {
  list = each(varied_list(each(0..4), 600), grid_list(600))
  expect reorder(list).positions == plain.reorder(list).positions
}

test "so is the order of a list whose links are only partly thinned" {
  list = tiered_list(900)
  expect reorder(list).positions == plain.reorder(list).positions
}
