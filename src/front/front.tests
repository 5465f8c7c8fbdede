import ../samples { Action, Sketch, all_inputs, counted, list_of, model_outcome, span, spans }
import ../varied { varied_list }

type Capacity = Int where 0 <= it <= 12

// A hundred even numbers are denied, above one busy rule that allows the rest.
fn blocklist() -> RuleList<Action> {
  spans(
    List.filled_by(100, n => span(2 * n, 2 * n, :deny, hits: 1)) + [span(0, 999, :allow, hits: 900)]
  )
}

test "one guard stands for a whole blocklist" {
  front = front_table(blocklist(), 2)
  expect front.entries.map(entry => entry.verdict) == [:defer, :answer(:allow)]
  expect front.answered_hits == 900
  expect front.lookup([7]) == :answer(:allow)
  expect front.lookup([each(8, 1000)]) == :defer
}

test "a rule is left out if there's no room for its guard" {
  front = front_table(blocklist(), 1)
  expect front.lookup([7]) == :defer and front.lookup([0]) == :answer(:deny)
}

test "a rule with no hits stays out once its guard stands for another rule too" {
  list = spans([
    span(5, 5, :deny),
    span(25, 25, :deny),
    span(0, 9, :allow, hits: 900),
    span(50, 59, :allow, hits: 800),
    span(20, 29, :allow, hits: 100),
  ])
  expect front_table(list, 12).entries.map(entry => entry.positions) == [[0, 1], [2], [3], [4]]
}

expect front_table(blocklist(), 0).lookup([7]) == :defer
expect front_table(spans([]), 5).entries.is_empty()

test "a table fits, and gives the model's answer or defers" (
  sketches: List<Sketch>,
  capacity: Capacity,
) {
  front = front_table(list_of(sketches), capacity)
  expect front.entries.size <= capacity
  for input in all_inputs {
    if front.lookup(input) is :answer(action) { expect model_outcome(sketches, input) == action }
  }
}

test "no guard takes a hit from one of the table's rules" (
  sketches: List<Sketch>,
  traffic: [u8; 16],
  capacity: Capacity,
) {
  front = front_table(list_of(counted(sketches, traffic)), capacity)
  chosen =
    front.entries.filter(entry => entry.verdict is not :defer).flat_map(entry => entry.positions)
  var answered = 0
  for n, input in all_inputs {
    if sketches.find_where(sketch => sketch.takes(input)) is some(first) and chosen.has(first) {
      expect front.lookup(input) == :answer(sketches[first].action)
      answered += traffic[n]
    }
  }

  expect answered == front.answered_hits
}

test "a table as large as the list answers every hit" (sketches: List<Sketch>) {
  front = front_table(list_of(sketches), each(sketches.size, Size.largest()))
  expect front.answered_hits == sketches.sum(sketch => Int(sketch.hits))
}

test "the table is the one that the plain code builds" (seed: u32, count: u8, capacity: u8) {
  list = varied_list(seed, count / 2)
  expect front_table(list, capacity / 4) == plain.front_table(list, capacity / 4)
}

test "so is the table of a longer list" (seed: u32, capacity: u8) {
  set_time_limit(120s)
  list = varied_list(seed, 128 + seed % 200)
  expect front_table(list, capacity) == plain.front_table(list, capacity)
}
