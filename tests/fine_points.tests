// Small lists that each show a fine point of the rules, and how some failures are shown.

import busyrules {
  Count, Field, RowTable, Rule, RuleList, Values, find_blockers, front_table, reorder, row_table,
}

type Action = allow | deny | log

fn ports(low: Int, high: Int, outcome: Action, hits: Count) -> Rule<Action> {
  Rule { conditions: [Values.between(low, high)], outcome, hits }
}

fn prefix_table(list: RuleList<Action>, capacity: Size) -> RowTable<Action> {
  row_table(list, List.filled(list.field_count, Field { bits: 16, kind: :prefix }), capacity)
}

test "a rule that can never match first still blocks a later one" {
  list = RuleList<Action>.new(1, [
    ports(0, 99, :log, 1),
    ports(5, 5, :deny, 0),
    ports(0, 199, :allow, 900),
  ])

  expect find_blockers(list)[2].list() == [0, 1]
  reordered = reorder(list)
  expect reordered.positions == [0, 1, 2] and reordered.list.estimated_cost() == 2701
}

test "a wide rule isn't brought forward for the traffic of others" {
  list = RuleList<Action>.new(1, [
    ports(80, 80, :allow, 50),
    ports(443, 443, :allow, 60),
    ports(0, 1023, :allow, 0),
  ])

  reordered = reorder(list)
  expect reordered.positions == [1, 0, 2]
  expect list.estimated_cost() == 170 and reordered.list.estimated_cost() == 160
}

fn all_but_telnet() -> RuleList<Action> {
  RuleList<Action>.new(1, [ports(23, 23, :deny, 0), ports(0, 1023, :allow, 900)])
}

test "a rule with no hits takes its guard's place in a front table, but not in a row table" {
  front = front_table(all_but_telnet(), 2)
  expect front.answered_hits == 900 and front.lookup([23]) == :answer(:deny)
  switch = prefix_table(all_but_telnet(), 2)
  expect switch.answered_hits == 900 and switch.held == [1] and switch.lookup([23]) == :defer
}

fn web_above_low_ports() -> RuleList<Action> {
  RuleList<Action>.new(1, [ports(80, 80, :allow, 500), ports(0, 1023, :allow, 400)])
}

test "a later rule may answer a released rule's inputs, but doesn't get its hits" {
  list = web_above_low_ports()
  front = prefix_table(list, 2)
  expect front.held == [0, 1]
  smaller = front.release(list, 0)
  expect smaller.rows.size == 1 and smaller.answered_hits == 400
  expect smaller.lookup([80]) == :answer(:allow)
}

test "a release moves a shared guard down to the first rule that still needs it" {
  list = RuleList<Action>.new(2, [
    Rule { conditions: [Values.exactly(7), Values.anything()], outcome: :deny, hits: 0 },
    Rule { conditions: [Values.anything(), Values.exactly(80)], outcome: :allow, hits: 500 },
    Rule { conditions: [Values.exactly(9), Values.exactly(25)], outcome: :deny, hits: 300 },
    Rule { conditions: [Values.anything(), Values.exactly(443)], outcome: :allow, hits: 400 },
  ])

  front = prefix_table(list, 4)
  expect front.rows.map(row => row.positions) == [[0], [1], [2], [3]]
  smaller = front.release(list, 1)
  expect smaller.rows.map(row => row.positions) == [[2], [0], [3]]
  expect smaller.answered_hits == 700 and smaller.lookup([7, 443]) == :defer
}

fn shown_failure<R: Owned, E: Shown>(call: fn() -> R fails E) -> Text? {
  _ = call() catch failure { return "{failure}" }
  none
}

test "a release names a position that isn't held, before it looks at the list" {
  (front, other) = (prefix_table(web_above_low_ports(), 2), all_but_telnet())
  expect front.release(other, 7) fails :not_held(7)
  expect shown_failure(() => front.release(other, 7)) == "the table doesn't hold rule 7"
  expect front.release(other, 0) fails :wrong_list
  expect shown_failure(() => front.release(other, 0)) == "the table wasn't made from this list"
}

test "a backward range's failure gives both of its ends" {
  expect shown_failure(() => Values.between(2, 1)) == "the range from 2 to 1 ends before it starts"
}

test "a list's failure names the first rule that has the wrong number of conditions" {
  rules = [1, 2, 2].map(count => {
    Rule { conditions: List.filled(count, Values.anything()), outcome: Action.allow, hits: 1 }
  })

  expect shown_failure(() => RuleList<Action>.new(1, rules))
    == "rule 1 doesn't have one condition for each field"
}

fn narrow_above_wide(narrow: F64, wide: F64) -> RuleList<F64> {
  RuleList<F64>.new(1, [
    Rule { conditions: [Values.exactly(5)], outcome: narrow, hits: 1 },
    Rule { conditions: [Values.between(0, 9)], outcome: wide, hits: 9 },
  ])
}

test "the two zeros are the same outcome" {
  list = narrow_above_wide(-0.0, 0.0)
  expect find_blockers(list)[1].is_empty() and reorder(list).positions == [1, 0]
}

test "a NaN conflicts with another NaN" {
  list = narrow_above_wide(0.0 / 0.0, 0.0 / 0.0)
  expect find_blockers(list)[1].list() == [0] and reorder(list).positions == [0, 1]
}
