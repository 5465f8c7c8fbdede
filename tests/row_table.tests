// Makes row tables as the package's users do.

import busyrules {
  BadWidth, Count, Field, FieldCounts, FieldKind, InvalidRelease, Range, RowTable, Rule, RuleList,
  Values, row_table,
}

type Action = allow | deny

fn rule(take conditions: List<Values>, outcome: Action, hits: Count) -> Rule<Action> {
  Rule { conditions, outcome, hits }
}

fn list_of(take rules: List<Rule<Action>>) -> RuleList<Action> {
  RuleList<Action>.new(rules[0].conditions.size, rules)
}

fn fields(kind: FieldKind, widths: [Int]) -> List<Field> {
  widths.map(bits => Field { bits, kind })
}

fn high_ports(hits: Count) -> Rule<Action> { rule([Values.between(1024, 65_535)], :allow, hits) }

test "a rule is split into the fewest prefixes or ranges" {
  list = list_of([high_ports(100)])
  front = row_table(list, fields(:prefix, [16]), 6)
  expect front.answered_hits == 100 and front.held == [0]
  expect front.rows.map(row => row.ranges[0].low) == [1024, 2048, 4096, 8192, 16_384, 32_768]
  expect front.rows.filter_map(row => front.prefix_length(row, 0)) == [6, 5, 4, 3, 2, 1]

  ranged = row_table(list, fields(:range, [16]), 1)
  expect ranged.answered_hits == 100 and ranged.rows.size == 1
  expect ranged.prefix_length(ranged.rows[0], 0) is none
}

test "a rule is held whole or not at all" {
  front = row_table(list_of([high_ports(100)]), fields(:prefix, [16]), each(5, 0))
  expect front.rows.is_empty() and front.lookup([2000]) == :defer
}

test "rules are weighed by their hits per row" {
  small = [22, 25, 53, 80, 123, 443].map(port => rule([Values.exactly(port)], :allow, 30))
  (quiet, busy) = (list_of([high_ports(100)] + small), list_of([high_ports(200)] + small))
  expect row_table(quiet, fields(:prefix, [16]), 6).answered_hits == 180
  expect row_table(quiet, fields(:range, [16]), 6).answered_hits == 250
  expect row_table(busy, fields(:prefix, [16]), 6).answered_hits == 200
}

test "a small rule doesn't crowd out the busiest" {
  list = list_of([high_ports(100), rule([Values.exactly(22)], :allow, 30)])
  expect row_table(list, fields(:prefix, [16]), 6).answered_hits == 100
}

fn web_below_blocklist() -> RuleList<Action> {
  list_of([
    rule([Values.one_of(List.filled_by(1000, i => 256 * i + 7)), Values.anything()], :deny, 0),
    rule([Values.between(0, 511), Values.one_of([80, 443])], :allow, 900),
  ])
}

test "a blocker is only guarded where it meets a held rule" {
  (list, layout) = (web_below_blocklist(), fields(:prefix, [32, 16]))
  front = row_table(list, layout, 4)
  expect front.rows.map(row => row.verdict) == [:defer, :defer, :answer(:allow), :answer(:allow)]
  expect front.rows.map(row => row.positions) == [[0], [0], [1], [1]]
  expect front.answered_hits == 900
  expect front.lookup([7, 80]) == :defer and front.lookup([263, 80]) == :defer
  expect front.lookup([8, 80]) == :answer(:allow)
  expect row_table(list, layout, 3).rows.is_empty()
}

test "a quiet blocker takes the place of its own guards" {
  list = list_of([
    rule([Values.one_of([3, 5])], :deny, 1),
    rule([Values.between(0, 7)], :allow, 900),
    rule([Values.exactly(9)], :allow, 50),
  ])

  expect row_table(list, fields(:prefix, [8]), 3).held == [0, 1]
}

test "so it does if its guard also stands for another blocker" {
  list = list_of([
    rule([Values.one_of([3, 200])], :deny, 0),
    rule([Values.exactly(3)], :deny, 1),
    rule([Values.between(0, 7)], :allow, 900),
    rule([Values.exactly(9)], :allow, 50),
  ])

  expect row_table(list, fields(:prefix, [8]), 2).held == [1, 2]
}

test "a rule that blocks nothing can replace an equal guard" {
  list = list_of([
    rule([Values.exactly(3)], :allow, 1),
    rule([Values.exactly(3)], :deny, 0),
    rule([Values.between(0, 7)], :allow, 900),
  ])

  expect row_table(list, fields(:prefix, [8]), 2).held == [0, 2]
}

test "two rules share a guard, though an equal row is further down" {
  list = list_of([
    rule([Values.exactly(3)], :deny, 0),
    rule([Values.between(2, 3)], :allow, 20),
    rule([Values.between(0, 7)], :allow, 10),
    rule([Values.one_of([3, 9])], :deny, 900),
  ])

  expect row_table(list, fields(:prefix, [8]), 5).held == [1, 2, 3]
}

test "only values within the layout count" {
  list =
    list_of([rule([Values.between(300, 400)], :deny, 500), rule([Values.anything()], :allow, 10)])
  front = row_table(list, fields(:prefix, [8]), 1)
  expect front.rows.map(row => row.ranges) == [[Range { low: 0, high: 255 }]]
  expect front.prefix_length(front.rows[0], 0) == 0
  expect front.held == [1] and front.answered_hits == 10
  expect front.lookup([each(0, 255)]) == :answer(:allow)
  expect front.lookup([each(-1, 256, 350)]) == :defer
}

// With 63-bit prefix fields, this is 124^12 rows.
fn vast_rule() -> Rule<Action> {
  rule(List.filled(12, Values.between(1, Int.max_value() - 1)), :allow, 1000)
}

test "a rule with countless rows is left out, and can still be guarded" {
  small = rule([Values.between(0, 1)] + List.filled(11, Values.exactly(1)), :deny, 7)
  layout = fields(:prefix, [63; 12])
  front = row_table(list_of([vast_rule(), small]), layout, each(2, 1000, Size.largest()))
  expect front.held == [1] and front.answered_hits == 7
  expect front.lookup([0] + List.filled(11, 1)) == :answer(:deny)
  expect front.lookup([1; 12]) == :defer
}

test "a rule with countless guards is left out, before any of its other guards are listed" {
  large = rule(vast_rule().conditions[..6] + List.filled(6, Values.anything()), :allow, 0)
  list = list_of([large, vast_rule(), rule(List.filled(12, Values.anything()), :deny, 7)])
  expect row_table(list, fields(:prefix, [63; 12]), Size.largest()).rows.is_empty()
}

test "a layout needs the list's number of fields, each of 1 to 63 bits" {
  list = web_below_blocklist()
  expect row_table(list, fields(:prefix, [32]), 4) fails :wrong_field_count(FieldCounts {
    in_layout: 1,
    in_list: 2,
  })

  expect row_table(list, fields(:prefix, [32, 16, 8]), 4) fails :wrong_field_count(FieldCounts {
    in_layout: 3,
    in_list: 2,
  })

  expect row_table(list, fields(:prefix, [0, 16]), 4) fails :bad_width(BadWidth {
    field: 0,
    bits: 0,
  })

  expect row_table(list, fields(:range, [32, 64]), 0) fails :bad_width(BadWidth {
    field: 1,
    bits: 64,
  })
}

test "a list may have no rules, no fields or the most hits" {
  expect row_table(RuleList<Action>.new(1, []), fields(:range, [8]), 5).lookup([0]) == :defer
  bare = list_of([rule([], :deny, 1), rule([], :allow, Int.max_value() - 1)])
  front = row_table(bare, [], 2)
  expect front.answered_hits == Int.max_value() and front.lookup([]) == :answer(:deny)
}

fn services() -> RuleList<Action> {
  list_of([
    rule([Values.exactly(23)], :deny, 0),
    rule([Values.between(0, 1535)], :allow, 900),
    rule([Values.exactly(8080)], :allow, 30),
    rule([Values.exactly(3389)], :deny, 20),
  ])
}

fn service_table(capacity: Size) -> RowTable<Action> {
  row_table(services(), fields(:prefix, [16]), capacity)
}

test "a release gives a table without the rule, and leaves the old one as it was" {
  front = service_table(5)
  smaller = front.release(services(), 2)
  expect smaller.rows.size == 4 and smaller.held == [1, 3] and smaller.answered_hits == 920
  expect smaller.lookup([8080]) == :defer and smaller.lookup([23]) == :defer
  expect smaller.lookup([443]) == :answer(:allow) and smaller.lookup([3389]) == :answer(:deny)
  expect front.rows.size == 5 and front.held == [1, 2, 3] and front.answered_hits == 950
  expect front.lookup([8080]) == :answer(:allow)
}

test "a release frees the guards that only its rule needed" {
  smaller = service_table(5).release(services(), 1)
  expect smaller.rows.map(row => row.ranges[0].low) == [8080, 3389]
  expect smaller.rows.filter_map(row => smaller.prefix_length(row, 0)) == [16, 16]
  expect smaller.answered_hits == 50 and smaller.lookup([each(443, 23)]) == :defer
}

test "releasing every rule, in any order, leaves nothing" {
  var front = service_table(5)
  order = each([1, 2, 3], [1, 3, 2], [2, 1, 3], [2, 3, 1], [3, 1, 2], [3, 2, 1])
  for position in order { front = front.release(services(), position) }
  expect front.rows.is_empty() and front.held.is_empty() and front.answered_hits == 0
}

test "only a held rule can be released" {
  (list, front) = (services(), service_table(5))
  position = each(0, 4, -1, Int.max_value())
  expect front.release(list, position) fails InvalidRelease.not_held(position)
  smaller = front.release(list, 2)
  expect smaller.release(list, 2) fails :not_held(2)
}

test "no rule comes in to use a released rule's room" {
  front = service_table(4)
  expect front.held == [1, 2] and front.answered_hits == 930
  smaller = front.release(services(), 2)
  expect smaller.rows.size == 3 and smaller.answered_hits == 900
  expect smaller.lookup([3389]) == :defer
}

test "a shared guard stays until the last rule that needs it is released" {
  list = list_of([
    rule([Values.exactly(7), Values.anything()], :deny, 0),
    rule([Values.anything(), Values.exactly(80)], :allow, 500),
    rule([Values.anything(), Values.exactly(443)], :allow, 400),
  ])

  smaller = row_table(list, fields(:prefix, [32, 16]), 3).release(list, 1)
  expect smaller.rows.size == 2 and smaller.answered_hits == 400
  expect smaller.lookup([8, 443]) == :answer(:allow)
  expect smaller.lookup([8, 80]) == :defer and smaller.lookup([7, 443]) == :defer
  expect smaller.release(list, 2).rows.is_empty()
}

test "a released blocker is guarded where it meets a held rule" {
  list =
    list_of([rule([Values.one_of([3, 200])], :deny, 5), rule([Values.between(0, 7)], :allow, 900)])

  smaller = row_table(list, fields(:prefix, [8]), 3).release(list, 0)
  expect smaller.rows.map(row => row.positions) == [[0], [1]]
  expect smaller.lookup([each(3, 200)]) == :defer and smaller.lookup([4]) == :answer(:allow)
}

test "a guard comes back when the rule that replaced it is released" {
  list = list_of([
    rule([Values.exactly(3)], :allow, 1),
    rule([Values.exactly(3)], :deny, 0),
    rule([Values.between(0, 7)], :allow, 900),
  ])

  smaller = row_table(list, fields(:prefix, [8]), 2).release(list, 0)
  expect smaller.rows.map(row => row.positions) == [[1], [2]] and smaller.lookup([3]) == :defer
}

test "a release refuses a list that wouldn't give the table's rows and hits" {
  rules = services().rules
  other = each(
    list_of(rules.reversed()),
    list_of(rules[..3]),
    list_of(rules.map(own => Rule { ..own, conditions: own.conditions + [Values.anything()] })),
    list_of(rules.map(own => Rule { ..own, hits: own.hits + 1 })),
    list_of(rules[..3] + [rule([Values.exactly(3389)], :allow, 20)]),
    list_of([rule([Values.exactly(23)], :allow, 0)] + rules[1..]),
    list_of([rule([Values.exactly(22)], :deny, 0)] + rules[1..]),
  )

  expect service_table(5).release(other, 2) fails :wrong_list
}

test "a rule can be released though its outcome doesn't equal itself" {
  list = RuleList<F64>.new(1, [
    Rule { conditions: [Values.exactly(3)], outcome: 0.0 / 0.0, hits: 5 },
    Rule { conditions: [Values.between(0, 7)], outcome: 0.0 / 0.0, hits: 900 },
  ])

  smaller = row_table(list, fields(:prefix, [8]), 2).release(list, 0)
  expect smaller.held == [1] and smaller.lookup([3]) == :defer
}
