import ../conflicts/conflicts { Conflicts }
import ../rules { Rule, RuleList }
import ../values { Values }
import ./catalog { Catalog }
import ./layout { Field }

fn evens(first: Int, count: Size) -> Values {
  Values.one_of(List.filled_by(count, k => first + 2 * k))
}

test "rows that were never listed count toward passing a rule over" {
  // Each of these has 1,024 rows of its own, and together they have more than enough.
  var rules = List.filled_by(spare_tables + spare_regions / 1024 + 1, n => {
    Rule { conditions: [evens(0, 32), evens(64 * (n + 1), 32)], outcome: 1, hits: 1 }
  })

  for port in 0..2 {
    rules.push(Rule {
      conditions: [evens(0, few_guards + port), Values.exactly(port)],
      outcome: 0,
      hits: 0,
    })

    rules.push(Rule { conditions: [Values.anything(), Values.exactly(port)], outcome: 1, hits: 1 })
  }

  (list, layout) = (RuleList<Int>.new(2, rules), List.filled(2, Field { bits: 16, kind: :range }))
  conflicts = Conflicts.new(list)
  var catalog = Catalog<Int>.new(list, conflicts, layout, 1024)
  catalog.index_rules(1)
  for rule in 0..rules.size - 1 { catalog.look_up(u32(rule)) }
  expect catalog.standings[rules.size - 3] is :fits(_)
  expect catalog.ledger.region_count() == few_guards + 1

  catalog.look_up(u32(rules.size - 1))
  expect catalog.standings[rules.size - 1] is :excluded
}
