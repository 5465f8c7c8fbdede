// Which rows some held rules need, and why holding one fewer leaves the others theirs.

import ../rules { Rule }
import ../values { Range }
import ./layout { Field }
import ./regions { regions_of }
import ./writing { Row }

// The rows that aren't guards.
pub spec fn answers_in<T: Owned + Copy + Equal>(rows: [Row<T>]) -> [Row<T>] {
  opaque

  rows.filter(row => row.verdict is not :defer)
}

// The rows of these rules, in order. Each rule's depend on no other rule.
internal spec fn own_rows<T: Owned + Copy + Equal>(
  layout: [Field],
  rules: [Rule<T>],
  held: [Size],
) -> [Row<T>] {
  opaque

  position = held.last() else return []
  earlier = own_rows(layout, rules, held[..held.size - 1])
  rule = rules.get(position) else return earlier
  if rule.conditions.size != layout.size { return earlier }
  earlier + as_rows(regions_of(layout, rule.conditions, rule.conditions), rule, position)
}

internal spec fn as_rows<T: Owned + Copy + Equal>(
  regions: [List<Range>],
  rule: Rule<T>,
  position: Size,
) -> [Row<T>] {
  opaque

  regions.map(ranges => Row { ranges, verdict: :answer(rule.outcome), positions: [position] })
}

internal proof fn others_keep_rows<T: Owned + Copy + Equal>(
  layout: [Field],
  rules: [Rule<T>],
  held: [Size],
  released: Int,
) {
  require every field in layout { 1 <= field.bits <= 63 }
  claim own_rows(layout, rules, held.filter(other => other != released))
    == apart_from(own_rows(layout, rules, held), released)

  if held.size > 0 {
    others_keep_rows(layout, rules, held[..held.size - 1], released)
  }
}

// The rows that don't stand for this rule.
pub spec fn apart_from<T: Owned + Copy + Equal>(rows: [Row<T>], position: Int) -> [Row<T>] {
  rows.filter(row => every other in row.positions { other != position })
}
