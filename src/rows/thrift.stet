// Which rows some held rules need, and why holding one fewer never takes more.

import ../conflicts/conflicts { conflict_at }
import ../rules { Rule }
import ../values { Range }
import ./layout { Field }
import ./regions { is_region_of, regions_of, touches }
import ./writing { Row }

// The rows that aren't guards.
pub spec fn answers_in<T: Owned + Copy + Equal>(rows: [Row<T>]) -> [Row<T>] {
  opaque

  rows.filter(row => row.verdict is not :defer)
}

// The rows of these rules, in order. Each rule's depend on no other rule.
internal spec fn own_rows<T: Owned + Copy + Equal>(
  layout: [Field],
  rules: [Rule<T>],
  held: [Size],
) -> [Row<T>] {
  opaque

  position = held.last() else return []
  earlier = own_rows(layout, rules, held[..held.size - 1])
  rule = rules.get(position) else return earlier
  if rule.conditions.size != layout.size { return earlier }
  earlier + as_rows(regions_of(layout, rule.conditions, rule.conditions), rule, position)
}

internal spec fn as_rows<T: Owned + Copy + Equal>(
  regions: [List<Range>],
  rule: Rule<T>,
  position: Size,
) -> [Row<T>] {
  opaque

  regions.map(ranges => Row { ranges, verdict: :answer(rule.outcome), positions: [position] })
}

internal proof fn one_more_rule<T: Owned + Copy + Equal>(
  layout: [Field],
  rules: [Rule<T>],
  held: [Size],
  at: Int,
) {
  require 0 <= at < held.size and held[at] < rules.size
  require rules[held[at]].conditions.size == layout.size

  spec rule = rules[held[at]]
  claim own_rows(layout, rules, held[..at + 1])
    == own_rows(layout, rules, held[..at])
      + as_rows(regions_of(layout, rule.conditions, rule.conditions), rule, held[at])
}

internal proof fn others_keep_rows<T: Owned + Copy + Equal>(
  layout: [Field],
  rules: [Rule<T>],
  held: [Size],
  released: Int,
) {
  require every field in layout { 1 <= field.bits <= 63 }
  claim own_rows(layout, rules, held.filter(other => other != released))
    == apart_from(own_rows(layout, rules, held), released)

  if held.size > 0 {
    others_keep_rows(layout, rules, held[..held.size - 1], released)
  }
}

// The rows that don't stand for this rule.
pub spec fn apart_from<T: Owned + Copy + Equal>(rows: [Row<T>], position: Int) -> [Row<T>] {
  rows.filter(row => not stands_for(row, position))
}

internal spec fn stands_for<T: Owned + Copy + Equal>(row: Row<T>, position: Int) -> Bool {
  any other in row.positions { other == position }
}

// Each of the rule's regions has a row that stands for it.
internal spec fn holds_whole<T: Owned + Copy + Equal>(
  rows: [Row<T>],
  layout: [Field],
  rules: [Rule<T>],
  position: Int,
) -> Bool {
  opaque

  every region: List<Range> {
    if belongs_to(region, layout, rules, position) {
      any row in rows { row.ranges == region and stands_for(row, position) }
    }
  }
}

// The regions of the rows that are guards.
internal spec fn guards_in<T: Owned + Copy + Equal>(rows: [Row<T>]) -> [List<Range>] {
  opaque

  rows.filter(row => row.verdict is :defer).map(row => row.ranges)
}

// The region is one of this rule's own.
internal spec fn belongs_to<T: Owned + Copy + Equal>(
  region: [Range],
  layout: [Field],
  rules: [Rule<T>],
  position: Int,
) -> Bool {
  0 <= position < rules.size and is_region_of(region, layout, rules[position].conditions)
}

// The region meets this rule, and belongs to one of its blockers.
internal spec fn blocks<T: Owned + Copy + Equal>(
  region: [Range],
  layout: [Field],
  rules: [Rule<T>],
  position: Int,
) -> Bool {
  opaque

  0 <= position < rules.size
    and touches(region, rules[position].conditions)
    and any blocker in 0..position {
      conflict_at(rules, blocker, position) and belongs_to(region, layout, rules, blocker)
    }
}

// The region blocks a held rule, and no held rule above that one has it as a row.
internal spec fn needs_guard<T: Owned + Copy + Equal>(
  region: [Range],
  layout: [Field],
  rules: [Rule<T>],
  held: [Size],
) -> Bool {
  any position in held {
    blocks(region, layout, rules, position) and every other in held {
      other >= position or not belongs_to(region, layout, rules, other)
    }
  }
}

// There's one guard for each region that needs one, and no other.
pub spec fn has_needed_guards<T: Owned + Copy + Equal>(
  rows: [Row<T>],
  layout: [Field],
  rules: [Rule<T>],
  held: [Size],
) -> Bool {
  opaque

  guards_in(rows).all_distinct(region => region) and every region: List<Range> {
    guards_in(rows).has(region) == needs_guard(region, layout, rules, held)
  }
}

// Each guard either was one before, or has the region of one of the released rule's rows.
internal proof fn release_adds_no_row<T: Owned + Copy + Equal>(
  rows: [Row<T>],
  before: [Row<T>],
  layout: [Field],
  rules: [Rule<T>],
  held: [Size],
  released: Int,
) {
  require answers_in(rows) == apart_from(answers_in(before), released)
  require holds_whole(answers_in(before), layout, rules, released)
  require has_needed_guards(before, layout, rules, held)
  require has_needed_guards(rows, layout, rules, held.filter(other => other != released))
  claim rows.size <= before.size

  freed = answers_in(before).filter(row => stands_for(row, released)).map(row => row.ranges)
  prove every region in guards_in(rows) {
    guards_in(before).has(region) or belongs_to(region, layout, rules, released)
  }

  prove every region in guards_in(rows) { guards_in(before).has(region) or freed.has(region) }
  prove every region in guards_in(rows) { (guards_in(before) + freed).has(region) }
  pigeonhole(guards_in(rows), region => region, guards_in(before) + freed)
  prove answers_in(rows).size + freed.size == answers_in(before).size
  rows_add_up(rows)
  rows_add_up(before)
}

proof fn rows_add_up<T: Owned + Copy + Equal>(rows: [Row<T>]) {
  claim rows.size == answers_in(rows).size + guards_in(rows).size
}
