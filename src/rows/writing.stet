// Writes out the rows of some held rules, and of the guards that they need.

import ../conflicts { Conflicts }
import ../front { Verdict }
import ../rules { Rule }
import ../values { Range }
import ./layout { Field }
import ./regions { regions_of }

// A row has a range for each field. It's either part of one held rule, or else a guard, whose
// verdict is `defer`. `positions` says which of the full list's rules it stands for, in order.
pub data Row<T: Owned + Copy + Equal> {
  ranges: List<Range>,
  verdict: Verdict<T>,
  positions: List<Size>,
}

// The rows so far, and where to find the first with each region.
type Sheet<T: Owned + Copy + Equal> { rows: List<Row<T>>, firsts: Map<List<Range>, Size> }

// `held` is in ascending order. A guard is one of a blocker's own regions, and goes just above the
// first held rule that meets it. So it only catches inputs whose first match is an earlier rule,
// and if that rule is held, its rows are further up.
internal fn write_rows<T: Owned + Copy + Equal>(
  rules: [Rule<T>],
  conflicts: Conflicts,
  layout: [Field],
  held: [Size],
) -> List<Row<T>> {
  var sheet = Sheet<T> { rows: [], firsts: Map() }
  var is_written = List.filled(rules.size, false)
  for position in held {
    rule = rules[position]
    for blocker in conflicts.blockers_of(rules, position) {
      if is_written[blocker] { continue }
      for region in regions_of(layout, rules[blocker].conditions, rule.conditions) {
        sheet.guard(region, blocker)
      }
    }

    for ranges in regions_of(layout, rule.conditions, rule.conditions) {
      sheet.add(Row { ranges, verdict: :answer(rule.outcome), positions: [position] })
    }

    is_written[position] = true
  }

  sheet.rows
}

fn Sheet.add(edit self, take row: Row<T>) {
  _ = @firsts.get_or_insert(row.ranges, @rows.size)
  @rows.push(row)
}

// A row that already has the region catches all of its inputs, whatever that row's verdict is.
fn Sheet.guard(edit self, region: List<Range>, blocker: Size) {
  first = @firsts.get(region) else {
    @add(Row { ranges: region, verdict: :defer, positions: [blocker] })
    return
  }

  if @rows[first].verdict is :defer { insert_once(edit @rows[first].positions, blocker) }
}

fn insert_once(edit positions: List<Size>, position: Size) {
  place = positions.partition_point(other => other < position)
  if positions.get(place) != position { positions.insert(place, position) }
}
