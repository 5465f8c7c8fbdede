// Writes out the rows of some held rules, and of the guards that they need.

import bitset { BitSet }
import ../conflicts { Conflicts }
import ../front { Verdict }
import ../rules { Rule, accepts }
import ../values { Range, Values }
import ./fairness {
  answers_are_fair, are_fair, are_guarded, catch_input, catch_rules, extend, guards_are_fair,
}
import ./layout { Field, can_hold, is_within }
import ./regions { encloses, regions_of }
import ./thrift { answers_in, as_rows, own_rows }

// A row has a range for each field. It's either part of one held rule, or else a guard, whose
// verdict is `defer`. `positions` says which of the full list's rules it stands for, in order.
pub data Row<T: Owned + Copy + Equal> {
  ranges: List<Range>,
  verdict: Verdict<T>,
  positions: List<Size>,
}

// The rows so far, and where to find the first with each region.
type Sheet<T: Owned + Copy + Equal> { rows: List<Row<T>>, firsts: Map<List<Range>, Size> }
  claim every region, first in @firsts { first < @rows.size and @rows[first].ranges == region }

// `held` is in ascending order. A guard is one of a blocker's own regions, and goes just above the
// first held rule that meets it. So it only catches inputs whose first match is an earlier rule,
// and if that rule is held, its rows are further up.
internal fn write_rows<T: Owned + Copy + Equal>(
  rules: [Rule<T>],
  conflicts: Conflicts,
  layout: [Field],
  held: [Size],
) -> List<Row<T>> {
  spec is_sound = conflicts.are_of(rules) and held.is_sorted()

  claim every row in result { can_hold(layout, row.ranges) }
  claim answers_in(result) == own_rows(layout, rules, held)
  claim if is_sound {
    are_fair(result, rules, held) and catch_rules(result, layout, rules, held)
  }

  is_held = BitSet.of(held)
  var sheet = Sheet<T> { rows: [], firsts: Map() }
  for at, position in held {
    invariant every row in sheet.rows { can_hold(layout, row.ranges) }
    invariant answers_in(sheet.rows) == own_rows(layout, rules, held[..at])
    invariant catch_rules(sheet.rows, layout, rules, held[..at])
    invariant if is_sound { are_fair(sheet.rows, rules, held) }

    blockers = conflicts.blockers_of(rules, position).filter(blocker => not is_held.has(blocker))
    spec before = sheet.rows
    sheet.guard_all(layout, rules, blockers, position)
    spec guarded = sheet.rows
    sheet.answer(layout, rules[position], position)
    proof if is_sound {
      guards_are_fair(before, guarded, layout, rules, held, at, blockers)
      answers_are_fair(guarded, sheet.rows, layout, rules, held, position)
    }
  }

  sheet.rows
}

fn Sheet.answer(edit self, layout: [Field], rule: Rule<T>, position: Size) {
  claim extend(@rows, old @rows, layout, :answer(rule.outcome))
  claim answers_in(@rows)
    == answers_in(old @rows)
      + as_rows(regions_of(layout, rule.conditions, rule.conditions), rule, position)
  claim every input: List<Int> {
    catch_input(@rows, input)
      == (catch_input(old @rows, input)
        or (is_within(layout, input) and accepts(rule.conditions, input)))
  }

  regions = regions_of(layout, rule.conditions, rule.conditions)
  for at, ranges in regions {
    invariant answers_in(@rows) == answers_in(old @rows) + as_rows(regions[..at], rule, position)
    invariant every input: List<Int> {
      catch_input(@rows, input)
        == (catch_input(old @rows, input) or any done in 0..at { encloses(regions[done], input) })
    }

    @add(Row { ranges, verdict: :answer(rule.outcome), positions: [position] })
  }
}

fn Sheet.guard_all(edit self, layout: [Field], rules: [Rule<T>], blockers: [u32], position: Size) {
  claim answers_in(@rows) == answers_in(old @rows)
  claim are_guarded(@rows, old @rows, layout, rules, blockers, position)

  for blocker in blockers {
    @guard(layout, rules[blocker].conditions, rules[position].conditions, blocker)
  }
}

fn Sheet.guard(edit self, layout: [Field], conditions: [Values], wanted: [Values], blocker: Size) {
  claim extend(@rows, old @rows, layout, :defer)
  claim answers_in(@rows) == answers_in(old @rows)
  claim every input: List<Int> {
    if catch_input(@rows, input) {
      catch_input(old @rows, input) or (is_within(layout, input) and accepts(conditions, input))
    } else {
      not (is_within(layout, input) and accepts(conditions, input) and accepts(wanted, input))
    }
  }

  regions = regions_of(layout, conditions, wanted)
  for at, ranges in regions {
    invariant every input: List<Int> {
      catch_input(@rows, input)
        == (catch_input(old @rows, input) or any done in 0..at { encloses(regions[done], input) })
    }

    // A row that already has the region catches all of its inputs, whatever that row's verdict is.
    if @firsts.get(ranges) is some(first) {
      if @rows[first].verdict is :defer { insert_once(edit @rows[first].positions, blocker) }
    } else {
      @add(Row { ranges, verdict: :defer, positions: [blocker] })
    }
  }
}

fn Sheet.add(edit self, take row: Row<T>) {
  _ = @firsts.get_or_insert(row.ranges, @rows.size)
  @rows.push(row)
}

fn insert_once(edit positions: List<Size>, position: Size) {
  place = positions.partition_point(other => other < position)
  if positions.get(place) != position { positions.insert(place, position) }
}
