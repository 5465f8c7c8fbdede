// Writes out the rows of some held rules, and of the guards that they need.

part sheet_thrift

import bitset { BitSet }
import ../common/words { is_listed }
import ../conflicts/conflicts { Conflicts, conflict_at }
import ../front_table { Verdict }
import ../rules { Rule, accepts }
import ../values { Range, Values }
import ./fairness {
  answers_are_fair, are_fair, are_guarded, catch_input, catch_rules, extend, guards_are_fair,
}
import ./layout { Field, can_hold, is_within }
import ./regions { encloses, is_region_of, regions_of, touches }
import ./thrift {
  answers_in, as_rows, belongs_to, blocks, guards_in, has_needed_guards, holds_whole, needs_guard,
  one_more_rule, own_rows, stands_for,
}

// A row has a range for each field. It's either part of one held rule, or else a guard, whose
// verdict is `defer`. `positions` says which of the full list's rules it stands for, in order.
pub data Row<T: Owned + Copy + Equal> {
  ranges: List<Range>,
  verdict: Verdict<T>,
  positions: List<Size>,
}

// The rows so far, and where to find the first with each region.
type Sheet<T: Owned + Copy + Equal> { rows: List<Row<T>>, firsts: Map<List<Range>, Size> }
  claim every region, first in @firsts { first < @rows.size and @rows[first].ranges == region }

// `held` is in ascending order. A guard is one of a blocker's own regions, and goes just above the
// first held rule that meets it. So it only catches inputs whose first match is an earlier rule,
// and if that rule is held, its rows are further up.
internal fn write_rows<T: Owned + Copy + Equal>(
  rules: [Rule<T>],
  conflicts: Conflicts,
  layout: [Field],
  held: [Size],
) -> List<Row<T>> {
  spec is_sound = conflicts.are_of(rules) and held.is_sorted()

  claim every row in result { can_hold(layout, row.ranges) }
  claim answers_in(result) == own_rows(layout, rules, held)
  claim if is_sound {
    are_fair(result, rules, held) and catch_rules(result, layout, rules, held)
  }

  claim if is_sound {
    has_needed_guards(result, layout, rules, held)
      and every position in held { holds_whole(answers_in(result), layout, rules, position) }
  }

  is_held = BitSet.of(held)
  var sheet = Sheet<T> { rows: [], firsts: Map() }
  for at, position in held {
    invariant every row in sheet.rows { can_hold(layout, row.ranges) }
    invariant answers_in(sheet.rows) == own_rows(layout, rules, held[..at])
    invariant catch_rules(sheet.rows, layout, rules, held[..at])
    invariant if is_sound { are_fair(sheet.rows, rules, held) }
    invariant if is_sound { sheet.is_thrifty(layout, rules, held[..at]) }

    blockers = conflicts.blockers_of(rules, position).filter(blocker => not is_held.has(blocker))
    spec before = sheet
    sheet.guard_all(layout, rules, blockers, position)
    spec guarded = sheet
    sheet.answer(layout, rules[position], position)
    proof one_more_rule(layout, rules, held, at)
    proof if is_sound {
      guards_are_fair(before.rows, guarded.rows, layout, rules, held, at, blockers)
      answers_are_fair(guarded.rows, sheet.rows, layout, rules, held, position)
      stays_thrifty(before, guarded, sheet, layout, rules, held, at, blockers)
    }
  }

  sheet.rows
}

fn Sheet.answer(edit self, layout: [Field], rule: Rule<T>, position: Size) {
  claim extend(@rows, old @rows, layout, :answer(rule.outcome))
  claim @adds_answers(old self, layout, rule.conditions, position)
  claim answers_in(@rows)
    == answers_in(old @rows)
      + as_rows(regions_of(layout, rule.conditions, rule.conditions), rule, position)
  claim every input: List<Int> {
    catch_input(@rows, input)
      == (catch_input(old @rows, input)
        or (is_within(layout, input) and accepts(rule.conditions, input)))
  }

  regions = regions_of(layout, rule.conditions, rule.conditions)
  for at, ranges in regions {
    invariant guards_in(@rows) == guards_in(old @rows)
    invariant every region: List<Range> {
      @firsts.has(region) == ((old @firsts).has(region) or regions[..at].has(region))
    }

    invariant answers_in(@rows) == answers_in(old @rows) + as_rows(regions[..at], rule, position)
    invariant every input: List<Int> {
      catch_input(@rows, input)
        == (catch_input(old @rows, input) or any done in 0..at { encloses(regions[done], input) })
    }

    @add(Row { ranges, verdict: :answer(rule.outcome), positions: [position] })
  }

  prove every region: List<Range> {
    regions.has(region) == is_region_of(region, layout, rule.conditions)
  }

  prove every at, region in regions {
    row = answers_in(@rows)[answers_in(old @rows).size + at]
    row.ranges == region and stands_for(row, position)
  }
}

fn Sheet.guard_all(edit self, layout: [Field], rules: [Rule<T>], blockers: [u32], position: Size) {
  claim answers_in(@rows) == answers_in(old @rows)
  claim are_guarded(@rows, old @rows, layout, rules, blockers, position)
  claim @adds_guards(old self, region => is_of_blocker(region, layout, rules, blockers, position))

  for at, blocker in blockers {
    invariant @adds_guards(
      old self,
      region => is_of_blocker(region, layout, rules, blockers[..at], position),
    )

    @guard(layout, rules[blocker].conditions, rules[position].conditions, blocker)
  }
}

fn Sheet.guard(edit self, layout: [Field], conditions: [Values], wanted: [Values], blocker: Size) {
  claim extend(@rows, old @rows, layout, :defer)
  claim @adds_guards(
    old self,
    region => is_region_of(region, layout, conditions) and touches(region, wanted),
  )
  claim answers_in(@rows) == answers_in(old @rows)
  claim every input: List<Int> {
    if catch_input(@rows, input) {
      catch_input(old @rows, input) or (is_within(layout, input) and accepts(conditions, input))
    } else {
      not (is_within(layout, input) and accepts(conditions, input) and accepts(wanted, input))
    }
  }

  regions = regions_of(layout, conditions, wanted)
  for at, ranges in regions {
    invariant @adds_guards(old self, region => regions[..at].has(region))
    invariant every input: List<Int> {
      catch_input(@rows, input)
        == (catch_input(old @rows, input) or any done in 0..at { encloses(regions[done], input) })
    }

    @add_guard(ranges, blocker)
  }
}

fn Sheet.add_guard(edit self, ranges: List<Range>, blocker: Size) {
  spec is_new = not (old @firsts).has(ranges)

  claim answers_in(@rows) == answers_in(old @rows)
  claim guards_in(@rows)
    == if is_new { guards_in(old @rows) + [ranges] } else { guards_in(old @rows) }
  claim every region: List<Range> {
    @firsts.has(region) == ((old @firsts).has(region) or region == ranges)
  }

  claim @guards_once() or not (old self).guards_once()

  // A row that already has the region catches all of its inputs, whatever that row's verdict is.
  if @firsts.get(ranges) is some(first) {
    if @rows[first].verdict is :defer { insert_once(edit @rows[first].positions, blocker) }
  } else {
    @add(Row { ranges, verdict: :defer, positions: [blocker] })
  }
}

fn Sheet.add(edit self, take row: Row<T>) {
  _ = @firsts.get_or_insert(row.ranges, @rows.size)
  @rows.push(row)
}

fn insert_once(edit positions: List<Size>, position: Size) {
  place = positions.partition_point(other => other < position)
  if positions.get(place) != position { positions.insert(place, position) }
}
