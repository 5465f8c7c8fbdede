// Why a sheet has just the rows that it needs, after each rule is written.

part of writing

// The sheet has just the guards that these rules need, and knows those regions and the rules' own.
spec fn Sheet.is_thrifty(self, layout: [Field], rules: [Rule<T>], held: [Size]) -> Bool {
  opaque

  has_needed_guards(@rows, layout, rules, held)
    and (every position in held { holds_whole(answers_in(@rows), layout, rules, position) })
    and every region: List<Range> {
      @firsts.has(region)
        == (guards_in(@rows).has(region)
          or any position in held { belongs_to(region, layout, rules, position) })
    }
}

spec fn Sheet.guards_once(self) -> Bool {
  opaque

  guards_in(@rows).all_distinct(region => region)
    and every region in guards_in(@rows) { @firsts.has(region) }
}

// Each wanted region has been given a guard, unless it already had a row.
spec fn Sheet.adds_guards(self, before: Sheet<T>, is_wanted: fn(List<Range>) -> Bool) -> Bool {
  (@guards_once() or not before.guards_once()) and every region: List<Range> {
    is_new = is_wanted(region) and not before.firsts.has(region)
    @firsts.has(region) == (before.firsts.has(region) or is_new)
      and guards_in(@rows).has(region) == (guards_in(before.rows).has(region) or is_new)
  }
}

spec fn Sheet.adds_answers(
  self,
  before: Sheet<T>,
  layout: [Field],
  conditions: [Values],
  position: Int,
) -> Bool {
  opaque

  guards_in(@rows) == guards_in(before.rows)
    and answers_in(before.rows).is_prefix_of(answers_in(@rows))
    and every region: List<Range> {
      @firsts.has(region) == (before.firsts.has(region) or is_region_of(region, layout, conditions))
        and if is_region_of(region, layout, conditions) {
          any row in answers_in(@rows) { row.ranges == region and stands_for(row, position) }
        }
    }
}

spec fn is_of_blocker<T: Owned + Copy + Equal>(
  region: [Range],
  layout: [Field],
  rules: [Rule<T>],
  blockers: [u32],
  position: Int,
) -> Bool {
  0 <= position < rules.size
    and touches(region, rules[position].conditions)
    and any blocker in blockers { belongs_to(region, layout, rules, blocker) }
}

// `blockers` leaves out the held ones, but their regions already have rows.
proof fn stays_thrifty<T: Owned + Copy + Equal>(
  before: Sheet<T>,
  guarded: Sheet<T>,
  sheet: Sheet<T>,
  layout: [Field],
  rules: [Rule<T>],
  held: [Size],
  at: Int,
  blockers: [u32],
) {
  require 0 <= at < held.size <= Size.max_items() and held.is_sorted()
  require every blocker in blockers { blocker < held[at] and conflict_at(rules, blocker, held[at]) }
  require every other in 0..held[at] {
    if conflict_at(rules, other, held[at]) { is_listed(blockers, other) or held.has(other) }
  }

  require before.is_thrifty(layout, rules, held[..at])
  require answers_in(guarded.rows) == answers_in(before.rows)
  require guarded.adds_guards(
    before,
    region => is_of_blocker(region, layout, rules, blockers, held[at]),
  )
  require held[at] < rules.size
    and sheet.adds_answers(guarded, layout, rules[held[at]].conditions, held[at])
  claim sheet.is_thrifty(layout, rules, held[..at + 1])

  prove every region: List<Range> {
    before.firsts.has(region)
      or is_of_blocker(region, layout, rules, blockers, held[at])
        == blocks(region, layout, rules, held[at])
  }

  prove every region: List<Range> {
    needs_guard(region, layout, rules, held[..at + 1])
      == (needs_guard(region, layout, rules, held[..at])
        or (blocks(region, layout, rules, held[at]) and not before.firsts.has(region)))
  }
}
