// A front table that fits a switch's rows.

import ../conflicts/conflicts { Conflicts }
import ../front_table { Verdict }
import ../matching/indexing { Matchable, patterns_of }
import ../matching/matcher { Matcher }
import ../rules { Count, RuleList, accepts, hits_at, hits_of, is_first_match, outcome_of }
import ../values { Range, Values }
import ./catalog { Catalog }
import ./choice { choose }
import ./fairness { verdict_of }
import ./layout { Field, InvalidLayout, can_hold, check_layout, is_within }
import ./regions { encloses }
import ./thrift { answers_in, apart_from, has_needed_guards, others_keep_rows, release_adds_no_row }
import ./writing { Row, write_rows }

// The first row that matches decides. `held` has the positions of the table's rules, in order, and
// `answered_hits` is the total of their hits.
pub type RowTable<T: Owned + Copy + Equal> {
  pub readonly layout: List<Field>,
  pub readonly rows: List<Row<T>>,
  pub readonly held: List<Size>,
  pub readonly answered_hits: Count,
  patterns: List<Pattern>,
  matcher: Matcher,
}
  claim @patterns.size == @rows.size and every at, row in @rows {
    row.ranges.size == @layout.size and @patterns[at].is_of(row.ranges)
  }
  claim @matcher.indexes(patterns_of(@patterns))
  claim ascend(@held) and every field in @layout { 1 <= field.bits <= 63 }

pub RowTable is Equal

// `not_held` has the position that was asked for.
pub type InvalidRelease = not_held(Int) | wrong_list

InvalidRelease is Shown {
  fn text(self) -> Text {
    match self {
      :not_held(position) => "the table doesn't hold rule {position}"
      :wrong_list => "the table wasn't made from this list"
    }
  }
}

// A row's ranges, in the form that the index takes.
data Pattern { conditions: List<Values> }

Pattern is Matchable {
  fn pattern(self) -> [Values] { @conditions }
}

fn Pattern.new(ranges: [Range]) -> Pattern {
  claim result.is_of(ranges)

  Pattern { conditions: ranges.map(range => Values.of_ranges([range])) }
}

spec fn Pattern.is_of(self, ranges: [Range]) -> Bool {
  @conditions.size == ranges.size and every at, range in ranges {
    every value: Int { @conditions[at].holds(value) == range.holds(value) }
  }
}

fn RowTable.new(
  take layout: List<Field>,
  take rows: List<Row<T>>,
  take held: List<Size>,
  answered_hits: Count,
) -> RowTable<T> {
  require rows.all(row => row.ranges.size == layout.size)
  require held.is_sorted() and held.size.all_below(at => at == 0 or held[at - 1] != held[at])
  require layout.all(field => 1 <= field.bits <= 63)
  claim result.layout == old layout and identical(result.rows, old rows)
  claim result.held == old held and result.answered_hits == answered_hits

  patterns = rows.map(row => Pattern(row.ranges))
  matcher = Matcher.new(patterns)
  RowTable { layout, rows, held, answered_hits, patterns, matcher }
}

pub fn RowTable.lookup(self, input: [Int]) -> Verdict<T> {
  require input.size == @layout.size
  claim result == verdict_of(@rows, input)

  @rows[@matcher.first_match(@patterns, input) else return :defer].verdict
}

// Returns the length of the prefix that one of the table's rows has in a field. That's 0 for the
// whole field, the field's width for a single value, and none in a range field.
pub fn RowTable.prefix_length(self, row: Row<T>, field: Size) -> Int? {
  claim (result is none) == (@layout[field].kind is :range)
  claim if can_hold(@layout, row.ranges) and result is some(length) {
    row.ranges[field].high - row.ranges[field].low + 1 == 1 << (@layout[field].bits - length)
  }

  @layout[field].prefix_length(row.ranges[field])
}

// Returns a table of the other held rules, with just the guards that they need. `list` is the one
// that this table was made from.
pub fn RowTable.release(self, list: RuleList<T>, position: Int) -> RowTable<T>
    fails InvalidRelease {
  claim succeeds == ((any other in @held { other == position }) and @is_from(list))
  claim if every other in @held { other != position } { fails InvalidRelease.not_held(position) }
  claim if succeeds { result.layout == @layout and result.is_from(list) }
  claim if succeeds { result.held == @held.filter(other => other != position) }
  claim if succeeds {
    result.answered_hits == @answered_hits - hits_at(list.rules, position)
  }

  // The other rules keep their rows, in order, and no row answers for this one.
  claim if succeeds {
    answers_in(result.rows) == apart_from(answers_in(@rows), position)
  }

  claim if succeeds { result.rows.size <= @rows.size }
  claim if succeeds {
    has_needed_guards(result.rows, @layout, list.rules, result.held)
  }

  // The rest is what `row_table` claims of its rows.
  claim if succeeds {
    every row in result.rows { can_hold(@layout, row.ranges) }
  }

  claim every input: List<Int> {
    if succeeds and verdict_of(result.rows, input) is :answer(outcome) {
      outcome_of(list.rules, input) == outcome and is_within(@layout, input)
    }
  }

  claim every input: List<Int> {
    if succeeds and is_within(@layout, input) and verdict_of(result.rows, input) is :defer {
      every other in result.held { not is_first_match(list.rules, input, other) }
    }
  }

  if @held.all(other => other != position) { fail :not_held(position) }
  conflicts = Conflicts.new(list)
  if not @agrees_with(list, conflicts) { fail :wrong_list }

  // Dropping the rule's rows wouldn't do, as they may be serving as guards for the rules below.
  held = @held.filter(other => other != position)
  rows = write_rows(list.rules, conflicts, @layout, held)
  proof others_keep_rows(@layout, list.rules, @held, position)
  proof release_adds_no_row(rows, @rows, @layout, list.rules, @held, position)
  RowTable<T>.new(@layout, rows, held, @answered_hits - list.rules[position].hits)
}

// The list gives the held rules just this table's hits and rows.
pub spec fn RowTable.is_from(self, list: RuleList<T>) -> Bool {
  list.field_count == @layout.size
    and (every position in @held { position < list.rules.size })
    and hits_of(@held, list.rules) == @answered_hits
    and write_rows(list.rules, Conflicts.new(list), @layout, @held) == @rows
}

fn RowTable.agrees_with(self, list: RuleList<T>, conflicts: Conflicts) -> Bool {
  list.field_count == @layout.size
    and @held.all(position => position < list.rules.size)
    and @held.sum(position => list.rules[position].hits) == @answered_hits
    and are_alike(write_rows(list.rules, conflicts, @layout, @held), @rows)
}

// This is `==`, but for outcomes such as NaN, which don't equal themselves.
fn are_alike<T: Owned + Copy + Equal>(rows: [Row<T>], others: [Row<T>]) -> Bool {
  claim result == (rows == others)

  rows.size == others.size and rows.size.all_below(at => {
    a = rows[at]
    b = others[at]
    a.ranges == b.ranges
      and a.positions == b.positions
      and (a.verdict == b.verdict or (a.verdict != a.verdict and b.verdict != b.verdict))
  })
}

pub fn row_table<T: Owned + Copy + Equal>(
  list: RuleList<T>,
  layout: [Field],
  capacity: Size,
) -> RowTable<T> fails InvalidLayout {
  claim succeeds
    == (layout.size == list.field_count and every field in layout { 1 <= field.bits <= 63 })
  claim if succeeds { result.layout == layout and result.rows.size <= capacity }
  claim if succeeds { result.is_from(list) }
  claim if succeeds {
    every row in result.rows { can_hold(layout, row.ranges) }
  }

  claim if succeeds { result.answered_hits == hits_of(result.held, list.rules) }

  // An answer is the full list's, and is only given within the layout.
  claim every input: List<Int> {
    if succeeds and verdict_of(result.rows, input) is :answer(outcome) {
      outcome_of(list.rules, input) == outcome and is_within(layout, input)
    }
  }

  // No input within the layout is deferred if its first match is held.
  claim every input: List<Int> {
    if succeeds and is_within(layout, input) and verdict_of(result.rows, input) is :defer {
      every position in result.held { not is_first_match(list.rules, input, position) }
    }
  }

  check_layout(layout, list.field_count)
  conflicts = Conflicts.new(list)
  held = choose(Catalog<T>.new(list, conflicts, layout, capacity))
  rows = write_rows(list.rules, conflicts, layout, held)

  // Nothing is proved about how a draft counts its room, so the total is checked.
  if rows.size > capacity {
    panic("the chosen rules took more rows than they were given")
  }

  RowTable<T>.new(layout, rows, held, held.sum(position => list.rules[position].hits))
}

spec fn ascend(positions: [Size]) -> Bool {
  every later in 0..positions.size {
    every earlier in 0..later { positions[earlier] < positions[later] }
  }
}
