// A front table that fits a switch's rows.

import ../choice as front_choice { hits_of }
import ../conflicts { Conflicts }
import ../front { Verdict }
import ../indexing { rows_of }
import ../matcher { Matcher }
import ../rules { Count, RuleList, accepts, is_first_match, outcome_of }
import ../values { Range, Values }
import ./catalog { Catalog }
import ./choice { choose }
import ./fairness { verdict_of }
import ./layout { Field, InvalidLayout, can_hold, check_layout, is_within }
import ./regions { encloses }
import ./writing { Row, write_rows }

// The first row that matches decides. `held` has the positions of the table's rules, in order, and
// `answered_hits` is the total of their hits.
pub type RowTable<T: Owned + Copy + Equal> {
  pub readonly layout: List<Field>,
  pub readonly rows: List<Row<T>>,
  pub readonly held: List<Size>,
  pub readonly answered_hits: Count,
  patterns: List<Pattern>,
  matcher: Matcher,
}
  claim @patterns.size == @rows.size and every at, row in @rows {
    row.ranges.size == @layout.size and @patterns[at].is_of(row.ranges)
  }
  claim @matcher.indexes(rows_of(@patterns))

pub RowTable is Equal

// `not_held` has the position that was asked for.
pub type InvalidRelease = not_held(Int)

InvalidRelease is Shown {
  fn text(self) -> Text {
    match self {
      :not_held(position) => "the table doesn't hold rule {position}"
    }
  }
}

// A row's ranges, in the form that the index takes.
data Pattern { conditions: List<Values> }

Pattern is indexing.Row {
  fn row(self) -> [Values] { @conditions }
}

fn Pattern.new(ranges: [Range]) -> Pattern {
  claim result.is_of(ranges)

  Pattern { conditions: ranges.map(range => Values.of_ranges([range])) }
}

spec fn Pattern.is_of(self, ranges: [Range]) -> Bool {
  @conditions.size == ranges.size and every at, range in ranges {
    every value: Int { @conditions[at].holds(value) == range.holds(value) }
  }
}

fn RowTable.new(
  take layout: List<Field>,
  take rows: List<Row<T>>,
  take held: List<Size>,
  answered_hits: Count,
) -> RowTable<T> {
  require rows.all(row => row.ranges.size == layout.size)
  claim result.layout == old layout and identical(result.rows, old rows)
  claim result.held == old held and result.answered_hits == answered_hits

  patterns = rows.map(row => Pattern(row.ranges))
  matcher = Matcher.new(patterns)
  RowTable { layout, rows, held, answered_hits, patterns, matcher }
}

pub fn RowTable.lookup(self, input: [Int]) -> Verdict<T> {
  require input.size == @layout.size
  claim result == verdict_of(@rows, input)

  @rows[@matcher.first_match(@patterns, input) else return :defer].verdict
}

// Returns the length of the prefix that one of the table's rows has in a field. That's 0 for the
// whole field, the field's width for a single value, and none in a range field.
pub fn RowTable.prefix_length(self, row: Row<T>, field: Size) -> Int? {
  claim (result is none) == (@layout[field].kind is :range)
  claim if can_hold(@layout, row.ranges) and result is some(length) {
    row.ranges[field].high - row.ranges[field].low + 1 == 1 << (@layout[field].bits - length)
  }

  @layout[field].prefix_length(row.ranges[field])
}

// Returns a table of the other held rules, with just the guards that they need. `list` is the one
// that this table was made from.
pub fn RowTable.release(self, list: RuleList<T>, position: Int) -> RowTable<T>
    fails InvalidRelease {
  place = @held.find_where(other => other == position) else fail :not_held(position)
  held = @held[..place] + @held[place + 1..]

  // Dropping the rule's rows wouldn't do, as they may be serving as guards for the rules below.
  rows = write_rows(list.rules, Conflicts.new(list), @layout, held)
  RowTable<T>.new(@layout, rows, held, @answered_hits - list.rules[position].hits)
}

pub fn row_table<T: Owned + Copy + Equal>(
  list: RuleList<T>,
  layout: [Field],
  capacity: Size,
) -> RowTable<T> fails InvalidLayout {
  claim succeeds
    == (layout.size == list.field_count and every field in layout { 1 <= field.bits <= 63 })
  claim if succeeds { result.layout == layout and result.rows.size <= capacity }
  claim if succeeds {
    every row in result.rows { can_hold(layout, row.ranges) }
  }

  claim if succeeds { result.answered_hits == hits_of(result.held, list.rules) }

  // An answer is the full list's, and is only given within the layout.
  claim every input: List<Int> {
    if succeeds and verdict_of(result.rows, input) is :answer(outcome) {
      outcome_of(list.rules, input) == outcome and is_within(layout, input)
    }
  }

  // No input within the layout is deferred if its first match is held.
  claim every input: List<Int> {
    if succeeds and is_within(layout, input) and verdict_of(result.rows, input) is :defer {
      every position in result.held { not is_first_match(list.rules, input, position) }
    }
  }

  check_layout(layout, list.field_count)
  conflicts = Conflicts.new(list)
  held = choose(Catalog<T>.new(list, conflicts, layout, capacity))
  rows = write_rows(list.rules, conflicts, layout, held)

  // Nothing is proved about how a draft counts its room, so the total is checked.
  if rows.size > capacity {
    panic("the chosen rules took more rows than they were given")
  }

  RowTable<T>.new(layout, rows, held, held.sum(position => list.rules[position].hits))
}
