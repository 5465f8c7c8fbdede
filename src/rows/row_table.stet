// A front table that fits a switch's rows.

import ../conflicts { Conflicts }
import ../front { Verdict }
import ../indexing
import ../matcher { Matcher }
import ../rules { Count, RuleList }
import ../values { Values }
import ./catalog { Catalog }
import ./choice { choose }
import ./layout { Field, InvalidLayout, check_layout }
import ./writing { Row, write_rows }

// The first row that matches decides. `held` has the positions of the table's rules, in order, and
// `answered_hits` is the total of their hits.
pub type RowTable<T: Owned + Copy + Equal> {
  pub readonly layout: List<Field>,
  pub readonly rows: List<Row<T>>,
  pub readonly held: List<Size>,
  pub readonly answered_hits: Count,
  patterns: List<Pattern>,
  matcher: Matcher,
}

pub RowTable is Equal

// A row's ranges, in the form that the index takes.
data Pattern { conditions: List<Values> }

Pattern is indexing.Row {
  fn row(self) -> [Values] { @conditions }
}

fn RowTable.new(
  take layout: List<Field>,
  take rows: List<Row<T>>,
  take held: List<Size>,
  answered_hits: Count,
) -> RowTable<T> {
  patterns =
    rows.map(row => Pattern { conditions: row.ranges.map(range => Values.of_ranges([range])) })
  matcher = Matcher.new(patterns)
  RowTable { layout, rows, held, answered_hits, patterns, matcher }
}

pub fn RowTable.lookup(self, input: [Int]) -> Verdict<T> {
  require input.size == @layout.size

  @rows[@matcher.first_match(@patterns, input) else return :defer].verdict
}

// Returns the length of the prefix that one of the table's rows has in a field. That's 0 for the
// whole field, the field's width for a single value, and none in a range field.
pub fn RowTable.prefix_length(self, row: Row<T>, field: Size) -> Int? {
  @layout[field].prefix_length(row.ranges[field])
}

pub fn row_table<T: Owned + Copy + Equal>(
  list: RuleList<T>,
  layout: [Field],
  capacity: Size,
) -> RowTable<T> fails InvalidLayout {
  check_layout(layout, list.field_count)
  conflicts = Conflicts.new(list)
  held = choose(Catalog<T>.new(list, conflicts, layout, capacity))
  rows = write_rows(list.rules, conflicts, layout, held)

  // Nothing is proved about how a draft counts its room, so the total is checked.
  if rows.size > capacity {
    panic("the chosen rules took more rows than they were given")
  }

  RowTable<T>.new(layout, rows, held, held.sum(position => list.rules[position].hits))
}
