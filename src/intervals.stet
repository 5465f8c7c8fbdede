// Cuts the Ints into numbered intervals, and finds a value's interval in a few steps.

import sorted/numbers { sort_ints }
import ./values { Range }

// A search ends by comparing the value with this many ends, without a branch.
const window = 8

type Shift = Int where 0 <= it < 64

// Divides the values from `low` to `high` equally among some cells. A cell holds the first interval
// that ends in it or later. If too many end in it, it holds minus the number of a finer grid.
data Grid { low: Int = 0, high: Int = 0, shift: Shift = 0, first_cell: Size = 0 }

// `ends` has each interval's last value. The largest Int is repeated, to fill the last window.
// `top_grid` is a copy of the first grid, which saves every search a read.
pub type Intervals {
  ends: List<Int>,
  top_grid: Grid = Grid {},
  grids: List<Grid> = [],
  cells: List<i32> = [],
}

pub Intervals is Equal

// The ends may be repeated, and be in any order.
pub fn Intervals.new(take ends: List<Int>) -> Intervals {
  sort_ints(edit ends)
  ends.dedup()
  if ends.last() == Int.max_value() { ends.pop() }
  cut_count = ends.size
  ends.reserve_exact(window)
  ends.grow_by(window, Int.max_value())
  ends.shrink_to_fit()

  var intervals = Intervals { ends }
  intervals.add_grid(0, max(cut_count, 1))
  intervals.top_grid = intervals.grids[0]
  intervals.grids.shrink_to_fit()
  intervals.cells.shrink_to_fit()
  intervals
}

// Adds the ends that make each of these ranges a run of whole intervals.
pub fn add_ends(edit ends: List<Int>, ranges: [Range]) {
  for range in ranges {
    if range.low > Int.min_value() { ends.push(range.low - 1) }
    if range.high < Int.max_value() { ends.push(range.high) }
  }
}

fn Intervals.add_grid(edit self, first: Size, end: Size) {
  (low, high) = (@ends[first], @ends[end - 1])
  shift = max(distance(low, high).bit_width() - (end - first).bit_width(), 0)
  grid = Grid { low, high, shift, first_cell: @cells.size }
  last_cell = grid.cell_of(high)
  @grids.push(grid)
  @cells.grow_to(last_cell + 1, 0)
  for interval in first..end { @cells[grid.cell_of(@ends[interval])] += 1 }

  var next = first
  for cell in grid.first_cell..=last_cell {
    count = Int(@cells[cell])
    @cells[cell] = i32(if count > window { -@grids.size } else { next })

    // allow(may-not-terminate): a finer grid is at most a quarter as wide, so this stays shallow.
    if count > window { @add_grid(next, next + count) }
    next += count
  }
}

// The distance between two Ints always fits in a u64, so this wrapping subtraction is exact.
fn distance(low: Int, high: Int) -> u64 { u64.wrap(high) -% u64.wrap(low) }

// A value outside the grid belongs to the nearest cell.
inline fn Grid.cell_of(self, value: Int) -> Int {
  @first_cell + Int(distance(@low, min(max(value, @low), @high)) >> @shift)
}

pub fn Intervals.count(self) -> Size { @ends.size - window + 1 }

pub inline fn Intervals.find(self, value: Int) -> Size {
  var cell = Int(@cells[@top_grid.cell_of(value)])
  while cell < 0 { cell = @cells[@grids[-cell].cell_of(value)] }

  nearest = @ends[cell..cell + window]
  for k in 0..window { cell += Int(nearest[k] < value) }
  cell
}

pub fn Intervals.range_of(self, interval: Size) -> Range {
  low = if interval == 0 { Int.min_value() } else { @ends[interval - 1] + 1 }
  Range { low, high: @ends[interval] }
}

// Returns the first interval that the range touches, and the one after its last.
pub fn Intervals.span_of(self, range: Range) -> (Size, Size) {
  (@find(range.low), @find(range.high) + 1)
}
