// Cuts the Ints into numbered intervals, and finds a value's interval in a few steps.

import sorted/numbers { sort_ints }
import ../values { Range, covers }

// A search ends by comparing the value with this many ends, without a branch.
const window = 8

type Shift = Int where 0 <= it < 64

// Divides the values from `low` to `high` equally among some cells. A cell holds the first interval
// that ends in it or later. If too many end in it, it holds minus the number of a finer grid.
data Grid { low: Int, high: Int, shift: Shift, first_cell: Size } where low <= high

// The intervals from `first` to `last`, which are all that a search has left to choose from.
data Run { first: Size, last: Size }

// `ends` has each interval's last value. The largest Int is repeated, to fill the last window.
// `top_grid` is a copy of the first grid, which saves every search a read. `runs` has the run that
// each grid divides.
pub type Intervals {
  ends: List<Int>,
  top_grid: Grid,
  grids: List<Grid>,
  cells: List<i32>,
  runs: List<Run>,
}
  claim @ends.size >= window and @ends[@ends.size - window] == Int.max_value()
  claim ascend(@ends)
  claim @grids.size == @runs.size and @grids.size > 0 and @grids[0] == @top_grid
  claim @runs[0].first == 0 and @runs[0].last >= @ends.size - window
  claim are_sound(@grids, @ends, @cells, @runs)

pub Intervals is Equal

// The ends may be repeated, and be in any order.
pub fn Intervals.new(take cuts: List<Int>) -> Intervals {
  claim every cut in old cuts { result.is_cut_after(cut) }

  ends = padded(cuts)
  whole = Run { first: 0, last: max(ends.size - window, 1) }
  var runs: List<Run> = [whole], grids = List<Grid>(), cells = List<i32>()
  while grids.size < runs.size {
    // Cells and runs are only ever appended, so the grids so far stay sound.
    invariant are_sound(grids, ends, cells, runs)

    grid = add_cells(ends, runs[grids.size], edit cells, edit runs)
    grids.push(grid)
  }

  grids.shrink_to_fit()
  cells.shrink_to_fit()
  Intervals { ends, top_grid: grids[0], grids, cells, runs }
}

fn padded(take ends: List<Int>) -> List<Int> {
  claim result.size >= window and result[result.size - window] == Int.max_value()
  claim ascend(result)
  claim every end in old ends { result.has(end) }

  sort_ints(edit ends)
  ends.dedup()
  if ends.last() == Int.max_value() { ends.pop() }
  ends.reserve_exact(window)
  ends.grow_by(window, Int.max_value())
  ends.shrink_to_fit()
  ends
}

// Adds the ends that make each of these ranges a run of whole intervals.
pub fn add_ends(edit ends: List<Int>, ranges: [Range]) {
  claim every end in old ends { ends.has(end) }
  claim has_ends(ends, ranges)

  for range in ranges {
    if range.low > Int.min_value() { ends.push(range.low - 1) }
    if range.high < Int.max_value() { ends.push(range.high) }
  }
}

// Returns the grid for a run. Each of its cells that's too crowded adds a run for a finer one.
fn add_cells(ends: [Int], run: Run, edit cells: List<i32>, edit runs: List<Run>) -> Grid {
  proved require runs.size > 0 and ascend(ends)
  claim (old cells).is_prefix_of(cells) and (old runs).is_prefix_of(runs)
  claim result.is_sound(run, ends, cells, runs)

  (low, high) = (ends[run.first], ends[run.last - 1])
  shift = max(distance(low, high).bit_width() - (run.last - run.first).bit_width(), 0)
  grid = Grid { low, high, shift, first_cell: cells.size }
  end = grid.cell_of(high) + 1
  cells.reserve(end - cells.size)

  var first = run.first
  for cell in grid.first_cell..end {
    invariant cells.size == cell
      and (old cells).is_prefix_of(cells)
      and (old runs).is_prefix_of(runs)
    invariant run.first <= first <= run.last
    invariant every value: Int {
      if run.holds(ends, value) and grid.exact_cell_of(value) < cell {
        leads_on(cells[grid.exact_cell_of(value)], ends, runs, value)
      }
    }

    part = grid.run_in(cell, ends, first, run)
    if part.last - first > window {
      cells.push(i32(-runs.size))
      runs.push(part)
    } else {
      cells.push(i32(first))
    }

    first = part.last
  }

  grid
}

// Returns the part of a grid's run that's left in one cell, given where it starts.
inline fn Grid.run_in(self, cell: Int, ends: [Int], first: Size, run: Run) -> Run {
  proved require run.first <= first <= run.last <= ends.size
  proved require first == run.first or @exact_cell_of(ends[first - 1]) < cell
  claim result.first == first and first <= result.last <= run.last
  claim result.last == run.first or @exact_cell_of(ends[result.last - 1]) <= cell
  claim every value: Int {
    if run.holds(ends, value) and @exact_cell_of(value) == cell { result.holds(ends, value) }
  }

  var last = first
  while last < run.last and @cell_of(ends[last]) <= cell { last += 1 }
  Run { first, last }
}

// The distance between two Ints always fits in a u64, so this wrapping subtraction is exact.
fn distance(low: Int, high: Int) -> u64 {
  claim if low <= high { result == high - low }

  u64.wrap(high) -% u64.wrap(low)
}

// A value outside the grid belongs to the nearest cell.
inline fn Grid.cell_of(self, value: Int) -> Int {
  claim result == @exact_cell_of(value)

  @first_cell + Int(distance(@low, min(max(value, @low), @high)) >> @shift)
}

pub fn Intervals.count(self) -> Size { @ends.size - window + 1 }

pub inline fn Intervals.find(self, value: Int) -> Size {
  claim result == @interval_of(value)

  var cell = Int(@cells[@top_grid.cell_of(value)])
  while cell < 0 {
    invariant leads_on(cell, @ends, @runs, value)

    cell = @cells[@grids[-cell].cell_of(value)]
  }

  cell + count_below(@ends[cell..cell + window], value)
}

inline fn count_below(nearest: [Int], value: Int) -> Size {
  proved require nearest.size == window and ascend(nearest)
  claim result <= window
  claim result == 0 or nearest[result - 1] < value
  claim result == window or value <= nearest[result]

  var count: Size = 0
  for k in 0..window { count += Int(nearest[k] < value) }

  count
}

pub fn Intervals.bounds(self) -> List<Range> {
  claim @have_bounds(result)

  List.filled_by(@count(), interval => @range_of(interval))
}

fn Intervals.range_of(self, interval: Size) -> Range {
  claim @is_range_of(interval, result)

  low = if interval == 0 { Int.min_value() } else { @ends[interval - 1] + 1 }
  Range { low, high: @ends[interval] }
}

// Returns the first interval that the range touches, and the one after its last.
pub fn Intervals.span_of(self, range: Range) -> (Size, Size) {
  claim result.0 == @interval_of(range.low) and result.1 == @interval_of(range.high) + 1

  (@find(range.low), @find(range.high) + 1)
}

pub spec fn Intervals.interval_of(self, value: Int) -> Int {
  opaque

  claim 0 <= result < @count()

  @ends[..@ends.size - window].find_where(end => value <= end) else (@ends.size - window)
}

pub spec fn Intervals.is_range_of(self, interval: Int, range: Range) -> Bool {
  @interval_of(range.low) == interval
    and @interval_of(range.high) == interval
    and every value: Int { range.holds(value) == (@interval_of(value) == interval) }
}

pub spec fn Intervals.have_bounds(self, bounds: [Range]) -> Bool {
  bounds.size == @count() and every interval, range in bounds { @is_range_of(interval, range) }
}

pub spec fn Intervals.is_cut_after(self, value: Int) -> Bool { @ends.has(value) }

pub spec fn has_ends(ends: [Int], ranges: [Range]) -> Bool {
  every range in ranges {
    (range.low == Int.min_value() or any end in ends { end == range.low - 1 })
      and (range.high == Int.max_value() or ends.has(range.high))
  }
}

pub spec fn Intervals.touch(self, ranges: [Range], interval: Int) -> Bool {
  any range in ranges {
    @interval_of(range.low) <= interval <= @interval_of(range.high)
  }
}

// The ranges have all of each interval that they touch.
pub spec fn Intervals.suit(self, ranges: [Range]) -> Bool {
  opaque

  every value: Int { covers(ranges, value) == @touch(ranges, @interval_of(value)) }
}

spec fn ascend(ends: [Int]) -> Bool {
  opaque

  every later in 0..ends.size {
    every earlier in 0..later { ends[earlier] <= ends[later] }
  }
}

spec fn Grid.exact_cell_of(self, value: Int) -> Int {
  opaque

  claim result >= @first_cell

  @first_cell + (u64(min(max(value, @low), @high) - @low) >> @shift)
}

spec fn Run.holds(self, ends: [Int], value: Int) -> Bool { is_among(ends, @first, @last, value) }

spec fn is_among(ends: [Int], first: Int, last: Int, value: Int) -> Bool {
  (first == 0 or (0 < first <= ends.size and ends[first - 1] < value))
    and (last >= ends.size or (last >= 0 and value <= ends[last]))
}

// What a cell holds leads to the value's interval: it names a window or a finer grid that has it.
spec fn leads_on(cell: Int, ends: [Int], runs: [Run], value: Int) -> Bool {
  if cell >= 0 {
    is_among(ends, cell, cell + window, value)
  } else {
    -cell < runs.size and runs[-cell].holds(ends, value)
  }
}

spec fn Grid.is_sound(self, run: Run, ends: [Int], cells: [i32], runs: [Run]) -> Bool {
  every value: Int {
    if run.holds(ends, value) {
      @exact_cell_of(value) < cells.size
        and leads_on(cells[@exact_cell_of(value)], ends, runs, value)
    }
  }
}

spec fn are_sound(grids: [Grid], ends: [Int], cells: [i32], runs: [Run]) -> Bool {
  opaque

  grids.size <= runs.size and every at, grid in grids { grid.is_sound(runs[at], ends, cells, runs) }
}

proof fn cells_ascend(grid: Grid, a: Int, b: Int) {
  about grid.exact_cell_of(a), grid.exact_cell_of(b)
  claim if a <= b or b == grid.high { grid.exact_cell_of(a) <= grid.exact_cell_of(b) }
}

pub proof fn intervals_ascend(intervals: Intervals, a: Int, b: Int) {
  about intervals.interval_of(a), intervals.interval_of(b)
  claim if a <= b { intervals.interval_of(a) <= intervals.interval_of(b) }
}
