// Some neighboring rules of an order. They're divided into short runs, whose totals let a search
// pass over most of them.

import masks { bitmask_x32 }
import ../common/load { Load }
import ./amount { Amount }

// Describes a run or a block. `bulge` is at least the most by which the hits of its first few rules
// exceed their share, if all its hits were shared out by cost.
pub data Summary { count: Size = 0, load: Load = Load {}, bulge: Int = 0 }

// `part` describes each of the pieces that make up the whole, in order.
inline fn summary_of<N: Amount + Plain + Ordered>(
  part_count: Size,
  part_at: fn(Size) -> Summary,
) -> Summary {
  var count = 0, load = Load {}
  for at in 0..part_count {
    piece = part_at(at)
    (count, load) = (count + piece.count, load.plus(piece.load))
  }

  if load.cost == 0 { return Summary { count, load, bulge: load.hits } }

  // These are multiplied by the whole cost, to keep them exact.
  var excess = N.product(0, 0), most = excess
  for at in 0..part_count {
    piece = part_at(at)
    before = excess
    excess = excess.plus(
      N.product(piece.load.hits, load.cost).minus(N.product(piece.load.cost, load.hits))
    )
    most = max(most, max(before, excess).plus(N.product(piece.bulge, load.cost)))
  }

  most = min(most, N.product(load.hits, load.cost))
  Summary { count, load, bulge: most.plus(N.product(load.cost - 1, 1)).quotient(load.cost) }
}

fn run_of<N: Amount + Plain + Ordered>(rules: [u32], loads: [Load]) -> Summary {
  summary_of<N>(rules.size, at => Summary { count: 1, load: loads[rules[at]] })
}

// A rule with no hits and no cost doesn't show in any total, so a block notes that it may have one.
pub type Block {
  pub readonly id: u32,
  pub readonly rules: List<u32> = [],
  pub readonly runs: List<Summary> = [],
  pub readonly may_hide_rules: Bool = false,
  run_size: Size,
}

pub fn Block.new(id: u32, run_size: Size) -> Block { Block { id, run_size } }

pub fn Block.summary<N: Amount + Plain + Ordered>(self) -> Summary {
  summary_of<N>(@runs.size, at => @runs[at])
}

pub simd fn Block.offset_of(self, rule: u32) -> Size {
  var at = 0
  while at + 32 <= @rules.size {
    window = @rules[at..at + 32]
    found = bitmask_x32(lane => window[lane] == rule)
    if found != 0 { return at + found.trailing_zeros() }
    at += 32
  }

  at + (@rules[at..].find(rule) else panic("a rule is in the block that it's filed under"))
}

// Returns the run that holds this offset, and where it starts. The block's end is in its last run.
pub fn Block.run_at(self, offset: Size) -> (Size, Size) {
  var run = 0, start = 0
  while run + 1 < @runs.size and start + @runs[run].count <= offset {
    start += @runs[run].count
    run += 1
  }

  (run, start)
}

pub fn Block.insert<N: Amount + Plain + Ordered>(
  edit self,
  offset: Size,
  added: [u32],
  loads: [Load],
) {
  tail_size = @rules.size - offset
  @rules.grow_by(added.size, 0)
  @rules.copy_items(offset, offset + added.size, tail_size)
  @rules[offset..offset + added.size].copy_from(added)
  if added.any(rule => loads[rule].is_zero()) { @may_hide_rules = true }

  if @runs.is_empty() { @runs.push(Summary {}) }
  (run, start) = @run_at(offset)
  grown = @rules[start..start + @runs[run].count + added.size]
  if 2 * grown.size <= 3 * @run_size {
    @runs[run] = run_of<N>(grown, loads)
  } else {
    pieces = grown.chunks(even_size(grown.size, @run_size))
    @runs.replace_range(run, run + 1, pieces.map(piece => run_of<N>(piece, loads)))
  }
}

// The size that divides `total` most evenly into the fewest parts of at most `most`.
pub fn even_size(total: Size, most: Size) -> Size { total.ceil_div(total.ceil_div(most)) }

// Takes out the wanted rules among the offsets `from..to`, and appends them to `taken`.
pub fn Block.extract<N: Amount + Plain + Ordered>(
  edit self,
  from: Size,
  to: Size,
  loads: [Load],
  edit taken: List<u32>,
  is_wanted: fn(u32) -> Bool,
) {
  var (run, start) = @run_at(from)
  var end = to
  while start < end {
    first = max(start, from)
    last = min(start + @runs[run].count, end)
    first_wanted = first + (@rules[first..last].find_where(is_wanted) else (last - first))
    var kept = first_wanted
    for offset in first_wanted..last {
      rule = @rules[offset]
      @rules[kept] = rule
      if is_wanted(rule) { taken.push(rule) } else { kept += 1 }
    }

    count = @runs[run].count - (last - kept)
    if kept < last {
      @rules.remove_range(kept, last)
      @runs[run] = run_of<N>(@rules[start..start + count], loads)
    }

    if count == 0 { @runs.remove(run) } else { run += 1 }
    (start, end) = (start + count, end - (last - kept))
  }
}
