// Finds where to move one rule to save the most. Each bound rule that it meets joins it, and they
// pass all the others. The answer is the one that trying every place would give, but a block or a
// run is only looked into if its totals leave room for the best place to be there.

import ../common/load { Load }
import ./amount { Amount }
import ./block { Block, Summary }
import ./order { Group, Order, Place }
import ./precedence { Direction }

// How far a move has got: the load of the rules that are moving, and what they've saved.
data Progress<N: Amount + Plain + Ordered> { moving: Load, saved: N }

// When one load passes another, it gains `pull(moving, passed)` and loses `pull(passed, moving)`.
inline fn pull<N: Amount + Plain + Ordered>(moving: Load, passed: Load, direction: Direction) -> N {
  match direction {
    :forward => N.product(moving.hits, passed.cost)
    :back => N.product(moving.cost, passed.hits)
  }
}

// Crosses a stretch of rules, of whose load `bound` joins the move. If that's all or none of it,
// the saving is exact. Otherwise it's the most that it could be.
inline fn Progress.across(self, whole: Load, bound: Load, direction: Direction) -> Progress<N> {
  (grown, passed) = (@moving.plus(bound), whole.minus(bound))
  saving = pull<N>(grown, passed, direction).minus(pull<N>(passed, @moving, direction))
  Progress { moving: grown, saved: @saved.plus(saving) }
}

// The most that a move could save by ending in a stretch that has no bound rules.
inline fn Progress.peak_in(self, stretch: Summary, direction: Direction) -> N {
  after = @across(stretch.load, Load {}, direction)
  max(@saved, after.saved).plus(N.product(@moving.cost, stretch.bulge))
}

// Says whether a move might save `goal` by ending in this stretch. It can't save more than if it
// lost nothing there, or than if its bound rules joined at once and cost nothing to bring along.
inline fn Progress.might_reach(
  self,
  goal: N,
  stretch: Summary,
  bound: Load,
  direction: Direction,
) -> Bool {
  grown = @moving.plus(bound)
  if @saved.plus(pull<N>(grown, stretch.load.minus(bound), direction)) < goal { return false }

  saving = pull<N>(grown, stretch.load, direction).minus(pull<N>(stretch.load, @moving, direction))
  peak = max(@saved, @saved.plus(saving)).plus(N.product(grown.cost, stretch.bulge))
  peak >= goal.minus(pull<N>(bound, @moving, direction))
}

// The offsets `start..end` of a block, in which a move can save no more than `peak`.
data Lead<N: Amount + Plain + Ordered> {
  block: Size,
  start: Size,
  end: Size,
  before: Progress<N>,
  peak: N,
}

// The best move, if there is one, saves at least `goal`. The lists are kept for their space.
pub type Scout<N: Amount + Plain + Ordered> {
  goal: N,
  block_leads: List<Lead<N>> = [],
  run_leads: List<Lead<N>> = [],
}

pub fn Scout.new() -> Scout<N> { Scout { goal: N.product(1, 1) } }

// Returns the last rule to pass, or none if no move saves anything. The shorter move wins a tie.
pub fn Scout.best_place(
  edit self,
  order: Order<N>,
  group: Group,
  from: Place,
  direction: Direction,
) -> Place? {
  // Each arm gets its own copy of the search, with no tests of the direction.
  match direction {
    :forward => @search(order, group, from, :forward)
    :back => @search(order, group, from, :back)
  }
}

inline fn Scout.search(
  edit self,
  order: Order<N>,
  group: Group,
  from: Place,
  direction: Direction,
) -> Place? {
  @goal = N.product(1, 1)
  @block_leads.clear()
  @run_leads.clear()
  @cross_blocks(order, group, from, direction)
  for at in 0..@block_leads.size {
    lead = @block_leads[at]
    if lead.peak < @goal { continue }
    _ = @cross_runs(order, group, lead.block, lead.before, Load {}, direction)
  }

  var best: Place? = none
  for lead in @run_leads {
    if lead.peak < @goal { continue }
    rules = order.blocks[lead.block].rules[lead.start..lead.end]
    (most, offset) = if has_bound(order, group, lead.block, from) {
      best_in(rules, order.loads, lead.before, direction, rule => group.has(rule))
    } else {
      best_in(rules, order.loads, lead.before, direction, _ => false)
    }

    // A block's leads are in the order of the move, but the blocks aren't.
    is_nearer = best is not some(place) or (lead.block - place.block) * direction.step < 0
    if most > @goal or (most == @goal and is_nearer) {
      (best, @goal) = (Place { block: lead.block, offset: lead.start + offset }, most)
    }
  }

  best
}

inline fn has_bound<N: Amount + Plain + Ordered>(
  order: Order<N>,
  group: Group,
  block: Size,
  from: Place,
) -> Bool {
  group.loads[block] != if block == from.block { order.loads[group.rule] } else { Load {} }
}

// Goes from the rule toward the end of the order, collecting leads, for as long as there's hope.
inline fn Scout.cross_blocks(
  edit self,
  order: Order<N>,
  group: Group,
  from: Place,
  direction: Direction,
) {
  var progress = Progress { moving: order.loads[group.rule], saved: N.product(0, 0) }
  nearby = group.loads[from.block].minus(progress.moving)
  progress = @cross_runs(order, group, from.block, progress, nearby, direction, from.offset)

  var at = from.block + direction.step
  while next_hope(order.summaries, group.loads, at, progress, @goal, direction) is some(hope) {
    while at != hope + direction.step {
      (whole, bound) = (order.summaries[at], group.loads[at])
      if bound.is_zero() or bound == whole.load {
        if at == hope and bound.is_zero() {
          peak = progress.peak_in(whole, direction)
          @block_leads.push(Lead { block: at, start: 0, end: whole.count, before: progress, peak })
        }

        progress = progress.across(whole.load, bound, direction)
        @goal = max(@goal, progress.saved)
      } else {
        progress = @cross_runs(order, group, at, progress, bound, direction)
      }

      at += direction.step
    }
  }
}

// Returns the first block, from `first` on, in which a move might reach the goal.
inline fn next_hope<N: Amount + Plain + Ordered>(
  blocks: [Summary],
  bound: [Load],
  first: Int,
  before: Progress<N>,
  goal: N,
  direction: Direction,
) -> Size? {
  require bound.size == blocks.size

  var progress = before, at = first
  while 0 <= at < blocks.size {
    if progress.might_reach(goal, blocks[at], bound[at], direction) { return at }
    progress = progress.across(blocks[at].load, bound[at], direction)
    at += direction.step
  }

  none
}

// Crosses a block, or just the part beyond the offset `from`, collecting leads.
inline fn Scout.cross_runs(
  edit self,
  order: Order<N>,
  group: Group,
  at: Size,
  before: Progress<N>,
  bound: Load,
  direction: Direction,
  from: Size? = none,
) -> Progress<N> {
  block = order.blocks[at]
  complete = before.moving.plus(bound)
  var progress = before
  each_run(block, from, direction, (run, start, end) => {
    rules = block.rules[start..end]
    (after, peak) = if progress.moving != complete and group.has_any(rules) {
      crossed(rules, order.loads, progress, direction, rule => group.has(rule))
    } else if rules.size < run.count {
      crossed(rules, order.loads, progress, direction, _ => false)
    } else {
      (progress.across(run.load, Load {}, direction), progress.peak_in(run, direction))
    }

    if peak >= @goal {
      @run_leads.push(Lead { block: at, start, end, before: progress, peak })
    }

    progress = after
    @goal = max(@goal, after.saved)
  })

  progress
}

// Visits each run in the order of the move, with the offsets of its part that's beyond `from`.
inline fn each_run(
  block: Block,
  from: Size?,
  direction: Direction,
  visit: fn(Summary, Size, Size),
) {
  match direction {
    :forward => {
      limit = from else block.rules.size
      var end = block.rules.size
      for run in reverse block.runs {
        if end - run.count < limit { visit(run, end - run.count, min(end, limit)) }
        end -= run.count
      }
    }
    :back => {
      limit = (from else -1) + 1
      var start = 0
      for run in block.runs {
        if start + run.count > limit { visit(run, max(start, limit), start + run.count) }
        start += run.count
      }
    }
  }
}

// Crosses some rules one by one, and also returns the most that was saved on the way.
inline fn crossed<N: Amount + Plain + Ordered>(
  rules: [u32],
  loads: [Load],
  before: Progress<N>,
  direction: Direction,
  is_bound: fn(u32) -> Bool,
) -> (Progress<N>, N) {
  var progress = before, most = before.saved
  for step in 0..rules.size {
    rule = rules[if direction is :forward { rules.size - 1 - step } else { step }]
    progress = progress.past(loads[rule], is_bound(rule), direction)
    most = max(most, progress.saved)
  }

  (progress, most)
}

// Returns the most that a move can save by ending at one of these rules, and the first that does.
inline fn best_in<N: Amount + Plain + Ordered>(
  rules: [u32],
  loads: [Load],
  before: Progress<N>,
  direction: Direction,
  is_bound: fn(u32) -> Bool,
) -> (N, Size) {
  var progress = before, most = before.saved, best = 0
  for step in 0..rules.size {
    offset = if direction is :forward { rules.size - 1 - step } else { step }
    progress = progress.past(loads[rules[offset]], is_bound(rules[offset]), direction)
    best = if progress.saved > most { offset } else { best }
    most = max(most, progress.saved)
  }

  // If nothing here improves on the way in, then a shorter move is as good.
  (if most > before.saved { most } else { N.product(0, 0) }, best)
}

inline fn Progress.past(self, load: Load, is_bound: Bool, direction: Direction) -> Progress<N> {
  if is_bound {
    Progress { moving: @moving.plus(load), saved: @saved }
  } else {
    @across(load, Load {}, direction)
  }
}
