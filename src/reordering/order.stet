// An order of the rules, kept in blocks so that a long move takes no more work than a short one.

import ../common/load { Load }
import ./amount { Amount }
import ./block { Block, Summary, even_size }
import ./precedence { Direction }

pub data Place { block: Size, offset: Size }

// A rule that has gone from one block to another.
pub data Crossing { rule: u32, from: u32, to: u32 }

// A rule that may move, with the rules that are bound to it. Those are the ones whose marks have
// `bit`, and `loads` has their total in each block. Both include the rule itself.
pub data Group { rule: u32, marks: [u64], bit: u64, loads: [Load] }

pub inline fn Group.has(self, rule: u32) -> Bool { @marks[rule] & @bit != 0 }

// Taking four at a time saves most of the branches.
pub fn Group.has_any(self, rules: [u32]) -> Bool {
  marks = @marks
  var left = rules
  while left is [a, b, c, d, ..] {
    if (marks[a] | marks[b] | marks[c] | marks[d]) & @bit != 0 { return true }
    left = left[4..]
  }

  left.any(rule => @has(rule))
}

// `loads` is in the rules' original order, and `summaries` describes `blocks`. A block keeps its id
// when others are added or dropped, so that its rules' `homes` stay true.
pub type Order<N: Amount + Plain + Ordered> {
  pub readonly loads: [Load],
  pub readonly blocks: List<Block> = [],
  pub readonly summaries: List<Summary> = [],
  block_size: Size,
  run_size: Size,
  homes: List<u32>,
  blocks_by_id: List<Size> = [],
}

// Returns the order in which the rules were supplied.
pub fn Order.new(loads: [Load]) -> Order<N> {
  // A search passes over many blocks, and looks into a few of those and a few of their runs.
  block_size = max(2 * loads.size.isqrt(), 1)
  run_size = block_size.isqrt()
  var order = Order<N> { loads, block_size, run_size, homes: List.filled(loads.size, 0) }
  order.append(List.filled_by(loads.size, rule => u32(rule)))
  order
}

fn Order.append(edit self, rules: [u32]) {
  if rules.is_empty() { return }
  for piece in rules.chunks(even_size(rules.size, @block_size)) {
    var block = Block(u32(@blocks_by_id.size), @run_size)
    block.insert<N>(0, piece, @loads)
    for rule in piece { @homes[rule] = block.id }
    @blocks_by_id.push(@blocks.size)
    @summaries.push(block.summary<N>())
    @blocks.push(block)
  }
}

// Splits the blocks that moves have made long, and joins short ones to the next.
pub fn Order.rebalance(edit self) {
  (shortest, longest) = (@block_size / 3, 3 * @block_size / 2)
  last = @blocks.size - 1
  if @blocks.size.all_below(at => {
    count = @summaries[at].count
    count <= longest and (count >= shortest or at == last)
  }) {
    return
  }

  (blocks, summaries) = (@blocks.take(), @summaries.take())
  var pending = List<u32>()
  for at, block in take blocks {
    if pending.is_empty() and shortest <= block.rules.size <= longest {
      @blocks_by_id[block.id] = @blocks.size
      @summaries.push(summaries[at])
      @blocks.push(block)
    } else {
      pending.extend(block.rules)
      if pending.size >= shortest { @append(pending.take()) }
    }
  }

  @append(pending)
}

pub fn Order.positions(self) -> List<Size> {
  var positions = List<Size>()
  positions.reserve_exact(@loads.size)
  for block in @blocks {
    for rule in block.rules { positions.push(rule) }
  }

  positions
}

pub fn Order.prefetch(self, rule: u32) {
  @homes.prefetch(rule)
  @loads.prefetch(rule)
}

pub fn Order.block_of(self, rule: u32) -> Size { @blocks_by_id[@homes[rule]] }

pub fn Order.place_of(self, rule: u32) -> Place {
  block = @block_of(rule)
  Place { block, offset: @blocks[block].offset_of(rule) }
}

// Moves the rule at `from` just past the one at `to`, along with the bound rules that it meets.
// Appends each rule that changes blocks to `crossings`.
pub fn Order.move(
  edit self,
  group: Group,
  from: Place,
  to: Place,
  direction: Direction,
  edit crossings: List<Crossing>,
) {
  (first, last) = if direction is :forward { (to, from) } else { (from, to) }
  tail_size = @blocks[to.block].rules.size - to.offset - 1
  var moved = List<u32>()
  for at in first.block..=last.block {
    edit block = @blocks[at]
    own_load = if at == from.block { @loads[group.rule] } else { Load {} }
    has_others = group.loads[at] != own_load or block.may_hide_rules
    if not has_others and at != from.block { continue }

    start = if at == first.block { first.offset } else { 0 }
    end = if at == last.block { last.offset + 1 } else { block.rules.size }
    (low, high) = if has_others { (start, end) } else { (from.offset, from.offset + 1) }
    count_before = moved.size
    block.extract<N>(low, high, @loads, edit moved, rule => group.has(rule))
    if at != to.block {
      @summaries[at] = block.summary<N>()
      for rule in moved[count_before..] {
        crossings.push(Crossing { rule, from: u32(at), to: u32(to.block) })
      }
    }
  }

  edit home = @blocks[to.block]
  home.insert<N>(
    if direction is :forward { to.offset } else { home.rules.size - tail_size },
    moved,
    @loads,
  )
  @summaries[to.block] = home.summary<N>()
  for rule in moved { @homes[rule] = home.id }
}
