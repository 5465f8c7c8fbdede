// Chooses the moves that make an order cheaper. Finding the cheapest order is NP-hard, so this is a
// local search, which slides one rule at a time to its best place.

import ../common/load { Load, cost_of, is_busier }
import ../common/words { bit_of }
import ./amount { Amount }
import ./order { Crossing, Group, Order }
import ./panel { Panel, lane_count }
import ./precedence { Direction, Precedence, Walker }
import ./scout { Scout }

// The search ends with the first round that saves less than one part in this many. Rounds all take
// about as long, and the later ones save very little.
const worthwhile_share = 1000

// Rules take their turns in batches, between which the order's blocks are rebalanced. That makes
// the panels stale, so a batch that needs them is longer.
const short_batch = 256
const long_batch = 2048
const most_panels = 2

// Returns the rules' positions in a cheaper order, or in the same order if it finds none.
pub fn cheaper_order(loads: [Load], precedence: Precedence) -> List<Size> {
  // No amount in the search is more than twice the product of these totals.
  if i128(loads.sum(load => load.hits)) * loads.sum(load => load.cost) < 1 << 62 {
    search<Int>(loads, precedence)
  } else {
    search<i128>(loads, precedence)
  }
}

fn search<N: Amount + Plain + Ordered>(loads: [Load], precedence: Precedence) -> List<Size> {
  var order = Order<N>.new(loads)
  var best = order.positions(), best_cost = cost_of(best, loads)
  loop {
    // Going from the busiest down sorts rules that don't conflict in a single round.
    var turns = best.map(rule => u32(rule))
    turns.sort_with((a, b) => is_busier(loads[a], loads[b]))
    move_each(edit order, turns, precedence, :forward)

    // A costly blocker may not be worth bringing forward for any one rule, and yet be worth it for
    // all that it blocks. Moving the quieter rules back past them all finds that.
    turns.reverse()
    move_each(edit order, turns, precedence, :back)

    next = order.positions()
    cost = cost_of(next, loads)
    if cost >= best_cost { return best }
    if best_cost - cost < best_cost / worthwhile_share { return next }
    (best, best_cost) = (next, cost)
  }
}

// Gives each rule in turn a chance to move.
fn move_each<N: Amount + Plain + Ordered>(
  edit order: Order<N>,
  turns: [u32],
  precedence: Precedence,
  direction: Direction,
) {
  walker = Walker(precedence, direction)
  var pass = Pass<N> {
    direction,
    marks: List.filled(walker.node_count(), 0),
    walker,
    scout: Scout<N>.new(),
  }

  var done = 0
  while done < turns.size {
    batch = turns[done..done + batch_size(turns[done..], pass.walker)]
    order.rebalance()
    pass.prepare(batch, order, precedence)
    for at, rule in batch {
      pass.prefetch(batch[at..], order)
      if pass.walker.can_list(rule) {
        pass.move_listed(rule, edit order)
      } else {
        pass.move_crowded(rule, edit order)
      }
    }

    done += batch.size
  }
}

fn batch_size(turns: [u32], walker: Walker) -> Size {
  var lanes = 0
  for at, rule in turns {
    if at == (if lanes == 0 { short_batch } else { long_batch }) { return at }
    if lanes == most_panels * lane_count { return at }
    lanes += Int(not walker.can_list(rule))
  }

  turns.size
}

// One direction of one round. A rule's group is either listed by the walker, in `marks` and
// `members`, or has a lane in a panel. `crossings` are those of the batch so far.
type Pass<N: Amount + Plain + Ordered> {
  direction: Direction,
  walker: Walker,
  scout: Scout<N>,
  marks: List<u64>,
  members: List<u32> = [],
  panels: List<Panel> = [],
  lanes: Map<u32, Size> = Map(),
  group_loads: List<Load> = [],
  loaded_blocks: List<Size> = [],
  crossings: List<Crossing> = [],
}

fn Pass.prepare(edit self, batch: [u32], order: Order<N>, precedence: Precedence) {
  @crossings.clear()
  @group_loads.clear()
  @group_loads.grow_by(order.blocks.size, Load {})

  // Rules that are near each other have much the same groups, which a panel adds up faster.
  var crowded = batch.filter(rule => not @walker.can_list(rule))
  crowded.sort_by_int(rule => order.block_of(rule))
  @lanes.clear()
  for lane, rule in crowded { @lanes[rule] = lane }

  @panels.grow_to(crowded.size.ceil_div(lane_count), Panel {})
  for at, moved in crowded.chunks(lane_count).list() {
    (first, end) = match @direction {
      :forward => (0, order.block_of(moved[moved.size - 1]) + 1)
      :back => (order.block_of(moved[0]), order.blocks.size)
    }

    precedence.mark_bound(moved, @direction, edit @panels[at].marks)
    @panels[at].add_up(moved.size, order.blocks, first, end, order.loads)
  }
}

// Rules take their turns in no useful order, so each one's data would otherwise be a cache miss.
fn Pass.prefetch(self, upcoming: [u32], order: Order<N>) {
  @walker.prefetch(upcoming)
  next = upcoming.get(1) else return
  @marks.prefetch(next)
  order.prefetch(next)
}

// This expects `marks` and `group_loads` to be clear, and leaves them so.
fn Pass.move_listed(edit self, rule: u32, edit order: Order<N>) {
  @walker.list_bound(rule, edit @marks, edit @members)
  for member in @members {
    load = order.loads.get(member) else continue  // A junction has none.
    block = order.block_of(member)
    @group_loads[block] = @group_loads[block].plus(load)
    @loaded_blocks.push(block)
  }

  group = Group { rule, marks: @marks, bit: 1, loads: @group_loads }
  move_to_best(edit order, group, @direction, edit @scout, edit @crossings)

  for member in @members { @marks[member] = 0 }
  for block in @loaded_blocks { @group_loads[block] = Load {} }
  @loaded_blocks.clear()
}

fn Pass.move_crowded(edit self, rule: u32, edit order: Order<N>) {
  number = @lanes.get(rule) else panic("each of a batch's crowded rules has a lane")
  edit panel = @panels[number / lane_count]
  edit loads = panel.totals.chunk(number % lane_count, order.blocks.size)
  bit = bit_of(number)

  // The panel was added up when the batch began.
  for crossing in @crossings {
    if panel.marks[crossing.rule] & bit == 0 { continue }
    loads[crossing.from] = loads[crossing.from].minus(order.loads[crossing.rule])
    loads[crossing.to] = loads[crossing.to].plus(order.loads[crossing.rule])
  }

  group = Group { rule, marks: panel.marks, bit, loads }
  move_to_best(edit order, group, @direction, edit @scout, edit @crossings)
}

fn move_to_best<N: Amount + Plain + Ordered>(
  edit order: Order<N>,
  group: Group,
  direction: Direction,
  edit scout: Scout<N>,
  edit crossings: List<Crossing>,
) {
  from = order.place_of(group.rule)
  to = scout.best_place(order, group, from, direction) else return
  order.move(group, from, to, direction, edit crossings)
}
