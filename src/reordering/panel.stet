// Works out the groups of up to 64 rules at once, each in a lane of its own. That's for rules that
// have too many bound rules to list one by one.

import ../common/load { Load }
import ../common/words { bit_of, each_bit }
import ./block { Block }

pub const lane_count = 64

const tally_bits = 6

// A rule's mark has a bit for each group that it's in. `totals` has a row for each lane, with the
// load of its group in each block.
pub data Panel { marks: List<u64> = [], totals: List<Load> = [] }

// The total load of some rules that have the same mark.
data Tally { mark: u64 = 0, load: Load = Load {} }

// The groups can only be in the blocks `first..end`.
pub fn Panel.add_up(
  edit self,
  lanes: Size,
  blocks: [Block],
  first: Size,
  end: Size,
  loads: [Load],
) {
  @totals.clear()
  @totals.grow_by(lanes * blocks.size, Load {})
  every_lane = u64.max_value() >> (lane_count - lanes)
  for at in first..end {
    var sums = Sums { every_lane }
    sums.add_all(blocks[at].rules, @marks, loads)
    for lane in 0..lanes {
      @totals[lane * blocks.size + at] = sums.common.plus(sums.extras[lane])
    }
  }
}

// A lane's total is `common` plus its own extra, which may be negative.
data Sums {
  every_lane: u64,
  common: Load = Load {},
  extras: [Load; lane_count] = [Load {}; lane_count],
}

// A block's rules have few different marks, so they're tallied by mark first.
fn Sums.add_all(edit self, rules: [u32], marks: [u64], loads: [Load]) {
  var tallies = [Tally {}; 1 << tally_bits], used: u64 = 0
  for rule in rules {
    mark = marks[rule]
    slot = Int((mark *% 0x9e37_79b9_7f4a_7c15) >> (64 - tally_bits))
    edit tally = tallies[slot]
    if tally.mark != mark {
      @add(tally)
      tally = Tally { mark }
      used |= bit_of(slot)
    }

    tally.load = tally.load.plus(loads[rule])
  }

  each_bit(used, slot => @add(tallies[slot]))
}

// The moved rules are near each other, so a mark tends to have nearly all of the lanes or nearly
// none.
fn Sums.add(edit self, tally: Tally) {
  if tally.mark == 0 { return }
  if 2 * tally.mark.count_ones() <= @every_lane.count_ones() {
    each_bit(tally.mark, lane => { @extras[lane] = @extras[lane].plus(tally.load) })
  } else {
    @common = @common.plus(tally.load)
    each_bit(@every_lane ^ tally.mark, lane => { @extras[lane] = @extras[lane].minus(tally.load) })
  }
}
