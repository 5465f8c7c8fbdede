// Works out the groups of up to 64 rules at once, each in a lane of its own. That's for rules that
// have too many bound rules to list one by one.

import ./block { Block }
import ./load { Load }
import ./precedence { Direction, Precedence }

pub const lane_count = 64

// For each lane, the load of its group's rules in one block.
data Totals {
  hits: [Int; lane_count] = [0; lane_count],
  costs: [Int; lane_count] = [0; lane_count],
}

// A rule's mark has a bit for each group that it's in.
pub data Panel { marks: List<u64> = [], totals: List<Totals> = [] }

pub fn Panel.prepare(
  edit self,
  moved: [u32],
  precedence: Precedence,
  direction: Direction,
  blocks: [Block],
  loads: [Load],
) {
  precedence.mark_bound(moved, direction, edit @marks)
  every_lane = u64.max_value() >> (lane_count - moved.size)
  @totals.clear()
  @totals.grow_by(blocks.size, Totals {})
  for at, block in blocks { @totals[at].add_all(block.rules, @marks, loads, every_lane) }
}

// The moved rules are near each other, so most other rules are in all of their groups or in none.
simd fn Totals.add_all(edit self, rules: [u32], marks: [u64], loads: [Load], every_lane: u64) {
  var common = Load {}, mixed = List.filled(rules.size, u32(0)), mixed_count = 0
  for rule in rules {
    mask = -Int(marks[rule] == every_lane)
    common = common.plus(Load { hits: loads[rule].hits & mask, cost: loads[rule].cost & mask })
    mixed[mixed_count] = rule
    mixed_count += Int((marks[rule] != 0) & (marks[rule] != every_lane))
  }

  var totals = Totals { hits: [common.hits; lane_count], costs: [common.cost; lane_count] }
  for rule in mixed[..mixed_count] { totals.add(marks[rule], loads[rule]) }
  self = totals
}

inline fn Totals.add(edit self, mark: u64, load: Load) {
  for lane in 0..lane_count {
    is_in = mark & (u64(1) << lane) != 0
    @hits[lane] += if is_in { load.hits } else { 0 }
    @costs[lane] += if is_in { load.cost } else { 0 }
  }
}

// Keeps the totals true when a rule changes blocks.
pub simd fn Panel.transfer(edit self, rule: u32, load: Load, from: Size, to: Size) {
  mark = @marks[rule]
  if mark == 0 { return }
  @totals[from].add(mark, Load {}.minus(load))
  @totals[to].add(mark, load)
}

// Copies one lane's total for each block.
pub fn Panel.read_lane(self, lane: Size, edit loads: [Load]) {
  require lane < lane_count, loads.size == @totals.size

  for at, totals in @totals {
    loads[at] = Load { hits: totals.hits[lane], cost: totals.costs[lane] }
  }
}
