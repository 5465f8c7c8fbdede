// Some rules for a row table, and exactly how much room they leave.

import bitset { BitSet }
import ../common/load { Load }

const nobody = u32.max_value()

// The first of a draft's rules to have a region as its own, and the first to need it as a guard.
data Usage { first_owner: u32 = nobody, first_guarded: u32 = nobody }

fn Usage.has_guard(self) -> Bool { @first_guarded < @first_owner }

// No row could serve as this rule's guard. An earlier rule's would, and a guard could move up.
fn Usage.is_new_for(self, rule: u32) -> Bool { not @has_guard() and rule < @first_owner }

// A rule's own row replaces an equal guard that's only needed further down.
fn Usage.is_replaced_by(self, rule: u32) -> Bool { @has_guard() and rule < @first_guarded }

// `usages` is by the regions' numbers, and may end before the ones that aren't used.
internal type Draft {
  pub readonly room: Int,
  pub readonly hits: Int = 0,
  pub readonly held: BitSet = BitSet(),
  usages: List<Usage> = [],
}

internal fn Draft.new(capacity: Size) -> Draft { Draft { room: capacity } }

fn Draft.usage(self, region: u32) -> Usage { @usages.get(region) else Usage {} }

// Returns how many rows the rule would add. `stand_ins` has at least those of its own regions that
// could replace another rule's guard.
internal fn Draft.growth(self, rule: u32, load: Load, guards: [u32], stand_ins: [u32]) -> Int {
  opened = guards.count(region => @usage(region).is_new_for(rule))
  replaced = stand_ins.count(region => @usage(region).is_replaced_by(rule))
  load.cost + opened - replaced
}

// Returns those of a rule's regions in which its row could save other rules one. A row below an
// equal one saves nothing, and nor does one that has an equal guard.
internal fn Draft.gains(self, rule: u32, regions: [u32]) -> List<u32> {
  regions.filter(region => @lacks_guard(rule, region))
}

internal fn Draft.lacks_guard(self, rule: u32, region: u32) -> Bool {
  @usage(region).is_new_for(rule)
}

internal fn Draft.add(edit self, rule: u32, load: Load, guards: [u32], own: [u32]) {
  require not @held.has(rule)

  @room -= @growth(rule, load, guards, own)
  @hits += load.hits
  @held.add(rule)
  if own.max() is some(last) { @usages.grow_to(Int(last) + 1, Usage {}) }
  if guards.max() is some(last) { @usages.grow_to(Int(last) + 1, Usage {}) }
  for region in own {
    @usages[region].first_owner = min(@usages[region].first_owner, rule)
  }

  for region in guards {
    @usages[region].first_guarded = min(@usages[region].first_guarded, rule)
  }
}
