// Some rules for a row table, and exactly how much room they leave.

import bitset { BitSet }
import ../load { Load }
import ./catalog { Needs }

const nobody = u32.max_value()

// The first of a draft's rules to have a region as its own, and the first to need it as a guard.
data Usage { first_owner: u32 = nobody, first_guarded: u32 = nobody }

fn Usage.has_guard(self) -> Bool { @first_guarded < @first_owner }

// `usages` is by the regions' numbers, and may end before the ones that aren't used.
internal type Draft {
  pub readonly room: Int,
  pub readonly hits: Int = 0,
  pub readonly held: BitSet = BitSet(),
  usages: List<Usage> = [],
}

internal fn Draft.new(capacity: Size) -> Draft { Draft { room: capacity } }

fn Draft.usage(self, region: u32) -> Usage { @usages.get(region) else Usage {} }

// Says whether any row has the region.
internal fn Draft.has_row(self, region: u32) -> Bool { @usage(region) != Usage {} }

// Returns how many rows the rule would add. A guard that's there can move up to serve it, and its
// own rows replace equal guards that are only needed further down.
internal fn Draft.growth(self, rule: u32, load: Load, needs: Needs) -> Int {
  opened = needs.guards.count(region => {
    not @usage(region).has_guard() and rule < @usage(region).first_owner
  })

  replaced = needs.own.count(region => {
    @usage(region).has_guard() and rule < @usage(region).first_guarded
  })

  load.cost + opened - replaced
}

internal fn Draft.add(edit self, rule: u32, load: Load, needs: Needs) {
  require not @held.has(rule)

  @room -= @growth(rule, load, needs)
  @hits += load.hits
  @held.add(rule)
  if (needs.own + needs.guards).max() is some(last) { @usages.grow_to(Int(last) + 1, Usage {}) }
  for region in needs.own {
    @usages[region].first_owner = min(@usages[region].first_owner, rule)
  }

  for region in needs.guards {
    @usages[region].first_guarded = min(@usages[region].first_guarded, rule)
  }
}
