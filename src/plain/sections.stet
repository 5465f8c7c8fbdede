// Orders each section of a list by itself, and then interleaves them. A section's rules conflict
// with no other section's.

import bitset { BitSet }
import ./load { Load, is_busier }

type Merger { order: [Size], blockers: [BitSet], loads: [Load], tiers: [Int] }

// Rules that tie keep the order that they're given in.
pub fn merged_sections(order: [Size], blockers: [BitSet], loads: [Load]) -> List<Size> {
  tiers = tiers_of(blockers)
  merger = Merger { order, blockers, loads, tiers }
  merger.interleaved(sections_of(order, blockers).map(rules => merger.section_order(rules)))
}

// A rule's tier is one more than any of its blockers'.
pub fn tiers_of(blockers: [BitSet]) -> List<Int> {
  var tiers = List<Int>()
  for set in blockers {
    tiers.push(set.list().map(blocker => tiers[blocker] + 1).max() else 0)
  }

  tiers
}

// Groups the rules that a path of conflicts among them connects.
pub fn sections_of(rules: [Size], blockers: [BitSet]) -> List<List<Size>> {
  var labels = List.filled_by(blockers.size, rule => rule)
  members = BitSet.of(rules)
  for rule in rules {
    for blocker in blockers[rule].iter() {
      (kept, dropped) = (labels[rule], labels[blocker])
      if kept == dropped or not members.has(blocker) { continue }
      for edit label in labels {
        if label == dropped { label = kept }
      }
    }
  }

  rules.group_by(rule => labels[rule]).values()
}

// If only the list's last rule holds a section together, its parts are ordered by themselves.
fn Merger.section_order(self, rules: [Size]) -> List<Size> {
  last = Size(@order.size - 1)
  if not rules.has(last) { return @cheaper_by_tiers(rules) }
  parts = sections_of(rules.filter(rule => rule != last), @blockers)
  if parts.size <= 1 { return @cheaper_by_tiers(rules) }
  @interleaved(parts.map(part => @cheaper_by_tiers(part))) + [last]
}

fn Merger.cheaper_by_tiers(self, rules: [Size]) -> List<Size> {
  var sorted = copy rules
  sorted.sort_with((a, b) => is_busier(@loads[a], @loads[b]))
  sorted.sort_by(rule => @tiers[rule])
  if @cost_of(sorted) < @cost_of(rules) { sorted } else { rules }
}

fn Merger.cost_of(self, rules: [Size]) -> i128 {
  var total: i128 = 0, hits_left = rules.sum(rule => @loads[rule].hits)
  for rule in rules {
    total += i128(hits_left) * @loads[rule].cost
    hits_left -= @loads[rule].hits
  }

  total
}

// Keeps taking the busiest start that's left of any chain.
fn Merger.interleaved(self, take chains: List<List<Size>>) -> List<Size> {
  var merged = List<Size>(), places = List.filled(@order.size, 0)
  for place, rule in @order { places[rule] = place }
  while not chains.is_empty() {
    chains.sort_by(chain => places[chain[0]])
    var best = @loads[chains[0][0]], taken = 0, count = 1
    for number, chain in chains {
      var start = Load { hits: 0, cost: 0 }
      for at, rule in chain {
        start = Load { hits: start.hits + @loads[rule].hits, cost: start.cost + @loads[rule].cost }
        if is_busier(start, best) { (best, taken, count) = (start, number, at + 1) }
      }
    }

    merged.extend(chains[taken][..count])
    chains[taken].remove_range(0, count)
    chains.retain(chain => not chain.is_empty())
  }

  merged
}
