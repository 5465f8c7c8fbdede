// Orders each section of a list by itself, and then interleaves them in the best way. That finds
// savings that no one rule's move can, as when a long run of denies only pays for all of its allows
// together. If each section is a run of denies that all block its allows, no order is cheaper.

import ../common/load { Load, cost_of, is_busier }
import ./precedence { Precedence }
import ./sections { Sections }

// Returns the order that it's given, unless it finds a cheaper one. Rules that tie keep that order.
pub fn merge_sections(take order: List<Size>, loads: [Load], precedence: Precedence) -> List<Size> {
  if order.is_empty() { return order }
  sections = Sections(precedence, order.size)
  var places = List.filled(order.size, Size(0))
  for place, rule in order { places[rule] = place }

  merger = Merger { loads, places, sections }
  by_section = order.group_by(rule => sections.firsts[rule])
  merged = merger.interleaved(by_section.map((_, rules) => merger.section_order(rules)))
  if cost_of(merged, loads) < cost_of(order, loads) { merged } else { order }
}

type Merger { loads: [Load], places: [Size], sections: read Sections }

// If only the list's last rule holds a section together, its parts are ordered by themselves.
fn Merger.section_order(self, rules: [Size]) -> List<Size> {
  last = Size(@loads.size - 1)
  if not rules.has(last) { return @cheaper_by_tiers(rules) }
  parts = rules.filter(rule => rule != last).group_by(rule => @sections.parts[rule])
  if parts.size <= 1 { return @cheaper_by_tiers(rules) }
  @interleaved(parts.map((_, part) => @cheaper_by_tiers(part))) + [last]
}

// Sorts the rules by tier, and each tier from the busiest down, if that's cheaper than their order.
fn Merger.cheaper_by_tiers(self, rules: [Size]) -> List<Size> {
  var sorted = copy rules
  sorted.sort_with((a, b) => {
    (tier, other) = (@sections.tiers[a], @sections.tiers[b])
    if tier == other { is_busier(@loads[a], @loads[b]) } else { tier < other }
  })

  if cost_of(sorted, @loads) < cost_of(rules, @loads) { sorted } else { rules }
}

// Some neighbors in a chain, which are at their busiest together. It never pays to split them.
data Run { rules: [Size], load: Load }

// Returns the cheapest order that keeps each chain's, which always takes the busiest run that's
// next.
fn Merger.interleaved(self, chains: [List<Size>]) -> List<Size> {
  var order = List<Size>()
  var queue = Heap.of(chains.map(chain => runs_of(chain, @loads)), (a, b) => @goes_first(a, b))
  while queue.pop((a, b) => @goes_first(a, b)) is some(popped) {
    var runs = popped
    order.extend(runs.remove(runs.size - 1).rules)
    if not runs.is_empty() { queue.push(runs, (a, b) => @goes_first(a, b)) }
  }

  order
}

fn Merger.goes_first(self, runs: [Run], others: [Run]) -> Bool {
  (a, b) = (runs[runs.size - 1], others[others.size - 1])
  is_busier(a.load, b.load)
    or (not is_busier(b.load, a.load) and @places[a.rules[0]] < @places[b.rules[0]])
}

// Returns the chain's runs, from the last to the first.
fn runs_of(chain: [Size], loads: [Load]) -> List<Run> {
  var runs = List<Run>()
  for at, rule in reverse chain {
    var load = loads[rule], end = at + 1
    while runs.last() is some(next) and is_busier(next.load, load) {
      (load, end) = (load.plus(next.load), end + next.rules.size)
      runs.pop()
    }

    runs.push(Run { rules: chain[at..end], load })
  }

  runs
}
