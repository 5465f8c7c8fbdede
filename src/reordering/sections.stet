// Divides a list into sections, whose rules conflict with no other section's, and so can be
// interleaved with them in any way.

import bitset { BitSet }
import graph as graphs { UnionFind }
import ./graph { Graph }
import ./precedence { Precedence }

// A rule's section is known by its first rule. A catch-all at the end would join every section, so
// `parts` has the sections of the list without its last rule. A rule's tier is the length of the
// longest chain of blockers that leads to it.
pub data Sections { firsts: List<Size>, parts: List<Size>, tiers: List<Size> }

pub fn Sections.new(precedence: Precedence, rule_count: Size) -> Sections {
  require rule_count > 0

  match precedence {
    :linked(graph) => from_links(graph, rule_count - 1)
    :stored(lineage) => from_ancestors(lineage.ancestors, rule_count - 1)
  }
}

fn from_links(graph: Graph, last: Size) -> Sections {
  var tiers = List.filled(graph.node_count, Size(0))
  for link in graph.links {
    is_rule = link.parent <= last
    tiers[link.child] = max(tiers[link.child], tiers[link.parent] + Int(is_rule))
  }

  // The last rule's links come last, along with those of any junctions that only it needs.
  end = (graph.links.find_last_where(link => link.child < last) else -1) + 1
  var sets = UnionFind()
  for link in graph.links[..end] { _ = sets.union(link.parent, link.child) }
  parts = firsts_of(edit sets, last)
  for link in graph.links[end..] { _ = sets.union(link.parent, link.child) }
  Sections { firsts: firsts_of(edit sets, last + 1), parts, tiers: tiers[..last + 1] }
}

fn from_ancestors(ancestors: [BitSet], last: Size) -> Sections {
  var tiers = List<Size>(), by_tier = List<BitSet>(), sets = UnionFind(), parts = List<Size>()
  for rule, above in ancestors {
    tier = by_tier.partition_point(members => members.has_any(above))
    tiers.push(tier)
    by_tier.grow_to(tier + 1, BitSet())
    by_tier[tier].add(rule)

    // Each of its other ancestors has already been joined to one of those in the first tier.
    var roots = copy by_tier[0]
    roots.retain_all(above)
    if rule == last { parts = firsts_of(edit sets, last) }
    for root in roots.iter() { _ = sets.union(root, rule) }
  }

  Sections { firsts: firsts_of(edit sets, last + 1), parts, tiers }
}

fn firsts_of(edit sets: UnionFind, count: Size) -> List<Size> {
  List.filled_by(count, rule => sets.find(rule))
}
