// A small graph in which one rule leads to another exactly when it has to precede it. A firewall
// has millions of conflicts, but nearly all of them follow from a few others.

import ../common/words { is_in, no_rules, set_bit }
import ../conflicts/conflicts { Conflicts, conflict_at }
import ../conflicts/pairs { Pairs }
import ../conflicts/rivals { Rivals }
import ../rules { Rule }
import ./ancestry { Ancestry, is_ancestor, is_behind, keep_parents, look_back, one_more_ancestry }
import ./graph { Graph, Link, extend, lead }
import ./junctions { Junctions }

// Returns none if that would take more than `most_links`.
pub fn graph_of<T: Owned + Copy + Equal>(
  rules: [Rule<T>],
  conflicts: Conflicts,
  most_links: Size,
) -> Graph? {
  claim if conflicts.are_of(rules) and result is some(graph) {
    bind(graph.links, rules, rules.size)
  }

  match conflicts {
    :many(rivals) => reduced_graph(rules, rivals, most_links)
    :few(pairs) => full_graph(rules, pairs, most_links)
  }
}

fn full_graph<T: Owned + Copy + Equal>(rules: [Rule<T>], pairs: Pairs, most_links: Size) -> Graph? {
  claim if pairs.are_of(rules) and result is some(graph) { bind(graph.links, rules, rules.size) }

  var graph = Graph { node_count: rules.size }
  for rule in 0..rules.size { graph.link(pairs.blockers.items_of(rule), rule) }

  if graph.links.size <= most_links { graph } else { none }
}

fn reduced_graph<T: Owned + Copy + Equal>(
  rules: [Rule<T>],
  rivals: Rivals,
  most_links: Size,
) -> Graph? {
  claim if rivals.are_of(rules) and result is some(graph) { bind(graph.links, rules, rules.size) }

  var graph = Graph { node_count: rules.size }, junctions = Junctions()
  var ancestries = List<Ancestry>(), blocked = no_rules(rules.size)
  ancestries.reserve_exact(rules.size)
  for rule in 0..rules.size {
    invariant ancestries.size == rule and bear_out(graph.links, ancestries)

    var parents = rivals.conflicts(rules, rule, rule)
    ancestry = keep_parents(edit parents, ancestries, blocked)
    if ancestry is not :root {
      set_bit(edit blocked, rule)
      link_parents(edit graph, edit junctions, parents, rule)
      if graph.links.size > most_links { return none }
    }

    // A blocker that was dropped still leads to the rule, by way of a parent that was kept.
    prove every other: Int {
      if is_behind(parents, other, ancestries) { other < rule and lead(graph.links, other, rule) }
    }

    proof one_more_ancestry(ancestries, ancestry)
    ancestries.push(ancestry)
  }

  graph
}

fn link_parents(edit graph: Graph, edit junctions: Junctions, parents: [u64], rule: Size) {
  proved require junctions.are_in(graph.links)
  claim junctions.are_in(graph.links) and extend(graph.links, old graph.links)
  claim every parent: Int {
    if is_in(parents, parent) { lead(graph.links, parent, rule) }
  }

  nodes = junctions.nodes_for(parents, edit graph)
  graph.link(nodes, rule)
}

// The links keep each rule before `end` below all of its blockers.
pub spec fn bind<T: Owned + Copy + Equal>(links: [Link], rules: [Rule<T>], end: Int) -> Bool {
  every later in 0..end {
    every earlier in 0..later {
      if conflict_at(rules, earlier, later) { lead(links, earlier, later) }
    }
  }
}

spec fn bear_out(links: [Link], ancestries: [Ancestry]) -> Bool {
  look_back(ancestries) and every ancestor: Int {
    every rule: Int {
      if is_ancestor(ancestries, ancestor, rule) { lead(links, ancestor, rule) }
    }
  }
}
