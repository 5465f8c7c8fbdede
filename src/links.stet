// A small graph in which one rule leads to another exactly when it has to precede it. A firewall
// has millions of conflicts, but nearly all of them follow from a few others.

import ./conflicts { Conflicts }
import ./rivals { Rivals }
import ./rules { Rule }
import ./words { bit_of, list_word, set_bit, unite, words_for }

// This many parents are worth a junction, which other rules may then share.
const junction_size = 8

pub data Link { parent: u32, child: u32 }

// The first nodes are the rules, and the rest are junctions, each of which stands for a set of
// parents. All the links into a node come before any link out of it.
pub data Graph { node_count: Size, links: List<Link> = [] }

// Returns none if that would take more than `most_links`.
pub fn graph_of<T: Owned + Copy + Equal>(
  rules: [Rule<T>],
  conflicts: Conflicts,
  most_links: Size,
) -> Graph? {
  proved require conflicts.are_of(rules)

  match conflicts {
    :many(rivals) => reduced_graph(rules, rivals, most_links)
    :few(pairs) => {
      var graph = Graph { node_count: rules.size }
      for rule in 0..rules.size { graph.link(pairs.blockers.items_of(rule), rule) }
      if graph.links.size <= most_links { graph } else { none }
    }
  }
}

fn Graph.link(edit self, parents: [u32], child: Size) {
  for parent in parents { @links.push(Link { parent, child: u32(child) }) }
}

fn Graph.add_junction(edit self, parents: [u32]) -> u32 {
  @link(parents, @node_count)
  @node_count += 1
  u32(@node_count - 1)
}

// A rule's ancestors. Most rules have one parent, and then borrow its set to save memory.
type Ancestry = root | through(u32) | listed(List<u64>)

fn reduced_graph<T: Owned + Copy + Equal>(
  rules: [Rule<T>],
  rivals: Rivals,
  most_links: Size,
) -> Graph? {
  proved require rivals.are_of(rules)

  var graph = Graph { node_count: rules.size }, junctions = Junctions {}
  var ancestries = List<Ancestry>(), blocked = List.filled(words_for(rules.size), u64(0))
  ancestries.reserve_exact(rules.size)
  for rule in 0..rules.size {
    var parents = rivals.conflicts(rules, rule, rule)
    ancestry = keep_parents(edit parents, ancestries, blocked)
    if ancestry is not :root {
      set_bit(edit blocked, rule)
      nodes = junctions.nodes_for(parents, edit graph)
      graph.link(nodes, rule)
      if graph.links.size > most_links { return none }
    }

    ancestries.push(ancestry)
  }

  graph
}

// Drops each of a rule's blockers that's an ancestor of another, and returns the rule's ancestry.
// `blocked` has the rules that have any ancestors.
simd fn keep_parents(edit blockers: [u64], ancestries: [Ancestry], blocked: [u64]) -> Ancestry {
  if blockers.all(word => word == 0) { return :root }

  // Later rules go first, as they tend to bring in the earlier ones, which then need no union.
  var ancestors = List.filled(blockers.size, u64(0)), parent_count = 0, last_seen = 0
  for at in reverse 0..blockers.size {
    if blockers[at] & ~ancestors[at] == 0 { continue }
    var left = blockers[at] & blocked[at] & ~ancestors[at]
    while left != 0 {
      bit = left.bit_width() - 1
      add_ancestors(edit ancestors, ancestries, 64 * at + bit)
      left &= ~(ancestors[at] | bit_of(bit))
    }

    parents = blockers[at] & ~ancestors[at]
    parent_count += parents.count_ones()
    last_seen = 64 * at + parents.trailing_zeros()
  }

  for at in 0..blockers.size {
    blockers[at] &= ~ancestors[at]
    ancestors[at] |= blockers[at]
  }

  if parent_count == 1 and ancestries[last_seen] is not :through(_) {
    :through(u32(last_seen))
  } else {
    :listed(ancestors)
  }
}

inline fn add_ancestors(edit ancestors: [u64], ancestries: [Ancestry], rule: Size) {
  var owner = rule
  if ancestries[rule] is :through(parent) {
    set_bit(edit ancestors, parent)
    owner = parent
  }

  if ancestries[owner] is :listed(words) { unite(edit ancestors[..words.size], words) }
}

// Without junctions, a blocklist above many other rules would need a link for every pair.
type Junctions { by_word: Map<(Size, u64), u32> = Map(), by_list: Map<List<u32>, u32> = Map() }

// Returns some nodes that together stand for this set of rules.
fn Junctions.nodes_for(edit self, rules: [u64], edit graph: Graph) -> List<u32> {
  var nodes = List<u32>(), joined = List<u32>()
  for at, word in rules {
    if word == 0 { continue }
    if word.count_ones() < junction_size {
      list_word(edit nodes, at, word)
      continue
    }

    joined.push(@by_word.get_or_insert_by((at, word), () => {
      var members = List<u32>()
      list_word(edit members, at, word)
      graph.add_junction(members)
    }))
  }

  if joined.size < junction_size { return nodes + joined }
  nodes.push(@by_list.get_or_insert_by(joined, () => graph.add_junction(joined)))
  nodes
}
