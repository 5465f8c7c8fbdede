// Lets rules that have the same parents share their links. Without junctions, a blocklist above
// many other rules would need a link for every pair.

import ../common/words { is_in, is_listed, list_word }
import ./graph { Graph, Link, extend, lead }

// This many parents are worth a junction, which other rules may then share.
const junction_size = 8

pub type Junctions { by_word: Map<(Size, u64), u32>, by_list: Map<List<u32>, u32> }

pub fn Junctions.new() -> Junctions {
  claim result.are_in([])

  Junctions { by_word: Map(), by_list: Map() }
}

// Returns some nodes that together stand for this set of rules.
pub fn Junctions.nodes_for(edit self, rules: [u64], edit graph: Graph) -> List<u32> {
  proved require @are_in(graph.links)
  claim @are_in(graph.links) and extend(graph.links, old graph.links)
  claim every rule: Int {
    if is_in(rules, rule) { reaches(graph.links, rule, result) }
  }

  var nodes = List<u32>(), joined = List<u32>()
  for at, word in rules {
    invariant every rule in 0..64 * at {
      if is_in(rules, rule) { is_listed(nodes, rule) or reaches(graph.links, rule, joined) }
    }

    prove every rule in 64 * at..64 * at + 64 {
      is_in(rules, rule) == has_bit(word, rule - 64 * at)
    }

    if word == 0 { continue }
    if word.count_ones() < junction_size {
      list_word(edit nodes, at, word)
    } else {
      joined.push(@for_word(at, word, edit graph))
    }
  }

  if joined.size < junction_size { return nodes + joined }
  nodes.push(@for_list(joined, edit graph))
  nodes
}

fn Junctions.for_word(edit self, at: Size, word: u64, edit graph: Graph) -> u32 {
  proved require @are_in(graph.links)
  claim @are_in(graph.links) and extend(graph.links, old graph.links)
  claim joins_word(graph.links, at, word, result)

  if @by_word.get((at, word)) is some(known) { return known }
  var members = List<u32>()
  list_word(edit members, at, word)
  junction = graph.add_junction(members)
  @by_word[(at, word)] = junction
  junction
}

fn Junctions.for_list(edit self, nodes: List<u32>, edit graph: Graph) -> u32 {
  proved require @are_in(graph.links)
  claim @are_in(graph.links) and extend(graph.links, old graph.links)
  claim joins_list(graph.links, nodes, result)

  if @by_list.get(nodes) is some(known) { return known }
  junction = graph.add_junction(nodes)
  @by_list[nodes] = junction
  junction
}

// Each junction is below all that it stands for.
pub spec fn Junctions.are_in(self, links: [Link]) -> Bool {
  opaque

  (every key, junction in @by_word { joins_word(links, key.0, key.1, junction) })
    and every nodes, junction in @by_list { joins_list(links, nodes, junction) }
}

pub spec fn reaches(links: [Link], rule: Int, nodes: [u32]) -> Bool {
  any node in nodes { lead(links, rule, node) }
}

spec fn joins_word(links: [Link], at: Int, word: u64, junction: Int) -> Bool {
  every rule: Int {
    if has_bit(word, rule - 64 * at) { lead(links, rule, junction) }
  }
}

spec fn joins_list(links: [Link], nodes: [u32], junction: Int) -> Bool {
  every node in nodes { lead(links, node, junction) }
}
