// A graph of links, each of which says that one node has to stay above another.

import ../common/words { is_listed }

pub data Link { parent: u32, child: u32 }

// The first nodes are the rules, and the rest are junctions, each of which stands for a set of
// parents. All the links into a node come before any link out of it.
pub data Graph { node_count: Size, links: List<Link> = [] }

pub fn Graph.link(edit self, parents: [u32], child: Size) {
  claim extend(@links, old @links)
  claim every parent: Int {
    if is_listed(parents, parent) { lead(@links, parent, child) }
  }

  for parent in parents { @links.push(Link { parent, child: u32(child) }) }
}

pub fn Graph.add_junction(edit self, parents: [u32]) -> u32 {
  claim extend(@links, old @links)
  claim every parent: Int {
    if is_listed(parents, parent) { lead(@links, parent, result) }
  }

  junction = @node_count
  @link(parents, junction)
  @node_count += 1
  u32(junction)
}

// Says whether the rules can have these places, with no link pointing upward.
pub fn Graph.allows(self, places: [Size]) -> Bool {
  claim every above in 0..places.size {
    every below in 0..places.size {
      if result and lead(@links, above, below) { places[above] <= places[below] }
    }
  }

  // A junction shares the place of its lowest parent.
  var all = copy places
  all.grow_to(@node_count, 0)
  for link in @links {
    invariant places.is_prefix_of(all)

    if link.child >= places.size { all[link.child] = max(all[link.child], all[link.parent]) }
  }

  point_down(@links, all)
}

fn point_down(links: [Link], places: [Size]) -> Bool {
  claim result == are_kept(links, places)

  for link in links {
    if places[link.parent] > places[link.child] { return false }
  }

  true
}

// The links force one node to stay above another: every way of placing the nodes that keeps the
// links keeps those two in order as well.
pub spec fn lead(links: [Link], above: Int, below: Int) -> Bool {
  opaque

  claim if above == below { result }

  every places: List<Size> {
    if are_kept(links, places) { place_of(places, above) <= place_of(places, below) }
  }
}

pub spec fn extend(links: [Link], fewer: [Link]) -> Bool {
  every above: Int {
    every below: Int {
      if lead(fewer, above, below) { lead(links, above, below) }
    }
  }
}

spec fn are_kept(links: [Link], places: [Size]) -> Bool {
  every link in links {
    place_of(places, link.parent) <= place_of(places, link.child)
  }
}

spec fn place_of(places: [Size], node: Int) -> Int {
  if 0 <= node < places.size { places[node] } else { 0 }
}

pub proof fn paths_join(links: [Link], a: Int, b: Int, c: Int) {
  about lead(links, a, b), lead(links, b, c)
  claim if lead(links, a, b) and lead(links, b, c) { lead(links, a, c) }
}
