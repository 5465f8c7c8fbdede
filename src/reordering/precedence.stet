// Which rules have to precede which, either directly or through the rules between them. A rule is
// known by its position in the list that was supplied. When one moves forward, its ancestors are
// "bound" to it, and when it moves back, its descendants are.

import bitset { BitSet }
import ../common/words { bit_of }
import ../conflicts/conflicts { Conflicts, conflict_at }
import ../rules { Rule, RuleList }
import ./graph { Graph, Link }
import ./lineage { Lineage }
import ./links { bind, graph_of }
import ./reordering { has_each_once, keeps_conflicts_in_order }

// Beyond this, following the links is slower than storing every rule's ancestors.
const most_links_per_rule = 64

// A rule's bound rules are only listed one by one if that's sure to take fewer steps than this.
const most_steps = 255

pub table Direction | step: Int {
  forward           | -1
  back              | 1
}

pub type Precedence = linked(Graph) | stored(Lineage)

pub fn Precedence.new<T: Owned + Copy + Equal>(
  list: RuleList<T>,
  links_per_rule: Size = most_links_per_rule,
) -> Precedence {
  claim result.binds(list.rules)

  conflicts = Conflicts.new(list)
  if graph_of(list.rules, conflicts, links_per_rule * list.rules.size) is some(graph) {
    return :linked(graph)
  }

  var ancestors = List<BitSet>()
  for rule in 0..list.rules.size {
    invariant ancestors.size == rule and have_blockers(ancestors, list.rules)

    ancestors.push(with_ancestors(conflicts.blockers_of(list.rules, rule), ancestors))
  }

  :stored(Lineage(ancestors))
}

fn with_ancestors(rules: [u32], ancestors: [BitSet]) -> BitSet {
  claim every rule in rules { result.has(rule) }

  var found = BitSet()
  for rule in reverse rules {
    if found.add(rule) { found.add_all(ancestors[rule]) }
  }

  found
}

// Says whether an order has each rule once, and below all that have to precede it.
pub fn Precedence.allows<T: Owned + Copy + Equal>(
  self,
  positions: [Size],
  list: RuleList<T>,
) -> Bool {
  claim if result and @binds(list.rules) {
    has_each_once(positions, list.rules.size) and keeps_conflicts_in_order(positions, list)
  }

  places = places_of(positions, list.rules.size) else return false
  match self {
    :linked(graph) => graph.allows(places)
    :stored(lineage) => follows_ancestors(positions, lineage.ancestors)
  }
}

// Returns each rule's place, or none unless the order has each of `count` rules once.
fn places_of(positions: [Size], count: Size) -> List<Size>? {
  claim if result is some(places) {
    places.size == count
      and has_each_once(positions, count)
      and every place, rule in positions { places[rule] == place }
  }

  if positions.size != count { return none }
  var places = List.filled(count, count)
  for place, rule in positions {
    invariant every other, found in places {
      found == count or (found < place and positions[found] == other)
    }

    if rule >= count or places[rule] != count { return none }
    places[rule] = place
  }

  if places.has(count) { none } else { places }
}

// Says whether no rule has an ancestor below it.
fn follows_ancestors(positions: [Size], ancestors: [BitSet]) -> Bool {
  claim every later in 0..positions.size {
    every earlier in 0..later {
      if result {
        positions[earlier] < ancestors.size
          and not ancestors[positions[earlier]].has(positions[later])
      }
    }
  }

  var below = BitSet()
  for place, rule in reverse positions {
    invariant every later in place..positions.size {
      below.has(positions[later]) and every earlier in place..later {
        positions[earlier] < ancestors.size
          and not ancestors[positions[earlier]].has(positions[later])
      }
    }

    if below.has_any(ancestors[rule]) { return false }
    below.add(rule)
  }

  true
}

// Every conflict between these rules is known.
pub spec fn Precedence.binds<T: Owned + Copy + Equal>(self, rules: [Rule<T>]) -> Bool {
  match self {
    :linked(graph) => bind(graph.links, rules, rules.size)
    :stored(lineage) =>
      lineage.ancestors.size == rules.size and have_blockers(lineage.ancestors, rules)
  }
}

spec fn have_blockers<T: Owned + Copy + Equal>(sets: [BitSet], rules: [Rule<T>]) -> Bool {
  every later, set in sets {
    every earlier in 0..later {
      if conflict_at(rules, earlier, later) { set.has(earlier) }
    }
  }
}

// Sets bit k of the marks of `moved[k]` and of each rule that's bound to it, and clears the others.
pub fn Precedence.mark_bound(self, moved: [u32], direction: Direction, edit marks: List<u64>) {
  require moved.size <= 64

  marks.clear()
  marks.grow_by(
    match self {
      :linked(graph) => graph.node_count
      :stored(lineage) => lineage.ancestors.size
    },
    0,
  )
  for lane, rule in moved { marks[rule] = bit_of(lane) }
  match self {
    :linked(graph) => follow_links(graph.links, direction, edit marks)
    :stored(lineage) if direction is :forward => lineage.mark_ancestors(moved, edit marks)
    :stored(lineage) => lineage.mark_descendants(moved, edit marks)
  }
}

fn follow_links(links: [Link], direction: Direction, edit marks: [u64]) {
  match direction {
    :forward => for link in reverse links { marks[link.parent] |= marks[link.child] }
    :back => for link in links { marks[link.child] |= marks[link.parent] }
  }
}

// Lists the bound rules of a rule that has few. A node's neighbors in one direction are
// `neighbors[starts[node]..starts[node + 1]]`, and `steps` counts the paths from it, up to a limit.
pub type Walker { starts: List<u32> = [], neighbors: List<u32> = [], steps: List<u8> }

pub fn Walker.new(precedence: Precedence, direction: Direction) -> Walker {
  match precedence {
    :stored(lineage) => Walker { steps: List.filled(lineage.ancestors.size, most_steps) }
    :linked(graph) => walker_of(graph, direction)
  }
}

fn walker_of(graph: Graph, direction: Direction) -> Walker {
  var starts = List.filled(graph.node_count + 1, u32(0))
  var steps = List.filled(graph.node_count, u8(0))
  each_step(graph.links, direction, (from, to) => {
    starts[from] += 1
    steps[from] = u8(min(Int(steps[from]) + steps[to] + 1, most_steps))
  })

  // Each node's list is filled from its end, which leaves its cursor at its start.
  for node in 1..starts.size { starts[node] += starts[node - 1] }
  var neighbors = List.filled(graph.links.size, u32(0))
  each_step(graph.links, direction, (from, to) => {
    starts[from] -= 1
    neighbors[starts[from]] = to
  })

  Walker { starts, neighbors, steps }
}

// Visits all the steps out of a node before any step into it.
inline fn each_step(links: [Link], direction: Direction, visit: fn(u32, u32)) {
  match direction {
    :forward => for link in links { visit(link.child, link.parent) }
    :back => for link in reverse links { visit(link.parent, link.child) }
  }
}

pub fn Walker.node_count(self) -> Size { @steps.size }

pub fn Walker.can_list(self, rule: Size) -> Bool { @steps[rule] < most_steps }

// Starts fetching from memory what `list_bound` will need for the next few rules.
pub fn Walker.prefetch(self, upcoming: [u32]) {
  [_, _, soon, _, later, ..] = upcoming else return
  @starts.prefetch(later)
  if @starts.get(soon) is some(start) { @neighbors.prefetch(start) }
}

// Lists a rule and the nodes that are bound to it, and sets their marks to 1. Those have to be 0.
pub fn Walker.list_bound(self, rule: u32, edit marks: [u64], edit found: List<u32>) {
  found.clear()
  found.push(rule)
  marks[rule] = 1
  var next = 0
  while next < found.size {
    node = Int(found[next])
    for neighbor in @neighbors[@starts[node]..@starts[node + 1]] {
      if marks[neighbor] == 0 { found.push(neighbor) }
      marks[neighbor] = 1
    }

    next += 1
  }
}
