// Remembers which rules are waiting for a guard, so that a new one can find just those it serves.

// The rule needs a guard between it and one of its blockers. `look` says when that was found out.
pub data Watch { rule: u32, look: u32 }

fn is_later(a: Watch, b: Watch) -> Bool { a.rule > b.rule }

// Each blocker has a slot, in order of family and then of position, with a heap of its watches.
// `reaches` is a binary tree over the slots, and no watch under a node has a later rule than it
// says.
pub type Watches {
  families: [u32],
  blockers: List<u32>,
  slots: List<u32>,
  heaps: List<Heap<Watch>>,
  reaches: List<u32>,
}

// `families` has the first rule of each rule's family.
pub fn Watches.new(families: [u32]) -> Watches {
  count = families.size
  var blockers = List.filled_by(count, rule => u32(rule)), slots = List.filled(count, u32(0))
  blockers.sort_by_int(rule => families[rule])
  for slot, blocker in blockers { slots[blocker] = u32(slot) }
  heaps = List.filled_by(count, _ => Heap<Watch>())
  Watches { families, blockers, slots, heaps, reaches: List.filled(2 * count, 0) }
}

pub fn Watches.add(edit self, blocker: u32, watch: Watch) {
  @heaps[@slots[blocker]].push(watch, is_later)
  var node = @heaps.size + @slots[blocker]
  while node > 0 and @reaches[node] < watch.rule {
    @reaches[node] = watch.rule
    node /= 2
  }
}

// Removes and returns the watches of one blocker.
pub fn Watches.take_of(edit self, blocker: u32) -> List<Watch> {
  replace(edit @heaps[@slots[blocker]], Heap()).into_list()
}

// Removes and returns the watches that a guard of this family would serve, just above this rule.
pub fn Watches.take_across(edit self, family: u32, above: Size) -> List<Watch> {
  require above > 0

  end = @blockers.partition_point(rule => (@families[rule], Size(rule)) < (family, above))
  var low = @heaps.size + @slots[family], high = @heaps.size + end, taken = List<Watch>()
  while low < high {
    if low % 2 == 1 { @take_under(low, above, edit taken) }
    if high % 2 == 1 { @take_under(high - 1, above, edit taken) }
    (low, high) = ((low + 1) / 2, high / 2)
  }

  taken
}

fn Watches.take_under(edit self, node: Int, above: Size, edit taken: List<Watch>) {
  if @reaches[node] < above { return }
  if node < @heaps.size {
    // allow(may-not-terminate): each call is a level further down the tree
    for child in [2 * node, 2 * node + 1] { @take_under(child, above, edit taken) }
    @reaches[node] = max(@reaches[2 * node], @reaches[2 * node + 1])
    return
  }

  edit heap = @heaps[node - @heaps.size]
  while heap.peek() is some(watch) and watch.rule >= above {
    taken.push(watch)
    heap.pop(is_later)
  }

  @reaches[node] = heap.peek()?.rule else 0
}
