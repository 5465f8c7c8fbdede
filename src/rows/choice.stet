// Chooses the rules for a row table. It fills several drafts greedily, each of which starts with
// different leaders, and keeps the one that answers the most hits.

import ./catalog { Catalog }
import ./draft { Draft }
import ./greedy { fill }
import ./groups { find_leaders }

// Every choice is tried among this many leaders, which are those nearest to breaking even.
const most_tried = 6

// Fewer are tried if their drafts could take more than this many steps, which is a second or two.
const most_steps = 1 << 28

// Returns the chosen rules' positions in ascending order.
internal fn choose<T: Owned + Copy + Equal>(take catalog: Catalog<T>) -> List<Size> {
  // If every rule might fit, their costs have to be exact, or one that's free could be missed.
  if catalog.busiest_first.sum(rule => i128(catalog.loads[rule].cost)) <= catalog.capacity {
    for rule in copy catalog.busiest_first { catalog.look_up(rule) }
  }

  var best = fill(edit catalog, [])
  if catalog.busiest_first.all(rule => best.held.has(rule)) { return best.held.list() }
  try_leaders(edit best, edit catalog, find_leaders(catalog))

  // Small rules can crowd out a much busier one that takes many rows, so try starting with it.
  if busiest_fitting(edit catalog) is some(busiest) and not best.held.has(busiest) {
    _ = improve(edit best, edit catalog, [busiest])
  }

  best.held.list()
}

// The leaders that rank above the tried ones are always chosen, and those below them never are.
fn try_leaders<T: Owned + Copy + Equal>(edit best: Draft, edit catalog: Catalog<T>, ranked: [u32]) {
  paying_count = count_paying(edit best, edit catalog, ranked)
  steps = catalog.use_count()
  tried_count = most_tried.partition_point(count => steps <= most_steps >> (count + 1))
  start = max(min(paying_count - tried_count / 2, ranked.size - tried_count), 0)
  tried = ranked[start..].first_items(tried_count)
  for choice in 1..1 << tried.size {
    var chosen = copy ranked[..start]
    for at, leader in tried {
      if choice & (1 << at) != 0 { chosen.push(leader) }
    }

    _ = improve(edit best, edit catalog, chosen)
  }
}

// Finds how many of the first leaders give the best draft. Every power of two is tried before the
// counts between them, since once guards fill the table, a few more or fewer make no difference.
fn count_paying<T: Owned + Copy + Equal>(
  edit best: Draft,
  edit catalog: Catalog<T>,
  ranked: [u32],
) -> Int {
  var paying_count = 0
  for power in 0..ranked.size.bit_width() {
    if improve(edit best, edit catalog, ranked[..1 << power]) { paying_count = 1 << power }
  }

  for power in reverse 0..paying_count.bit_width() {
    for count in [min(paying_count + (1 << power), ranked.size), paying_count - (1 << power)] {
      if count > 0 and improve(edit best, edit catalog, ranked[..count]) { paying_count = count }
    }
  }

  paying_count
}

fn busiest_fitting<T: Owned + Copy + Equal>(edit catalog: Catalog<T>) -> u32? {
  var most_hits_first = copy catalog.busiest_first
  most_hits_first.sort_by_int(rule => -catalog.loads[rule].hits)
  for rule in most_hits_first {
    catalog.look_up(rule)
    if catalog.standings[rule] is :fits(_) { return rule }
  }

  none
}

// Keeps the draft that starts with these leaders, if it answers more hits, and says whether it did.
fn improve<T: Owned + Copy + Equal>(
  edit best: Draft,
  edit catalog: Catalog<T>,
  leaders: [u32],
) -> Bool {
  draft = fill(edit catalog, leaders)
  if draft.hits <= best.hits { return false }
  best = draft
  true
}
