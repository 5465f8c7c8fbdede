// Chooses the rules for a row table.

import ./catalog { Catalog }
import ./draft { Draft }
import ./greedy { fill }

// Returns their positions in ascending order.
internal fn choose<T: Owned + Copy + Equal>(take catalog: Catalog<T>) -> List<Size> {
  var best = fill(edit catalog, [])

  // Small rules can crowd out a much busier one that takes many rows, so try starting with it.
  if busiest_fitting(edit catalog) is some(busiest) and not best.held.has(busiest) {
    _ = improve(edit best, edit catalog, [busiest])
  }

  best.held.list()
}

fn busiest_fitting<T: Owned + Copy + Equal>(edit catalog: Catalog<T>) -> u32? {
  var most_hits_first = copy catalog.busiest_first
  most_hits_first.sort_by_int(rule => -catalog.loads[rule].hits)
  for rule in most_hits_first {
    catalog.look_up(rule)
    if catalog.standings[rule] is :fits(_) { return rule }
  }

  none
}

// Keeps the draft that starts with these leaders, if it answers more hits, and says whether it did.
fn improve<T: Owned + Copy + Equal>(
  edit best: Draft,
  edit catalog: Catalog<T>,
  leaders: [u32],
) -> Bool {
  draft = fill(edit catalog, leaders)
  if draft.hits <= best.hits { return false }
  best = draft
  true
}
