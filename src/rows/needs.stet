// What's known of the rows that one rule needs.

import ./ledger { Ledger }

// A rule is `excluded` if it has no hits or no rows, doesn't fit with its guards, or is passed
// over.
internal type Standing = unknown | excluded | fits(Needs)

// Regions, by their numbers. One that's both the rule's own and a guard is only in `guards`. Until
// `is_listed`, `own` leaves out those that are no rule's guards, which is why it's private.
internal type Needs { pub readonly guards: List<u32>, own: List<u32>, is_listed: Bool }

internal fn Needs.new(take guards: List<u32>, take own: List<u32>, is_listed: Bool) -> Needs {
  Needs { guards, own, is_listed }
}

// Returns enough of the rule's own regions to include all that could replace another rule's guard.
internal fn Needs.stand_ins(self) -> [u32] { @own }

// One of the rule's own regions has become a guard.
internal fn Needs.add_stand_in(edit self, region: u32) {
  if not @is_listed { @own.push(region) }
}

// Returns all of the rule's own regions that aren't also its guards. The first call may be slow.
internal fn Needs.own_regions<T: Owned + Copy + Equal>(
  edit self,
  rule: u32,
  edit ledger: Ledger<T>,
) -> List<u32> {
  if not @is_listed {
    @own = Set.of(ledger.numbered(rule, rule)).difference(Set.of(@guards)).keys()
    @is_listed = true
  }

  @own
}
