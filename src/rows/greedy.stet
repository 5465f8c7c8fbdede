// Fills a draft greedily, by hits for each row that a rule would add. A rule waits in the queue
// with the least that it could cost, and is only looked up if it comes first even so.

import ../common/candidates { Candidate, Gate }
import ../common/load { Load }
import ../common/queue { Queue }
import ./catalog { Catalog }
import ./draft { Draft }

type Filler { draft: Draft, costs: List<Int>, queue: Queue, gate: Gate = Gate() }

// Starts with those of the leaders that there's room for. They have to have been looked up.
internal fn fill<T: Owned + Copy + Equal>(edit catalog: Catalog<T>, leaders: [u32]) -> Draft {
  var filler = Filler {
    draft: Draft(catalog.capacity),
    costs: List.filled_by(catalog.loads.size, rule => catalog.fewest_rows(rule)),
    queue: Queue(catalog.loads.size),
  }

  for rule in leaders { filler.try_add(rule, filler.draft.room, edit catalog) }
  while filler.next(catalog) is some(rule) {
    catalog.look_up(rule)
    filler.try_add(rule, filler.costs[rule], edit catalog)
  }

  filler.draft
}

fn Filler.next<T: Owned + Copy + Equal>(edit self, catalog: Catalog<T>) -> u32? {
  loop {
    // At best, a rule needs no guards.
    while @draft.room > 0
        and @gate.admit(catalog.busiest_first, @queue.first(), rule => catalog.loads[rule])
          is some(contender) {
      @offer(contender, catalog)
    }

    first = try @queue.pop()
    if @may_take(first.rule) { return first.rule }
  }
}

fn Filler.may_take(self, rule: u32) -> Bool {
  @costs[rule] <= @draft.room and not @draft.held.has(rule)
}

fn Filler.offer<T: Owned + Copy + Equal>(edit self, rule: u32, catalog: Catalog<T>) {
  if @may_take(rule) and catalog.standings[rule] is not :excluded {
    load = Load { hits: catalog.loads[rule].hits, cost: @costs[rule] }
    @queue.offer(Candidate { rule, load })
  }
}

// Adds the rule if that takes no more than these rows, and otherwise queues it at its real cost.
fn Filler.try_add<T: Owned + Copy + Equal>(
  edit self,
  rule: u32,
  most_rows: Int,
  edit catalog: Catalog<T>,
) {
  :fits(needs) = catalog.standings[rule] else return
  growth = @draft.growth(rule, catalog.loads[rule], needs.guards, needs.stand_ins())
  if growth > most_rows {
    @costs[rule] = growth
    @offer(rule, catalog)
    return
  }

  @add(rule, edit catalog)
}

// A rule whose cost falls has to be costed again, so this only lowers those that the new rows help.
fn Filler.add<T: Owned + Copy + Equal>(edit self, rule: u32, edit catalog: Catalog<T>) {
  own = catalog.own_regions(rule)
  :fits(needs) = catalog.standings[rule] else panic("only a rule that fits is added")
  (new_guards, new_rows) = (@draft.gains(rule, needs.guards), @draft.gains(rule, own))

  // A guard can move up to serve an earlier rule, or give way to an earlier rule's own row.
  for region in new_guards {
    for user in catalog.ledger.users[region].guarded {
      if @draft.lacks_guard(user, region) { @cheapen(user, catalog) }
    }

    for user in catalog.ledger.users[region].owners {
      if user < rule { @cheapen(user, catalog) }
    }
  }

  // A rule's own row only serves as a guard for later rules.
  for region in new_rows {
    for user in catalog.ledger.users[region].guarded {
      if user > rule and @draft.lacks_guard(user, region) { @cheapen(user, catalog) }
    }
  }

  @draft.add(rule, catalog.loads[rule], needs.guards, own)
  for region in new_guards + new_rows {
    for blocker in catalog.unknown_blockers(region) { @cheapen(blocker, catalog) }
  }
}

// An equal row may have saved it this one already, but no rule ever frees any room.
fn Filler.cheapen<T: Owned + Copy + Equal>(edit self, rule: u32, catalog: Catalog<T>) {
  @costs[rule] = max(@costs[rule] - 1, 0)
  @offer(rule, catalog)
}
