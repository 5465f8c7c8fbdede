// Fills a draft greedily, by hits for each row that a rule would add. A rule waits in the queue
// with the least that it could cost, and is only looked up if it comes first even so.

import ../load { Load, is_busier }
import ./catalog { Catalog, Needs }
import ./draft { Draft }

data Candidate { rule: u32, load: Load }

// The earlier rule wins a tie.
fn ranks_above(a: Candidate, b: Candidate) -> Bool {
  if a.rule < b.rule { not is_busier(b.load, a.load) } else { is_busier(a.load, b.load) }
}

// A rule is queued again whenever its cost changes, and only the latest of those counts.
type Filler {
  draft: Draft,
  costs: List<Int>,
  queue: Heap<Candidate> = Heap(),
  admitted_count: Size = 0,
}

// Starts with those of the leaders that there's room for. They have to have been looked up.
internal fn fill<T: Owned + Copy + Equal>(edit catalog: Catalog<T>, leaders: [u32]) -> Draft {
  var filler = Filler {
    draft: Draft(catalog.capacity),
    costs: List.filled_by(catalog.loads.size, rule => catalog.fewest_rows(rule)),
  }

  for rule in leaders { filler.try_add(rule, filler.draft.room, catalog) }
  while filler.next(catalog) is some(rule) {
    catalog.look_up(rule)
    filler.try_add(rule, filler.costs[rule], catalog)
  }

  filler.draft
}

fn Filler.next<T: Owned + Copy + Equal>(edit self, catalog: Catalog<T>) -> u32? {
  loop {
    @admit_contenders(catalog)
    Candidate { rule, load } = try @queue.pop(ranks_above)
    if load.cost == @costs[rule] and @may_take(rule) { return rule }
  }
}

// Admits the rules that would come first if they needed no guards.
fn Filler.admit_contenders<T: Owned + Copy + Equal>(edit self, catalog: Catalog<T>) {
  while @draft.room > 0 and catalog.busiest_first.get(@admitted_count) is some(rule) {
    at_best = Candidate { rule, load: catalog.loads[rule] }
    if @queue.peek() is some(first) and ranks_above(first, at_best) { return }
    @offer(rule, catalog)
    @admitted_count += 1
  }
}

fn Filler.may_take(self, rule: u32) -> Bool {
  @costs[rule] <= @draft.room and not @draft.held.has(rule)
}

fn Filler.offer<T: Owned + Copy + Equal>(edit self, rule: u32, catalog: Catalog<T>) {
  if @may_take(rule) and catalog.standings[rule] is not :excluded {
    load = Load { hits: catalog.loads[rule].hits, cost: @costs[rule] }
    @queue.push(Candidate { rule, load }, ranks_above)
  }
}

// Adds the rule if that takes no more than these rows, and otherwise queues it at its real cost.
fn Filler.try_add<T: Owned + Copy + Equal>(
  edit self,
  rule: u32,
  most_rows: Int,
  catalog: Catalog<T>,
) {
  :fits(needs) = catalog.standings[rule] else return
  growth = @draft.growth(rule, catalog.loads[rule], needs)
  if growth > most_rows {
    @costs[rule] = growth
    @offer(rule, catalog)
    return
  }

  cheaper = @discount(needs, catalog.users)
  @draft.add(rule, catalog.loads[rule], needs)
  for other in cheaper { @offer(other, catalog) }
}

// A region that's about to get its first row will cost its users one less. Returns those users.
fn Filler.discount(edit self, needs: Needs, users: [List<u32>]) -> Set<u32> {
  var cheaper = Set<u32>()
  for region in needs.own + needs.guards {
    if @draft.has_row(region) { continue }
    for user in users[region] {
      @costs[user] -= 1
      cheaper.add(user)
    }
  }

  cheaper
}
