// How the greedy searches for a table rank rules, and when they have to start considering one.

import ./load { Load, is_busier }

// The load has the rule's hits, and the room that it would take.
pub data Candidate { rule: u32, load: Load }

// The earlier rule wins a tie.
pub fn ranks_above(a: Candidate, b: Candidate) -> Bool {
  if a.rule < b.rule { not is_busier(b.load, a.load) } else { is_busier(a.load, b.load) }
}

// Keeps each rule out of a search's queue until it could come first there. Most never could.
pub type Gate { admitted_count: Size = 0 }

pub fn Gate.new() -> Gate { Gate {} }

// Returns the next rule to queue, unless the queue's `first` beats it even with its best load. Each
// call has to be given the same `rules`, ranked by those loads.
pub inline fn Gate.admit(
  edit self,
  rules: [u32],
  first: Candidate?,
  best_load: fn(u32) -> Load,
) -> u32? {
  rule = try rules.get(@admitted_count)
  if first is some(rival) and ranks_above(rival, Candidate { rule, load: best_load(rule) }) {
    return none
  }

  @admitted_count += 1
  rule
}
