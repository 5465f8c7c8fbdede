// Rules in order of their hits for the room that they take. This is a binary heap that knows where
// each rule is, so that a rule whose cost falls can move up. A Heap would need a new entry each
// time.

import ./candidates { Candidate, ranks_above }

pub type Queue { heap: List<Candidate> = [], places: List<u32?> }

pub fn Queue.new(rule_count: Size) -> Queue {
  Queue { places: List<u32?>.filled(rule_count, none) }
}

pub fn Queue.first(self) -> Candidate? { @heap.first() }

// Adds the rule, or moves it up. If it's there already, its cost mustn't have risen.
pub fn Queue.offer(edit self, candidate: Candidate) {
  var place = Int(@places[candidate.rule] else u32(@heap.size))
  if place == @heap.size { @heap.push(candidate) }
  while place > 0 and ranks_above(candidate, @heap[(place - 1) / 2]) {
    @put(place, @heap[(place - 1) / 2])
    place = (place - 1) / 2
  }

  @put(place, candidate)
}

pub fn Queue.pop(edit self) -> Candidate? {
  if @heap.is_empty() { return none }
  first = @heap.swap_remove(0)
  @places[first.rule] = none
  sinking = @first() else return first
  var place = 0
  while 2 * place + 1 < @heap.size {
    var child = 2 * place + 1
    if child + 1 < @heap.size and ranks_above(@heap[child + 1], @heap[child]) { child += 1 }
    if ranks_above(sinking, @heap[child]) { break }
    @put(place, @heap[child])
    place = child
  }

  @put(place, sinking)
  first
}

fn Queue.put(edit self, place: Int, candidate: Candidate) {
  @heap[place] = candidate
  @places[candidate.rule] = u32(place)
}
