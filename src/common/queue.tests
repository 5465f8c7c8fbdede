import ./load { Load }

type Position = Int where 0 <= it < 12
type Step = cheapen(Position) | pop

test "the queue always gives its busiest rule" (hits: [u8; 12], steps: List<Step>) {
  var all =
    List.filled_by(12, n => Candidate { rule: u32(n), load: Load { hits: hits[n], cost: 9 } })
  var queue = Queue(12), waiting = Set.of(all.map(candidate => candidate.rule))
  for candidate in all { queue.offer(candidate) }
  for step in steps + List.filled(13, Step.pop) {
    if step is :cheapen(rule) {
      all[rule].load.cost /= 2
      queue.offer(all[rule])
      waiting.add(u32(rule))
    } else if queue.pop() is some(first) {
      expect waiting.swap_remove(first.rule) and first == all[first.rule]
      expect waiting.all(other => ranks_above(first, all[other]))
    } else {
      expect waiting.is_empty()
    }
  }
}
