import random
import ../samples { Sketch, list_of, model_conflict, span, spans }
import ../varied { varied_list }

test "only an overlap with another outcome blocks a rule" {
  list = spans([span(0, 5, :deny), span(5, 9, :allow), span(6, 9, :allow), span(0, 6, :log)])
  expect find_blockers(list).map(blockers => blockers.list()) == [[], [0], [], [0, 1, 2]]
}

test "a rule that matches nothing overlaps nothing" {
  empty = Rule { ..span(0, 0, :deny), conditions: [Values.one_of([])] }
  list = spans([span(0, 9, :allow), empty, span(0, 9, :allow)])
  expect find_blockers(list).all(blockers => blockers.is_empty())
}

test "the blockers are those that trying every input finds" (sketches: List<Sketch>) {
  for later, blockers in find_blockers(list_of(sketches)) {
    for earlier, other in sketches {
      expect blockers.has(earlier) == (earlier < later and model_conflict(other, sketches[later]))
    }
  }
}

test "the blockers are those that comparing every pair finds" (seed: u32, count: u8) {
  list = varied_list(seed, count)
  expect find_blockers(list).map(set => set.list())
    == plain.find_blockers(list).map(set => set.list())
}

test "a condition with a gap doesn't overlap the rules in it, even if it reaches both ends" {
  gapped = Values.one_of([Int.min_value(), Int.max_value()])
  list = spans([span(5, 5, :deny), Rule { ..span(0, 0, :allow), conditions: [gapped] }])
  expect Rivals(list).conflicts(list.rules, 1, 1) == [0]
}

// Its large sets are close enough to overlap in some lists and not in others. Some are named by
// many rules, and some by only one or two. A rule may add a value of its own.
fn list_with_groups(seed: Int, count: Size) -> RuleList<Int> {
  var rng = random.new(seed)
  groups = List.filled_by(1 + rng.below(40), _ => {
    Values.one_of(List.filled_by(6 + rng.below(8), _ => rng.below(200)))
  })

  RuleList<Int>.new(2, List.filled_by(count, _ => Rule {
    conditions: List.filled_by(2, _ => match rng.below(5) {
      0 => Values.anything()
      1 => Values.exactly(rng.below(200))
      2 => Values.union_of([groups[rng.below(groups.size)], Values.exactly(rng.below(300))])
      else => groups[rng.below(1 + rng.below(groups.size))]
    }),
    outcome: rng.below(3),
    hits: 1,
  }))
}

test "rules that name the same large sets have the blockers that comparing every pair finds" (
  seed: u32,
  count: u8,
) {
  list = list_with_groups(seed, count)
  expect find_blockers(list).map(set => set.list())
    == plain.find_blockers(list).map(set => set.list())
}
