// Draws a long list, and checks that the memory which `find_blockers` adds follows the number of
// rules and of pairs. A program's peak never falls, so each run takes one seed, as its argument.

import busyrules { Rule, RuleList, Values, find_blockers }
import random
import /checks/measuring { peak_memory }
import /lists/networks { routes }
import /lists/shapes { list_of }

const most_bytes_per_rule = 300
const most_bytes_per_pair = 40

// Each rule has a few blockers. The seed chooses how many, how far above it they are, and whether
// many rules overlap in each field even so.
fn sparse_list(seed: Int, count: Size) -> RuleList<Int> {
  var rng = random.new(seed)
  (reach, outcome_count, side) = (1 + rng.below(3), 2 + rng.below(3), count.isqrt())
  var rules = List.filled_by(count, n => {
    lows: List<Int> = if seed % 2 == 0 { [n] } else { [n / side, n % side] }
    Rule {
      conditions: lows.map(low => Values.between(low, low + rng.below(reach + 1))),
      outcome: rng.below(outcome_count),
      hits: 1,
    }
  })

  if seed % 3 == 1 { rng.shuffle(edit rules) }
  if seed % 3 == 2 { rules.sort_by(rule => rule.outcome) }
  RuleList<Int>.new(rules[0].conditions.size, rules)
}

fn drawn_list(seed: Int) -> RuleList<Int> {
  var rng = random.new(seed)
  match seed {
    0 => list_of(:dense, 30_000, edit rng)
    1 => list_of(:grid, 30_000, edit rng)
    2 => RuleList<Int>.new(1, routes(100_000, edit rng))
    else => sparse_list(seed, 100_000)
  }
}

fn main() -> u8 {
  seed = Env.args().first()?.to_int() else {
    Log.line("usage: memory SEED")
    return 2
  }

  list = drawn_list(seed)
  before = peak_memory()
  start = Clock.monotonic()
  blockers = find_blockers(list)
  (taken, added) = (Clock.monotonic() - start, peak_memory() - before)

  // However many pairs there are, they need little more than a bit for each that there could be.
  (count, pair_count) = (list.rules.size, blockers.sum(set => set.count()))
  limit = most_bytes_per_rule * count + min(most_bytes_per_pair * pair_count, count * count / 14)
  Console.print(
    "list {seed}: {pair_count} pairs in {taken.ms()} ms and {added >> 20} MiB, of {limit >> 20} allowed"
  )
  u8(added > limit)
}
