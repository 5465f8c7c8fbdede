// Draws firewalls with one to five runs of denies, and compares each one's front table and row
// table with the best choice of runs and rules. Its optional argument is the number of lists.

import busyrules { Field, Rule, RuleList, Values, front_table, row_table }
import random { Rng }
import /lists/outcomes { allow, deny }
import /src/plain/front as plain

const least_percentage = 90

// The plain code is slow, so it only gets one list in this many.
const plain_share = 10

const layout: List<Field> = [32, 32, 16].map(bits => Field { bits, kind: :range })

// The hits of each rule. The services need a guard for each of their own run's denies, and no
// other.
data Run { denies: List<Int>, services: List<Int> }
data Firewall { runs: List<Run>, unguarded: List<Int> }

type Spread = even | narrow | long_tail | steep_tail

fn pick<T: Copy>(choices: [T], edit rng: Rng) -> T { choices[rng.below(choices.size)] }

fn hits_of(count: Size, spread: Spread, scale: Int, edit rng: Rng) -> List<Int> {
  List.filled_by(
    count,
    _ => scale * match spread {
      :even => rng.below(1000)
      :narrow => 900 + rng.below(100)
      :long_tail => 100_000 / (1 + rng.below(1000))
      :steep_tail => 1_000_000 / (1 + rng.below(1000)).pow(2)
    },
  )
}

// Services are from half to twenty times as busy as the other rules, so a run may or may not pay.
fn draw_firewall(edit rng: Rng) -> Firewall {
  (spread, deny_scale) = (pick(Spread.all, edit rng), pick([0, 0, 5, 10], edit rng))
  (longest, is_uniform) = (pick([3, 10, 50], edit rng), rng.chance(0.5))
  most_services = pick([3, 30, 100, 400], edit rng)
  runs = List.filled_by(1 + rng.below(5), _ => {
    length = if is_uniform { longest } else { 1 + rng.below(longest) }
    scale = pick([5, 10, 12, 15, 20, 50, 200], edit rng)
    Run {
      denies: hits_of(length, spread, deny_scale, edit rng),
      services: hits_of(1 + rng.below(most_services), spread, scale, edit rng),
    }
  })

  Firewall { runs, unguarded: hits_of(pick([0, 5, 50, 500], edit rng), spread, 10, edit rng) }
}

// Tries every set of runs. A chosen run's denies take one entry each, and answer their own hits.
fn most_hits(firewall: Firewall, capacity: Size) -> Int {
  var most = 0
  for chosen in 0..1 << firewall.runs.size {
    var room = Int(capacity), hits = 0, rest = copy firewall.unguarded
    for at, run in firewall.runs {
      if chosen & (1 << at) == 0 {
        rest.extend(run.denies)
      } else {
        room -= run.denies.size
        hits += run.denies.sum()
        rest.extend(run.services)
      }
    }

    if room >= 0 {
      most = max(most, hits + rest.sorted().last_items(room).sum())
    }
  }

  most
}

// The fields are the source, the server and the port. Each run has a thousand ports of its own.
fn denies_of(run: Run, first_source: Int, first_port: Int) -> List<Rule<Int>> {
  List.filled_by(run.denies.size, n => {
    ports = Values.between(first_port, first_port + 500 + n)
    Rule {
      conditions: [Values.exactly(first_source + n), Values.anything(), ports],
      outcome: deny,
      hits: run.denies[n],
    }
  })
}

fn services_of(hits: [Int], port: Int) -> List<Rule<Int>> {
  List.filled_by(hits.size, n => Rule {
    conditions: [Values.anything(), Values.exactly(n), Values.exactly(port)],
    outcome: allow,
    hits: hits[n],
  })
}

// The runs may deny the same sources, and either each is followed by its services, or all the
// services come mixed up at the end.
fn list_of(firewall: Firewall, edit rng: Rng) -> RuleList<Int> {
  (source_step, is_mixed) = (pick([0, 1000], edit rng), rng.chance(0.5))
  var rules = List<Rule<Int>>(), last = services_of(firewall.unguarded, 8080)
  for at, run in firewall.runs {
    rules.append(denies_of(run, at * source_step, at * 1000))
    edit place = if is_mixed { last } else { rules }
    place.append(services_of(run.services, at * 1000 + 443))
  }

  rng.shuffle(edit last)
  RuleList<Int>.new(3, rules + last)
}

const exception_hits = 1 << 40

// Puts a rule on top that blocks every deny, and is far busier than the rest. Its entry and its
// hits are to be left aside, so that they can't hide a poor table.
fn below_exception(list: RuleList<Int>, server: Int) -> RuleList<Int> {
  conditions: List<Values> = [Values.anything(), Values.exactly(server), Values.anything()]
  RuleList<Int>.new(3, [Rule { conditions, outcome: allow, hits: exception_hits }] + list.rules)
}

fn is_good_enough(seed: Int) -> Bool {
  var rng = random.new(seed)
  firewall = draw_firewall(edit rng)
  longest = firewall.runs.map(run => run.denies.size).max() else panic("there's always a run")
  capacity = 4 * longest + rng.below(pick([1, longest, 4 * longest, 500], edit rng))
  list = list_of(firewall, edit rng)
  front = front_table(list, capacity)
  if seed % plain_share == 0 and front != plain.front_table(list, capacity) {
    panic("list {seed}: the table isn't the plain code's")
  }

  hits = min(
    front.answered_hits,
    front_table(below_exception(list, -1), capacity + 1).answered_hits - exception_hits,
  )

  row_hits = min(
    row_table(list, layout, capacity).answered_hits,
    row_table(below_exception(list, 1 << 31), layout, capacity + 1).answered_hits - exception_hits,
  )

  most = most_hits(firewall, capacity)
  if 100 * min(hits, row_hits) >= least_percentage * most { return true }
  Console.print("list {seed}: {capacity} entries answer {hits} of {most} hits, and rows {row_hits}")
  false
}

fn list_count() -> Size? {
  match Env.args() {
    [] => 10_000
    [argument] => Size.of(try argument.to_int())
    else => none
  }
}

fn main() -> u8 {
  count = list_count() else {
    Log.line("usage: shared_guards [LIST_COUNT]")
    return 2
  }

  poor_count = List.filled_by(count, seed => is_good_enough(seed)).count(is_good => not is_good)
  Console.print("{poor_count} of {count} lists get a table under {least_percentage}% of the best")
  u8(poor_count > 0)
}
