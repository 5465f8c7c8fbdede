// Compares orders and tables with the best that there are.

import busyrules { Rule, RuleList, Values, find_blockers, front_table, reorder }
import random { Rng }
import /lists/firewalls { deny_all, section }

// Ranges over one field, so that any rules can share a guard.
fn random_ranges(count: Size, edit rng: Rng) -> RuleList<Int> {
  RuleList<Int>.new(1, List.filled_by(count, _ => {
    low = rng.below(3 * count)
    Rule {
      conditions: [Values.between(low, low + rng.below(12))],
      outcome: rng.below(3),
      hits: 1 + rng.below(1000),
      cost: 1 + rng.below(5),
    }
  }))
}

// Each rule's blockers, as bits.
fn blocker_masks(list: RuleList<Int>) -> List<Int> {
  find_blockers(list).map(blockers => blockers.list().sum(blocker => 1 << blocker))
}

// A guard goes above each chosen rule that has an exposed blocker, and takes in all the rules so
// far.
fn fewest_entries(chosen: Int, blockers: [Int]) -> Size {
  var count: Size = 0, guarded = 0
  for rule, mask in blockers {
    if chosen & (1 << rule) == 0 { continue }
    count += 1
    if mask & ~(chosen | guarded) != 0 {
      count += 1
      guarded = (1 << rule) - 1
    }
  }

  count
}

// The hits of the best table, found by trying every set of rules.
fn most_hits(list: RuleList<Int>, capacity: Size) -> Int {
  blockers = blocker_masks(list)
  var most = 0
  for chosen in 0..1 << blockers.size {
    if u64(chosen).count_ones() > capacity or fewest_entries(chosen, blockers) > capacity {
      continue
    }

    var hits = 0
    for position, rule in list.rules { hits += rule.hits * ((chosen >> position) & 1) }
    most = max(most, hits)
  }

  most
}

test "short lists mostly get the best table there is" {
  var rng = random.new(1), best_count = 0, total = 0, best_total = 0
  for round in 0..200 {
    (list, capacity) = (random_ranges(12, edit rng), 1 + round % 8)
    (hits, most) = (front_table(list, capacity).answered_hits, most_hits(list, capacity))
    expect most * 70 / 100 <= hits <= most
    best_count += Int(hits == most)
    (total, best_total) = (total + hits, best_total + most)
  }

  expect best_count >= 140 and total >= best_total * 97 / 100
}

test "a long list with no conflicts gets a table of its busiest rules" {
  var rng = random.new(1)
  list = RuleList<Int>.new(1, List.filled_by(2000, n => Rule {
    conditions: [Values.exactly(n)],
    outcome: n,
    hits: rng.below(1000),
  }))

  capacity = each(1, 100, 1500)
  expect front_table(list, capacity).answered_hits
    == list.rules.map(rule => rule.hits).sorted().last_items(capacity).sum()
}

// The cost of the best allowed order, found by working out the best for each set of leading rules.
fn least_cost(list: RuleList<Int>) -> Int {
  blockers = blocker_masks(list)
  var least = List<Int?>.filled(1 << blockers.size, none)
  least[0] = 0
  for placed in 0..least.size {
    so_far = least[placed] else continue
    var passed = 0
    for position, rule in list.rules { passed += rule.cost * ((placed >> position) & 1) }
    for next, rule in list.rules {
      grown = placed | (1 << next)
      if grown == placed or blockers[next] & ~placed != 0 { continue }
      cost = so_far + (passed + rule.cost) * rule.hits
      least[grown] = min(cost, least[grown] else cost)
    }
  }

  least[least.size - 1] else panic("the original order is allowed")
}

test "lists of 16 rules mostly get the best order there is" {
  var rng = random.new(1), best_count = 0
  for _ in 0..100 {
    list = random_ranges(16, edit rng)
    (cost, least) = (reorder(list).list.estimated_cost(), least_cost(list))
    expect least <= cost <= least + least / 100
    best_count += Int(cost == least)
  }

  expect best_count >= 95
}

test "short lists of sections get the best order there is" (seed: u32) {
  var rng = random.new(seed), rules = List<Rule<Int>>()
  for server in 0..1 + rng.below(3) {
    rules.append(section(server, List.filled(rng.below(3), 0), List.filled(rng.below(3), 0)))
  }

  if rng.chance(0.5) { rules.push(deny_all(3)) }
  for edit rule in rules {
    (rule.hits, rule.cost) = (rng.below(3) * rng.below(20), rng.below(4))
  }

  list = RuleList<Int>.new(3, rules)
  expect reorder(list).list.estimated_cost() == least_cost(list)
}

// Some rules of a chain that are best checked one after another.
data Run { hits: Int, cost: Int, rules: List<Rule<Int>> }

// Each rule has to follow the one before it in its chain. The best order is then known: join each
// rule to the run above it while it's the busier of the two, and sort the runs by hits per cost.
fn best_order_of_chains(chains: [List<Rule<Int>>]) -> RuleList<Int> {
  var all = List<Run>()
  for chain in chains {
    var runs = List<Run>()
    for rule in chain {
      var run = Run { hits: rule.hits, cost: rule.cost, rules: [rule] }
      while runs.last() is some(above) and is_busier(run, above) {
        run = Run {
          hits: above.hits + run.hits,
          cost: above.cost + run.cost,
          rules: above.rules + run.rules,
        }

        runs.pop()
      }

      runs.push(run)
    }

    all.append(runs)
  }

  all.sort_with(is_busier)
  RuleList<Int>.new(1, all.flat_map(run => run.rules))
}

fn is_busier(a: Run, b: Run) -> Bool { a.hits * b.cost > b.hits * a.cost }

test "long lists of separate chains come close to the best order there is" {
  chain_count = each(10, 100, 1000)
  var rng = random.new(1), rules = List<Rule<Int>>()
  var chains = List.filled(chain_count, List<Rule<Int>>())
  for outcome in 0..2000 {
    chain = rng.below(chain_count)
    rule = Rule {
      conditions: [Values.exactly(chain)],
      outcome,
      hits: 100_000 / (1 + rng.below(2000)),
      cost: 1 + rng.below(5),
    }

    chains[chain].push(rule)
    rules.push(rule)
  }

  least = best_order_of_chains(chains).estimated_cost()
  cost = reorder(RuleList<Int>.new(1, rules)).list.estimated_cost()
  expect least <= cost <= least + least / 1000
}
