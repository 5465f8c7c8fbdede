// Checks that no list makes a call far slower than it should be. Each check compares two times, so
// the machine's speed doesn't matter. The limits are for a plain build, as a development build
// slows some loops far more than others. test/pace.sh runs the quick checks, and slow/pace.sh the
// rest.

import busyrules { Field, Rule, RuleList, Values, find_blockers, front_table, reorder, row_table }
import random
import /checks/measuring { passes_any_try }
import /lists/firewalls { deny_all, subnets, two_port_services }
import /lists/networks { firewall, routes }
import /lists/outcomes { deny }

// An input that's this many times as large takes up to 200 times as long, as it outgrows the
// processor's caches. If the time grew with its square, it would take about 1,000 times as long.
const growth = 32
const most_slowdown = 500
const most_small_table_slowdown = 150

// Short work is repeated, so that it meets as much of the machine's other load as long work does.
fn time_of<E>(work: fn() fails E) -> Duration {
  start = Clock.monotonic()
  var count = 0
  while count == 0 or Clock.monotonic() - start < 100ms {
    work()
    count += 1
  }

  (Clock.monotonic() - start) / count
}

// Says whether `slow` takes at most `limit` times as long as `fast`.
fn keeps_pace<E>(name: Str, limit: Int, fast: fn() fails E, slow: fn() fails E) -> Bool {
  passes_any_try(tries: 5, () => {
    (usual, taken) = (time_of(fast), time_of(slow))
    ratio = taken.float_seconds() / usual.float_seconds()
    Console.print("{name}: {ratio.to_fixed(1)} times as long, of {limit} allowed")
    ratio <= F64(limit)
  })
}

fn fill_table(list: RuleList<Int>) { _ = front_table(list, list.rules.size / 4) }

fn table_keeps_pace<E>(name: Str, list_of: fn(Size) -> RuleList<Int> fails E) -> Bool {
  (short, long) = (list_of(8000), list_of(8000 * growth))
  keeps_pace(
    "front_table on {name}",
    most_slowdown,
    () => fill_table(short),
    () => fill_table(long),
  )
}

fn routes_with_busy_default(count: Size) -> RuleList<Int> {
  var rng = random.new(1), rules = routes(count, edit rng)
  rules[count - 1].hits = 20_000_000
  RuleList<Int>.new(1, rules)
}

fn ranges_with_exceptions(count: Size) -> RuleList<Int> {
  var rng = random.new(1)
  RuleList<Int>.new(1, List.filled_by(count, n => Rule {
    conditions: [Values.between(n / 2 * 10, n / 2 * 10 + n % 2 * 5)],
    outcome: n % 2,
    hits: n % 2 * 1_000_000_000 / (1 + rng.below(count)),
  }))
}

// Finding one service's guards takes time in proportion to the list, so a small table must only do
// that for the busiest few.
fn services_below_shared_guards(count: Size) -> RuleList<Int> {
  var rng = random.new(1)
  RuleList<Int>.new(3, List.filled_by(count, n => {
    if n < 20 {
      conditions: List<Values> = [Values.exactly(n), Values.anything(), Values.between(0, 1000 + n)]
      return Rule { conditions, outcome: 0, hits: 0 }
    }

    (port, top_hits) = if n % 2 == 0 { (443, 1_000_000_000) } else { (8080, 200_000_000) }
    Rule {
      conditions: [Values.anything(), Values.exactly(n), Values.exactly(port)],
      outcome: 1,
      hits: top_hits / (1 + rng.below(count)),
    }
  }))
}

fn small_table_keeps_pace() -> Bool {
  (short, long) = (services_below_shared_guards(8000), services_below_shared_guards(8000 * growth))
  keeps_pace(
    "a small front_table below shared guards",
    most_small_table_slowdown,
    () => { _ = front_table(short, 200) },
    () => { _ = front_table(long, 200) },
  )
}

// Each rule overlaps only a few others, apart from a catch-all. The seed chooses how many, and how
// the rules are ordered and their hits shared out.
fn sparse_list(seed: Int, count: Size) -> RuleList<Int> {
  var rng = random.new(seed)
  (reach, outcome_count, idle_share) = (seed % 4, 2 + rng.below(3), F64(rng.below(3)) / 4.0)
  (ordering, catch_all_rank) = (rng.below(3), [1, count / 8, count][rng.below(3)])
  other_fields = List.filled(rng.below(2), Values.anything())

  var rules = List.filled_by(count, n => Rule {
    conditions: [Values.between(n, n + rng.below(reach + 1))] + other_fields,
    outcome: rng.below(outcome_count),
    hits: if rng.chance(idle_share) { 0 } else { 1_000_000_000 / (1 + rng.below(count)) },
  })

  if ordering == 1 { rng.shuffle(edit rules) }
  if ordering == 2 { rules.sort_by(rule => rule.outcome) }
  rules.push(Rule {
    conditions: [Values.anything()] + other_fields,
    outcome: 0,
    hits: 1_000_000_000 / catch_all_rank,
  })

  RuleList<Int>.new(1 + other_fields.size, rules)
}

// Where many rules overlap, time does grow with the square of their number. So such a list is
// compared with the benchmark's firewall, at the same length.
const crowded_count = 30_000
const most_crowded_slowdown = 8

// With a third outcome, finding every rule's ancestors can take longer still, as README.md says.
const most_stacked_slowdown = 15

fn tune(list: RuleList<Int>) {
  _ = reorder(list)
  _ = front_table(list, list.rules.size / 20)
}

fn tuning_keeps_pace(name: Str, list: RuleList<Int>, limit: Int = most_crowded_slowdown) -> Bool {
  var rng = random.new(1)
  usual = RuleList<Int>.new(5, firewall(list.rules.size, 0.1, edit rng))
  keeps_pace("tuning {name}", limit, () => tune(usual), () => tune(list))
}

fn firewall_with_denies_first() -> RuleList<Int> {
  var rng = random.new(1), rules = firewall(crowded_count, 0.3, edit rng)
  rules[..crowded_count - 1].sort_by(rule => rule.outcome)
  RuleList<Int>.new(5, rules)
}

// An allowlist, a blocklist and some services, each of which looks at a field of its own.
fn three_tiers() -> RuleList<Int> {
  RuleList<Int>.new(3, List.filled_by(crowded_count, n => {
    tier = 3 * n / crowded_count
    var conditions = List.filled(3, Values.anything())
    conditions[tier] = Values.exactly(n)
    Rule { conditions, outcome: tier % 2, hits: n * n % 101 }
  }))
}

// Each ban has its own range of ports, so no two can share a guard, and no service fits in a table.
fn services_below_unlike_bans() -> RuleList<Int> {
  var rng = random.new(1)
  RuleList<Int>.new(2, List.filled_by(crowded_count, n => {
    if n < crowded_count / 2 {
      ports = Values.between(rng.below(1000), 1000 + rng.below(1000))
      Rule { conditions: [Values.exactly(n), ports], outcome: 0, hits: rng.below(10) }
    } else {
      port = Values.exactly(500 + rng.below(1000))
      Rule { conditions: [Values.anything(), port], outcome: 1, hits: 1000 + rng.below(1000) }
    }
  }))
}

// The seed chooses how wide the rules are, how many outcomes there are, whether each outcome's
// rules are together, and whether the later outcomes are the busier.
fn crowded_list(seed: Int) -> RuleList<Int> {
  var rng = random.new(seed)
  (widest, is_grouped) = (1_000_000 >> rng.below(3), seed % 3 > 0)
  (outcome_count, gain) = (2 + seed % 2, 1000 * rng.below(2))

  var rules = List.filled_by(crowded_count, _ => {
    lows = [rng.below(1_000_000), rng.below(1_000_000)]
    outcome = rng.below(outcome_count)
    Rule {
      conditions: lows.map(low => Values.between(low, low + rng.below(widest))),
      outcome,
      hits: rng.below(10) + gain * outcome,
    }
  })

  if is_grouped { rules.sort_by(rule => rule.outcome) }
  RuleList<Int>.new(2, rules)
}

// Wider rules, unlike more of them, should cost little more than their share.
const most_wide_slowdown = 150

// Each rule tests three fields for a yes or a no, as in a decision list.
fn decision_list(field_count: Size) -> RuleList<Int> {
  var rng = random.new(1)
  RuleList<Int>.new(field_count, List.filled_by(1100, _ => {
    var conditions = List.filled(field_count, Values.anything())
    for _ in 0..3 {
      conditions[rng.below(field_count)] = Values.exactly(rng.below(2))
    }

    Rule { conditions, outcome: rng.below(2), hits: rng.below(1000) }
  }))
}

fn keeps_pace_when_wide<E>(name: Str, work: readonly fn(Size) fails E) -> Bool {
  keeps_pace(name, most_wide_slowdown, () => work(1), () => work(growth))
}

// The seed chooses whether `scale` multiplies the fields or the ranges in each condition, and how
// many conditions are left open.
fn wide_list(seed: Int, scale: Size) -> RuleList<Int> {
  var rng = random.new(seed)
  (field_count, range_count) = if seed % 2 == 0 { (32 * scale, 1) } else { (2, 8 * scale) }
  any_share = [0.0, 0.5, 0.99][seed / 2 % 3]
  RuleList<Int>.new(field_count, List.filled_by(1100, _ => Rule {
    conditions: List.filled_by(field_count, _ => {
      if rng.chance(any_share) { return Values.anything() }
      Values.one_of(List.filled_by(range_count, _ => rng.below(1 << 30)))
    }),
    outcome: rng.below(2),
    hits: rng.below(1000),
  }))
}

// A call may sort all of a list's ranges a few times, but mustn't go through them for each rule.
const most_group_slowdown = 25

// The seed chooses how many address groups there are, whether they overlap, how many sources and
// servers name one, and how many ports there are to tell the rules apart. From 6 on, a rule names
// hosts of its own beside the group, and from 12 on, a second group that they all name.
fn rules_with_groups(seed: Int) -> List<Rule<Int>> {
  var rng = random.new(seed)
  (gap, port_count) = ([100, 1000][seed % 2], [3, 40, 1000][seed % 3])
  groups = List.filled_by([1, 2, 5, 30][seed % 4], n => subnets(300, 65_536, first: gap * n))
  shares = [[0.5, 1.0][rng.below(2)], [0.0, 0.5][rng.below(2)]]
  List.filled_by(3000, _ => {
    addresses = shares.map(share => {
      if not rng.chance(share) { return subnets(1, 0, first: rng.below(300) << 16) }
      hosts = List.filled_by(seed / 6, _ => rng.below(1 << 25))
      common = subnets(seed / 12 * 300, 65_536, first: 50_000)
      Values.union_of([groups[rng.below(groups.size)], Values.one_of(hosts), common])
    })

    port = Values.exactly(rng.below(port_count))
    Rule { conditions: addresses + [port], outcome: rng.below(2), hits: rng.below(1000) }
  }) + [deny_all(3)]
}

fn groups_keep_pace(seed: Int) -> Bool {
  list = RuleList<Int>.new(3, rules_with_groups(seed))
  keeps_pace(
    "address groups {seed}",
    most_group_slowdown,
    () => {
      _ = Values.union_of(list.rules.flat_map(rule => rule.conditions))
    },
    () => {
      _ = find_blockers(list)
      tune(list)
    },
  )
}

fn fill_rows(list: RuleList<Int>, capacity: Size) {
  _ = row_table(list, List.filled(list.field_count, Field { bits: 32, kind: :prefix }), capacity)
}

fn rows_keep_pace<E>(name: Str, list_of: fn(Size) -> RuleList<Int> fails E) -> Bool {
  (short, long) = (list_of(2000), list_of(2000 * growth))
  keeps_pace(
    "row_table on {name}",
    most_slowdown,
    () => fill_rows(short, 100),
    () => fill_rows(long, 100 * growth),
  )
}

// Rules that have a row in common should take about as long as those that don't.
const most_common_row_slowdown = 3

// The seed chooses the order of the hits and the blocklist's length, and whether a last rule needs
// the common row as a guard.
fn services_with_port(seed: Int, have_443: Bool) -> RuleList<Int> {
  var rng = random.new(seed)
  hits = List.filled_by(2000, n => 1 + [n, n + rng.below(200), 2000 - n, rng.below(2000)][seed % 4])
  var rules = two_port_services([300, 1, 0][seed % 3], hits, have_443)
  if seed / 4 % 2 == 1 {
    conditions: List<Values> = [Values.exactly(1), Values.between(0, 1023)]
    rules.push(Rule { conditions, outcome: deny, hits: 1500 })
  }

  RuleList<Int>.new(2, rules)
}

fn common_row_keeps_pace(seed: Int) -> Bool {
  (apart, common) = (services_with_port(seed, false), services_with_port(seed, true))
  keeps_pace(
    "a common port {seed}",
    most_common_row_slowdown,
    () => fill_rows(apart, 3000),
    () => fill_rows(common, 3000),
  )
}

fn crowded_list_keeps_pace(seed: Int) -> Bool {
  list = crowded_list(seed)
  is_stacked = list.rules.any(rule => rule.outcome == 2)
  limit = if is_stacked { most_stacked_slowdown } else { most_crowded_slowdown }
  tuning_keeps_pace("crowded list {seed}", list, limit)
}

fn run_quick_checks() -> List<Bool> {
  var results: List<Bool> = [
    table_keeps_pace("routes with a busy default", routes_with_busy_default),
    table_keeps_pace("ranges with exceptions", ranges_with_exceptions),
    small_table_keeps_pace(),
    rows_keep_pace("routes with a busy default", routes_with_busy_default),
    rows_keep_pace("ranges with exceptions", ranges_with_exceptions),
    rows_keep_pace("services below shared guards", services_below_shared_guards),
    tuning_keeps_pace("a firewall with its denies first", firewall_with_denies_first()),
    tuning_keeps_pace("three tiers", three_tiers()),
    crowded_list_keeps_pace(0),
    crowded_list_keeps_pace(3),
    keeps_pace_when_wide("making a decision list", scale => { _ = decision_list(64 * scale) }),
  ]

  for seed in 0..12 {
    results.push(table_keeps_pace("sparse list {seed}", count => sparse_list(seed, count)))
    results.push(common_row_keeps_pace(seed))
  }

  for seed in 0..6 {
    results.push(keeps_pace_when_wide("wide list {seed}", scale => tune(wide_list(seed, scale))))
  }

  for seed in [0, 1, 2, 3, 4, 5, 6, 7, 8, 9, 18] { results.push(groups_keep_pace(seed)) }

  results
}

// Each of these takes over three seconds, and together they take as long as all the others.
fn run_slow_checks() -> List<Bool> {
  [tuning_keeps_pace("services below unlike bans", services_below_unlike_bans())]
    + [1, 2, 4, 5].map(seed => crowded_list_keeps_pace(seed))
}

fn main() -> u8 {
  results = match Env.args() {
    ["quick"] => run_quick_checks()
    ["slow"] => run_slow_checks()
    else => {
      Log.line("usage: pace quick|slow")
      return 2
    }
  }

  if results.has(false) { 1 } else { 0 }
}
