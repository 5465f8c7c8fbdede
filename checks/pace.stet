// Checks that no list makes a call far slower than it should be. Each check compares two times, so
// the machine's speed doesn't matter. The limits are for a plain build, as a development build
// slows some loops far more than others. test/pace.sh runs the quick checks, and slow/pace.sh the
// rest.

import busyrules { Field, RuleList, Values, find_blockers, front_table, reorder, row_table }
import random
import /checks/measuring { passes_any_try }
import /lists/address_groups { Grouping, grouped_firewall, groupings }
import /lists/crowded {
  crowded_list, firewall_with_denies_first, services_below_unlike_bans, three_tiers,
}
import /lists/firewalls { services_with_port }
import /lists/networks { firewall }
import /lists/sparse {
  ranges_with_exceptions, routes_with_busy_default, services_below_shared_guards, sparse_list,
}
import /lists/wide { decision_list, wide_list }

// An input that's this many times as large takes up to 200 times as long, as it outgrows the
// processor's caches. If the time grew with its square, it would take about 1,000 times as long.
const growth = 32
const most_slowdown = 500
const most_small_table_slowdown = 150

// Short work is repeated, so that it meets as much of the machine's other load as long work does.
fn time_of<E>(work: fn() fails E) -> Duration {
  start = Clock.monotonic()
  var count = 0
  while count == 0 or Clock.monotonic() - start < 100ms {
    work()
    count += 1
  }

  (Clock.monotonic() - start) / count
}

// Says whether `slow` takes at most `limit` times as long as `fast`.
fn keeps_pace<E>(name: Str, limit: Int, fast: fn() fails E, slow: fn() fails E) -> Bool {
  passes_any_try(tries: 5, () => {
    (usual, taken) = (time_of(fast), time_of(slow))
    ratio = taken.float_seconds() / usual.float_seconds()
    Console.print("{name}: {ratio.to_fixed(1)} times as long, of {limit} allowed")
    ratio <= F64(limit)
  })
}

fn fill_table(list: RuleList<Int>) { _ = front_table(list, list.rules.size / 4) }

fn table_keeps_pace<E>(name: Str, list_of: fn(Size) -> RuleList<Int> fails E) -> Bool {
  (short, long) = (list_of(8000), list_of(8000 * growth))
  keeps_pace(
    "front_table on {name}",
    most_slowdown,
    () => fill_table(short),
    () => fill_table(long),
  )
}

// Finding one service's guards takes time in proportion to the list, so a small table must only do
// that for the busiest few.
fn small_table_keeps_pace() -> Bool {
  (short, long) = (services_below_shared_guards(8000), services_below_shared_guards(8000 * growth))
  keeps_pace(
    "a small front_table below shared guards",
    most_small_table_slowdown,
    () => { _ = front_table(short, 200) },
    () => { _ = front_table(long, 200) },
  )
}

// Where many rules overlap, time does grow with the square of their number. So such a list is
// compared with the benchmark's firewall, at the same length.
const most_crowded_slowdown = 8

// With a third outcome, the time to find every rule's ancestors can grow with the cube.
const most_stacked_slowdown = 15

fn tune(list: RuleList<Int>) {
  _ = reorder(list)
  _ = front_table(list, list.rules.size / 20)
}

fn tuning_keeps_pace(name: Str, list: RuleList<Int>, limit: Int = most_crowded_slowdown) -> Bool {
  var rng = random.new(1)
  usual = RuleList<Int>.new(5, firewall(list.rules.size, 0.1, edit rng))
  keeps_pace("tuning {name}", limit, () => tune(usual), () => tune(list))
}

// Wider rules, unlike more of them, should cost little more than their share.
const most_wide_slowdown = 150

fn keeps_pace_when_wide<E>(name: Str, work: readonly fn(Size) fails E) -> Bool {
  keeps_pace(name, most_wide_slowdown, () => work(1), () => work(growth))
}

// A call may sort all of a list's ranges a few times, but mustn't go through them for each rule.
const most_group_slowdown = 25

fn groups_keep_pace(grouping: Grouping) -> Bool {
  list = grouped_firewall(grouping)
  keeps_pace(
    "address groups {grouping.seed}",
    most_group_slowdown,
    () => {
      _ = Values.union_of(list.rules.flat_map(rule => rule.conditions))
    },
    () => {
      _ = find_blockers(list)
      tune(list)
    },
  )
}

fn fill_rows(list: RuleList<Int>, capacity: Size) {
  _ = row_table(list, List.filled(list.field_count, Field { bits: 32, kind: :prefix }), capacity)
}

fn rows_keep_pace<E>(name: Str, list_of: fn(Size) -> RuleList<Int> fails E) -> Bool {
  (short, long) = (list_of(2000), list_of(2000 * growth))
  keeps_pace(
    "row_table on {name}",
    most_slowdown,
    () => fill_rows(short, 100),
    () => fill_rows(long, 100 * growth),
  )
}

// Rules that have a row in common should take about as long as those that don't.
const most_common_row_slowdown = 3

fn common_row_keeps_pace(seed: Int) -> Bool {
  (apart, common) = (services_with_port(seed, false), services_with_port(seed, true))
  keeps_pace(
    "a common port {seed}",
    most_common_row_slowdown,
    () => fill_rows(apart, 3000),
    () => fill_rows(common, 3000),
  )
}

fn crowded_list_keeps_pace(seed: Int) -> Bool {
  list = crowded_list(seed)
  is_stacked = list.rules.any(rule => rule.outcome == 2)
  limit = if is_stacked { most_stacked_slowdown } else { most_crowded_slowdown }
  tuning_keeps_pace("crowded list {seed}", list, limit)
}

fn run_quick_checks() -> List<Bool> {
  var results: List<Bool> = [
    table_keeps_pace("routes with a busy default", routes_with_busy_default),
    table_keeps_pace("ranges with exceptions", ranges_with_exceptions),
    small_table_keeps_pace(),
    rows_keep_pace("routes with a busy default", routes_with_busy_default),
    rows_keep_pace("ranges with exceptions", ranges_with_exceptions),
    rows_keep_pace("services below shared guards", services_below_shared_guards),
    tuning_keeps_pace("a firewall with its denies first", firewall_with_denies_first()),
    tuning_keeps_pace("three tiers", three_tiers()),
    crowded_list_keeps_pace(0),
    crowded_list_keeps_pace(3),
    keeps_pace_when_wide("making a decision list", scale => { _ = decision_list(64 * scale) }),
  ]

  for seed in 0..12 {
    results.push(table_keeps_pace("sparse list {seed}", count => sparse_list(seed, count)))
    results.push(common_row_keeps_pace(seed))
  }

  for seed in 0..6 {
    results.push(keeps_pace_when_wide("wide list {seed}", scale => tune(wide_list(seed, scale))))
  }

  for grouping in groupings { results.push(groups_keep_pace(grouping)) }

  results
}

// Each of these takes over three seconds, and together they take as long as all the others.
fn run_slow_checks() -> List<Bool> {
  [tuning_keeps_pace("services below unlike bans", services_below_unlike_bans())]
    + [1, 2, 4, 5].map(seed => crowded_list_keeps_pace(seed))
}

fn main() -> u8 {
  results = match Env.args() {
    ["quick"] => run_quick_checks()
    ["slow"] => run_slow_checks()
    else => {
      Log.line("usage: pace quick|slow")
      return 2
    }
  }

  if results.has(false) { 1 } else { 0 }
}
