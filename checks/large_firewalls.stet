// Checks the answers for one large firewall, and what they take to find. Its argument names the
// firewall, or is a seed from which to draw one with large rules. The limits are for a plain build.

import busyrules { Field, RowTable, RuleList, find_blockers, front_table, reorder, row_table }
import /checks/measuring { passes_any_try, peak_memory }
import /lists/firewalls {
  drawn_large_rules, large_rules_below_a_deny, one_address_group, two_port_services,
}

fn check(holds: Bool, statement: Str) {
  if holds { return }
  Console.print("it isn't true that {statement}")
  panic("a check failed")
}

fn timed<R: Owned, E>(name: Str, limit: Duration, work: fn() -> R fails E) -> R {
  start = Clock.monotonic()
  answer = work()
  taken = Clock.monotonic() - start
  Console.print("{name}: {taken.ms()} ms, of {limit.ms()} allowed")
  check(taken < limit, "{name} is quick enough")
  answer
}

fn check_address_group() {
  list = one_address_group()
  blockers = timed("find_blockers", 5s, () => find_blockers(list))
  check(blockers[..5000].all(set => set.is_empty()), "no allow has a blocker")
  check(blockers[5000].count() == 5000, "every allow blocks the last rule")

  reordered = timed("reorder", 5s, () => reorder(list))
  reversed = List.filled_by(5000, n => Size(4999 - n))
  check(reordered.positions == reversed + [5000], "the allows are reversed")
  check(list.estimated_cost() == 41_679_172_501, "the old cost is right")
  check(reordered.list.estimated_cost() == 20_845_840_001, "the new cost is right")

  front = timed("front_table", 5s, () => front_table(list, 100))
  check(front.answered_hits == 495_050, "the table has the busiest rules")
}

fn thrifty_table(list: RuleList<Int>, capacity: Size) -> RowTable<Int> {
  (layout, before) = ([32, 32, 16].map(bits => Field { bits, kind: :prefix }), peak_memory())
  front = timed("row_table", 3s, () => row_table(list, layout, capacity))
  added = (peak_memory() - before) / 1_000_000
  Console.print("  and {added} MB, of 200 allowed")
  check(added < 200, "the table takes little memory")
  front
}

fn check_large_rules() {
  list = large_rules_below_a_deny()
  one = thrifty_table(list, 4000)
  check((one.held.size, one.rows.size, one.answered_hits) == (1, 2001, 100), "one rule is held")
  two = thrifty_table(list, 4001)
  check((two.held.size, two.rows.size, two.answered_hits) == (2, 4001, 200), "two rules are held")
}

fn check_drawn_rules(seed: Int) {
  check(not thrifty_table(drawn_large_rules(seed), 4000).held.is_empty(), "a rule is held")
}

// The list has 1,000 sources and 5,000 services for each unit of `scale`.
fn time_two_ports(scale: Size, hits: Int, have_443: Bool) -> Duration {
  rules = two_port_services(1000 * scale, List.filled_by(5000 * scale, n => n + 1), have_443)
  (list, start) = (RuleList<Int>.new(2, rules), Clock.monotonic())
  front = row_table(list, [32, 16].map(bits => Field { bits, kind: :prefix }), 8000 * scale)
  taken = Clock.monotonic() - start

  busiest = List.filled_by(3500 * scale, n => Size(1500 * scale + 1 + n))
  check(front.held == busiest and front.answered_hits == hits, "the busiest rules are held")
  check(front.rows.size == 8000 * scale, "the table is full")
  taken
}

fn check_common_port(scale: Size, hits: Int) {
  is_quick = passes_any_try(tries: 3, () => {
    usual = time_two_ports(scale, hits, have_443: false)
    taken = time_two_ports(scale, hits, have_443: true)
    Console.print("a common port: {taken.ms()} ms, against {usual.ms()} without")
    taken <= usual * 3
  })

  check(is_quick, "a table with a common port is quick enough")
}

fn main() -> u8 {
  match Env.args() {
    ["address_group"] => check_address_group()
    ["large_rules"] => check_large_rules()
    ["common_port"] => {
      check_common_port(1, hits: 11_376_750)
      check_common_port(2, hits: 45_503_500)
    }
    [argument] if argument.to_int() is some(seed) => check_drawn_rules(seed)
    else => {
      Log.line("usage: large_firewalls address_group | large_rules | common_port | SEED")
      return 2
    }
  }

  0
}
