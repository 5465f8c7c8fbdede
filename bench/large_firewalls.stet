// Checks the answers for one large firewall, and what they take to find. Its argument names the
// firewall, or is a seed from which to draw one with large rules. The limits are for a plain build.

import busyrules { Field, RowTable, RuleList, find_blockers, front_table, reorder, row_table }
import unix { Process }
import ./firewalls { drawn_large_rules, large_rules_below_a_deny, one_address_group }

fn check(holds: Bool, statement: Str) {
  if holds { return }
  Console.print("it isn't true that {statement}")
  panic("a check failed")
}

fn timed<R: Owned, E>(name: Str, limit: Duration, work: fn() -> R fails E) -> R {
  start = Clock.monotonic()
  answer = work()
  taken = Clock.monotonic() - start
  Console.print("{name}: {taken.ms()} ms, of {limit.ms()} allowed")
  check(taken < limit, "{name} is quick enough")
  answer
}

fn check_address_group() {
  list = one_address_group()
  blockers = timed("find_blockers", 5s, () => find_blockers(list))
  check(blockers[..5000].all(set => set.is_empty()), "no allow has a blocker")
  check(blockers[5000].count() == 5000, "every allow blocks the last rule")

  reordered = timed("reorder", 5s, () => reorder(list))
  reversed = List.filled_by(5000, n => Size(4999 - n))
  check(reordered.positions == reversed + [5000], "the allows are reversed")
  check(list.estimated_cost() == 41_679_172_501, "the old cost is right")
  check(reordered.list.estimated_cost() == 20_845_840_001, "the new cost is right")

  front = timed("front_table", 5s, () => front_table(list, 100))
  check(front.answered_hits == 495_050, "the table has the busiest rules")
}

fn peak_memory() -> Int {
  :ok(_, _, bytes) = Process.resource_usage() else panic("the system didn't say")
  bytes
}

fn thrifty_table(list: RuleList<Int>, capacity: Size) -> RowTable<Int> {
  (layout, before) = ([32, 32, 16].map(bits => Field { bits, kind: :prefix }), peak_memory())
  front = timed("row_table", 3s, () => row_table(list, layout, capacity))
  added = (peak_memory() - before) / 1_000_000
  Console.print("  and {added} MB, of 200 allowed")
  check(added < 200, "the table takes little memory")
  front
}

fn check_large_rules() {
  list = large_rules_below_a_deny()
  one = thrifty_table(list, 4000)
  check((one.held.size, one.rows.size, one.answered_hits) == (1, 2001, 100), "one rule is held")
  two = thrifty_table(list, 4001)
  check((two.held.size, two.rows.size, two.answered_hits) == (2, 4001, 200), "two rules are held")
}

fn check_drawn_rules(seed: Int) {
  check(not thrifty_table(drawn_large_rules(seed), 4000).held.is_empty(), "a rule is held")
}

fn main() -> u8 {
  match Env.args() {
    ["address_group"] => check_address_group()
    ["large_rules"] => check_large_rules()
    [argument] if argument.to_int() is some(seed) => check_drawn_rules(seed)
    else => {
      Log.line("usage: large_firewalls address_group | large_rules | SEED")
      return 2
    }
  }

  0
}
