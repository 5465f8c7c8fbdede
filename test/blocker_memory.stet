// Checks how much memory `find_blockers` adds to a program.

import busyrules { Rule, RuleList, Values, find_blockers }
import /checks/measuring { peak_memory }

const megabyte = 1_000_000

// Each route of the second half is blocked by just its own half, in the first.
fn halved_routes(half_count: Size) -> RuleList<Int> {
  RuleList<Int>.new(1, List.filled_by(2 * half_count, n => {
    (low, outcome) = (n % half_count * 256, 1 + n / half_count)
    Rule { conditions: [Values.between(low, low + 128 * outcome - 1)], outcome, hits: 1 }
  }))
}

fn routes_fit() -> Bool {
  half_count = 500_000
  list = halved_routes(half_count)
  before = peak_memory()
  blockers = find_blockers(list)
  added = peak_memory() - before
  Console.print("a million routes: {added / megabyte} MB, of 200 allowed")

  added < 200 * megabyte and blockers.size == 2 * half_count and half_count.all_below(n => {
    (narrow, wide) = (blockers[n], blockers[half_count + n])
    narrow.count() == 0 and wide.count() == 1 and wide.has(n) and not wide.has(n + 1)
  })
}

fn main() -> u8 { u8(not routes_fit()) }
