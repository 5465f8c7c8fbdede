// The load that the package is tuned on. Its times go to the log.

import busyrules { Rule, RuleList, front_table, reorder }
import random { Rng }
import /lists/networks { Traffic, firewall, routes }

const batch_count = 1000
const batch_size = 1000

// Returns a summary of the answers for each list. `any_share` is the share of the firewall's
// addresses that are left open.
pub fn run_both(any_share: F64) -> List<Text> {
  var rng = random.new(1)
  first = run("firewall", 5, firewall(20_000, any_share, edit rng), edit rng)
  [first, run("routes", 1, routes(50_000, edit rng), edit rng)]
}

fn mixed(digest: u64, n: Int) -> u64 { (digest ^ u64.wrap(n)) *% 0x100_0000_01b3 }

// Makes a list, reorders it, builds its front table and asks a million inputs. Returns a summary of
// all the answers.
fn run(name: Str, field_count: Size, take rules: List<Rule<Int>>, edit rng: Rng) -> Text {
  start = Clock.monotonic()
  list = RuleList<Int>.new(field_count, rules)
  made_at = Clock.monotonic()
  reordered = reorder(list)
  reordered_at = Clock.monotonic()
  front = front_table(list, list.rules.size / 20)
  built_at = Clock.monotonic()

  var digest: u64 = 0
  for position in reordered.positions { digest = mixed(digest, position) }
  for entry in front.entries {
    digest = mixed(digest, if entry.verdict is :defer { -1 } else { -2 })
    for position in entry.positions { digest = mixed(digest, position) }
  }

  traffic = Traffic(list.rules)
  var inputs = List<Int>(), asking = 0s, deferred = 0
  for _ in 0..batch_count {
    inputs.clear()
    for _ in 0..batch_size { traffic.draw(list.rules, edit rng, edit inputs) }

    batch_start = Clock.monotonic()
    for input in inputs.chunks(field_count) {
      digest = mixed(digest, match front.lookup(input) {
        :answer(outcome) => outcome
        :defer => {
          deferred += 1
          reordered.list.decide(input) else panic("the last rule matches everything")
        }
      })
    }

    asking += Clock.monotonic() - batch_start
  }

  Log.line("{name}: made in {made_at - start}, reordered in {reordered_at - made_at},")
  Log.line("  given a front table in {built_at - reordered_at}, and asked in {asking}")
  "cost {reordered.list.estimated_cost()}, {deferred} deferred, digest {digest.hex(16)}"
}
