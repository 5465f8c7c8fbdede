# busyrules
A Stet package that moves the busy rules of a first-match list forward, and extracts a small front table of them, without changing any outcome. It suits firewalls, routers and other long lists in which the rule that catches most inputs sits near the bottom.

Add it with `stet add DIR local/busyrules`, where DIR is this folder.

```stet
import local/busyrules { Rule, RuleList, Values, front_table, reorder }

type Action = allow | deny

fn main() {
  // Each input has one field, which is a port.
  list = RuleList<Action>.new(1, [
    Rule { conditions: [Values.exactly(8080)], outcome: :allow, hits: 30 },
    Rule { conditions: [Values.one_of([21, 23])], outcome: :deny, hits: 5, cost: 2 },
    Rule { conditions: [Values.exactly(25)], outcome: :deny, hits: 1 },
    Rule { conditions: [Values.between(0, 1023)], outcome: :allow, hits: 900 },
  ])

  reordered = reorder(list)
  Console.print("{reordered.positions}")  // [1, 2, 3, 0]
  Console.print("{list.estimated_cost()} to {reordered.list.estimated_cost()}")  // 4549 to 3763

  front = front_table(list, 2)  // One guard for 21, 23 and 25, and then the busy rule.
  Console.print("{front.lookup([443])}")  // answer(allow)
  Console.print("{front.lookup([23])}")  // defer, so ask the full list
  Console.print("{reordered.list.decide([23]) else :deny}")  // deny
}
```

demo/main.stet is a larger example, with two fields. Build it with `stet build demo/main.stet -o tmp/demo`, and run `tmp/demo`.

## Rules
An input is a list of Ints, one for each field, so give numbers to things such as protocols. A `Rule` has:
- `conditions`: the `Values` that it accepts in each field. Make those with `anything()`, `exactly(n)`, `between(low, high)`, `one_of(numbers)`, `of_ranges(ranges)` or `union_of(sets)`. Ranges include both ends.
- `outcome`: a value of your own type, which is compared with `==`.
- `hits`: the number of inputs for which it was the first match.
- `cost`: what one check of it takes, in any unit. The default is 1.

| Call | What it does |
|-|-|
| `RuleList<T>.new(field_count, rules)` | Makes a list, and an index for searching it. It fails if a rule has the wrong number of conditions, or if the hits or the costs add up to more than an Int holds. |
| `list.decide(input)`, `list.first_match(input)` | Returns the first matching rule's outcome or position, or none. Use the position to count hits. |
| `list.estimated_cost()` | Charges each hit for its own rule and every rule above it. Divide by the total hits for an average. |
| `find_blockers(list)` | Returns, for each rule, the earlier rules that overlap it and have another outcome. |
| `reorder(list)` | Returns the new `list`, and each of its rules' original `positions`. |
| `front_table(list, capacity)` | Returns a table of at most `capacity` `entries`, guards included. Its `answered_hits` is the total of its rules' hits. |
| `front.lookup(input)` | Returns `:answer(outcome)`, or `:defer` if the full list has to be asked. |

Give `reorder` and `front_table` the list on which the hits were counted. Rules with the same outcome may swap and take each other's hits, so count again before you tune a reordered list. Stale counts can only cost speed.

## How it works
`reorder` slides each rule to the place that saves the most, pushing along the rules that it isn't allowed to pass. It repeats that until a round saves less than 0.1%.

`front_table` chooses rules by their hits per entry. A chosen rule's blockers that aren't in the table get guards. Blockers that differ in only one field, such as a list of banned hosts, can share a guard.

Both problems are NP-hard, so neither result is sure to be the best.

`decide`, `first_match` and `lookup` search an index, and don't try the rules one by one. So their own speed depends little on the order, and the estimate describes a system that does check rules in turn. A list of up to four rules, or of more than eight million ranges, has no index.

## Speed
bench/main.stet makes two long lists, reorders each, gives it a front table of a twentieth of its length, and asks a million inputs. Build it with `stet build bench/main.stet -o tmp/bench`. It takes about 1 s on one core, of which a quarter goes to drawing the inputs, and 19 MB.

| List | `new` | `reorder` | `front_table` | A million inputs |
|-|-|-|-|-|
| A firewall of 20,000 rules | 4 ms | 310 ms | 31 ms | 150 ms |
| 50,000 routes | 4 ms | 190 ms | 7 ms | 45 ms |

Where many rules overlap, time and memory still grow with about the square of the list's length. On the lists in test/long_lists.stet, a call took up to 1.3 s and 210 MB for 50,000 rules.

## The code
src/plain has a slow, simple version of `find_blockers`, `reorder` and `front_table`, which only tests and claims use. The rest of src is written to give exactly the same answers.

| Job | Modules | Why it's fast |
|-|-|-|
| Matching an input | matcher, winners, layer, outline, sieve, intervals | One field's value leaves a few candidates. Other rules are tried 1,024 at a time. |
| Finding conflicts | conflicts, pairs, rivals, buckets | A sweep lists them if they're few. Otherwise sets of rules are intersected. |
| Reordering | reordering, search, scout, order, block, panel, precedence, links | The totals of a block of rules usually show that a rule's best place isn't in it. |
| Filling a front table | front, choice, ranking, plan, families | A rule's cost is only worked out if it could be the next one chosen. |

## What's proved
These hold whenever the call returns. The code is generic, and its proofs are checked for Int outcomes.
- A set of `Values` has just the numbers that it was made from, and `Rule.matches` is true exactly when each condition has the input's value.
- `RuleList.new` keeps the rules that it's given, and fails only for the reasons above.
- `estimated_cost` is exact.

The following are proved for the plain version. **For the calls that you make, they're only tested.**
- `find_blockers` reports a pair exactly when some input matches both rules and their outcomes differ.
- `reorder` never swaps such a pair, and it doesn't lose, repeat or alter a rule.
- Every input's first matching rule has the same outcome after reordering, or there's still none.
- The estimated cost never rises. In both versions that's checked on every call: a round of the search is kept only if it's cheaper.
- A front table stays within its capacity, and its first matching entry gives the full list's answer or defers.

## What's only tested
- That `find_blockers`, `reorder` and `front_table` return just what the plain versions do. They're compared on generated lists, and the last two on the benchmark's.
- That `decide`, `first_match` and `lookup` find the first rule or entry that matches.
- That the search finds good orders. Of 200 random lists of nine rules, at least 190 get the best order there is, and all are within 2% of it. Rules that don't conflict are sorted by hits per cost.
- That replaying the counted traffic costs no more after reordering.
- That a front table holds busy rules, and really answers all of its `answered_hits`.
- That calls end, and don't panic, even with the largest counts and costs.

An input's number of fields is checked at run time, and the wrong number panics.
