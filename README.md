# busyrules
In a firewall, a router or any other long first-match list, the rule that catches most inputs may sit near the bottom. This Stet package uses your hit counts to speed such a list up, without changing any outcome. It can move the busy rules forward, and it can copy them to a small front table that's tried first.

## Getting started
Run these commands, where DIR is this folder. Before the last one, replace src/main.stet with the program below.

```sh
stet new app tool empty && cd app
stet add DIR local/busyrules
stet run src/main.stet
```

```stet
import local/busyrules { Rule, RuleList, Values, front_table, reorder }

type Action = allow | deny

fn main() {
  // Each input has one field, which is a port.
  list = RuleList<Action>.new(1, [
    Rule { conditions: [Values.exactly(8080)], outcome: :allow, hits: 30 },
    Rule { conditions: [Values.one_of([21, 23])], outcome: :deny, hits: 5, cost: 2 },
    Rule { conditions: [Values.exactly(25)], outcome: :deny, hits: 1 },
    Rule { conditions: [Values.between(0, 1023)], outcome: :allow, hits: 900 },
  ])

  reordered = reorder(list)
  Console.print("{reordered.positions}")  // [1, 2, 3, 0]
  Console.print("{list.estimated_cost()} to {reordered.list.estimated_cost()}")  // 4549 to 3763

  front = front_table(list, 2)  // One guard for 21, 23 and 25, and then the busy rule.
  Console.print("{front.lookup([443])}")  // answer(allow)
  Console.print("{front.lookup([23])}")  // defer, so ask the full list
  Console.print("{reordered.list.decide([23]) else :deny}")  // deny
}
```

The last rule's *blockers* are the two denies, because they come earlier, overlap it and have another outcome. They have to stay above it. In a table, a *guard* stands in for blockers, and defers their inputs to the full list.

demo/main.stet is a larger example, with two fields.

## Rules and calls
An input is a list of Ints, one for each field. A `Rule` has four parts:
- `conditions` has the `Values` that it accepts in each field. Make those with `anything()`, `exactly(n)`, `between(low, high)`, `one_of(numbers)`, `of_ranges(ranges)` or `union_of(sets)`. Ranges include both ends.
- `outcome` is a value of your own type, which is compared with `==`. So 0.0 may replace -0.0, and a NaN differs even from another NaN.
- `hits` counts the inputs for which it was the first match.
- `cost` is what one check of it takes, in any unit. The default is 1.

| Call | What it does |
|-|-|
| `RuleList<T>.new(field_count, rules)` | Makes a list. It fails if a rule has the wrong number of conditions, or if the hits or the costs add up to more than an Int holds. |
| `list.decide(input)`, `list.first_match(input)` | Returns the first matching rule's outcome or position, or none. Use the position to count hits. |
| `list.estimated_cost()` | Charges each hit for its own rule and every rule above it. |
| `find_blockers(list)` | Returns each rule's `Blockers`, which have `has(position)`, `count()`, `is_empty()` and `list()`. |
| `reorder(list)` | Returns the new `list`, and each of its rules' original `positions`. |
| `front_table(list, capacity)` | Returns a table of at most `capacity` `entries`, guards included. An entry holds any number of ranges, so one guard can stand for a whole blocklist. |
| `row_table(list, layout, capacity)` | Returns a table of at most `capacity` `rows`, guards included, for a switch. |
| `front.lookup(input)` | Returns `:answer(outcome)`, or `:defer` if the full list has to be asked. An input that matches nothing in the table is deferred. |

Give `reorder` and the tables the list on which the hits were counted. Rules with the same outcome may swap and take each other's traffic, so count again before you tune a reordered list. Stale counts can only cost speed.

The estimate describes a system that checks rules in turn. The package's own lookups use an index, so their speed depends little on the order.

## Tables for switches
Use `row_table` where the room is counted in rows that hold one range or one prefix in each field.

```stet
import local/busyrules { Field, Rule, RuleList, Values, row_table }

type Action = allow | deny

fn main() {
  list = RuleList<Action>.new(1, [
    Rule { conditions: [Values.one_of([23, 8080])], outcome: :deny, hits: 5 },
    Rule { conditions: [Values.between(0, 1535)], outcome: :allow, hits: 900 },
  ])

  front = row_table(list, [Field { bits: 16, kind: :prefix }], 3)
  for row in front.rows {
    length = front.prefix_length(row, 0) else panic("field 0 holds prefixes")
    Console.print("{row.ranges[0].low}/{length} {row.verdict} {row.positions}")
  }
  // 23/16 defer [0]
  // 0/6 answer(allow) [1]
  // 1024/7 answer(allow) [1]

  Console.print("{front.held} {front.answered_hits}")  // [1] 900
  Console.print("{front.lookup([443])}")  // answer(allow)

  smaller = front.release(list, 1)
  Console.print("{smaller.rows.size} {smaller.held}")  // 0 [], as the rule's guard is freed too
}
```

A layout has a `Field` for each of the list's fields, which holds 0 to 2^`bits` − 1. Its `kind` is `:range` or `:prefix`. `row_table` fails with an `InvalidLayout` if there's the wrong number of fields, or a width isn't 1 to 63.

A rule is held whole or not at all, and `held` has those rules' positions, in order. Each condition is cut to the layout and split into the fewest ranges or prefixes, and the rule takes a row for every combination. Its guards are those of its blockers' rows that meet it. A row's `positions` are the rules that it stands for. `prefix_length` is 0 for the whole field, its width for a single value, and always none in a range field.

`release` returns a new table without one held rule, and brings no other in. Pass it the list that the table was made from. It fails with `:not_held(position)`, or with `:wrong_list` if the list doesn't give the held rules just the table's rows, guards and total hits. It may free no rows, since the rule's rows stay as guards where they block a held one.

## What's proved
These hold whenever the call returns. They're proved for Int outcomes, and other types run the same code.

For lists:
- A set of `Values` has just the numbers that it was made from, and `Rule.matches` is true exactly when each condition has the input's value.
- `RuleList.new` keeps the rules that it's given, and fails only for the reasons above. `estimated_cost` is exact.
- `first_match` and `decide` find the first rule that matches, and find none only if none does.
- `find_blockers` finds exactly each rule's blockers, and `list` gives them in ascending order.

For tables:
- Either kind gives the full list's answer or defers, and `lookup` gives just what trying its entries or rows in turn would. Its `answered_hits` is the total of its rules' hits.
- A front table's total is at least the hits of the busiest rule that has no blockers, unless the capacity is 0.
- A row table answers every input within the layout whose first match is a held rule, and defers every input outside the layout.
- `row_table` fails only for the reasons above. Each row is one that the layout can hold, and `prefix_length` is exact.

For a release:
- Given the table's own list, it succeeds for any held rule, even after other releases. Any other position fails with `:not_held`.
- The new table has the same layout and no more rows, and what's said above of a row table holds of it too.
- It holds just the other rules, and each keeps its own rows, in the same order. Guards may move.
- It loses just the released rule's hits, and no row answers for that rule. A later held rule with the same outcome may still answer its inputs.
- No guard is there twice. Each overlaps a held rule, is a row of one of that rule's blockers, and isn't also a row of an earlier held rule.

## What's checked on every call
These are proved too, but only because the call checks its own answer, and panics if it's wrong. Nothing is proved about the search for an order, or about how a table's room is counted.
- `reorder` never swaps two rules that overlap and have different outcomes, and it doesn't lose, repeat or alter a rule. So every input keeps its outcome, or still has none.
- The estimated cost never rises.
- A front table or a row table stays within its capacity.

An input with the wrong number of fields also panics.

## What's only tested
The proofs would allow an unchanged order or an empty row table. All of the following rests on tests, most of which draw random lists.
- Calls end and don't panic, even with the largest counts and costs. That includes passing the checks above.
- Orders, front tables and a held rule's rows are just what slow, simple versions give. So a row table uses the fewest ranges or prefixes, keeps the list's order, gives the right `positions`, and has no guard twice or where it meets no held rule.
- Short lists get the best order 95% of the time, and come within 2% of it. Long lists of separate chains come within 0.1%.
- A firewall of sections that don't overlap comes within 1% of the best order, even with a last rule that denies everything. Each section has denies and then allows, and each of its denies overlaps all of its allows.
- A list gets cheaper if swapping two neighbors would do that, and rules that don't conflict are sorted by hits per cost. Replaying the counted traffic costs no more afterward.
- A front table really answers all of its `answered_hits`. It never answers fewer than you'd get by always adding the one rule that has the most hits per added entry.
- A row table answers at least the hits of the busiest rule that fits and needs no guard, and holds every rule with hits if they all fit. It holds no rule twice, and none that has nothing within the layout. Neither table spends room on a rule with no hits.
- Short lists' tables get at least 70% of the best one's hits. Overall, front tables get 97%, and row tables 99%.
- Guards that many rules share are worth all the hits that they let in, and guards that don't pay stay out. Take up to five runs of unlike denies, each with services that need just its guards, and rules that need none. With a capacity of at least four times the longest run, a front table, or a row table with range fields, gets 90% of the best choice's hits.
- `count` and `is_empty` agree with `list`.
- Time and memory grow as they should with a list's length, width and overlaps. Address groups, large rules and a common port don't make a call slow, and a release is quicker than making the table.
- A program that imports the package passes `stet prove`, even if its outcomes hold floats and Maps.

## Known limits
Finding the best order or table is NP-hard, so you may not get it. These gaps are known:
- A larger capacity can give a front table a quarter fewer hits. One list gets 250 with six entries, and 187 with seven.
- A front table can pass over rules that share most of their guards, but not all. Where each service has a deny of its own below shared guards, it can answer 5,951 hits, against a row table's 40,051.
- To save memory, `row_table` may pass over a rule that needs more than 16 guards for one blocker. It does so once it has seen over 260,000 different rows, plus four times the capacity. That can silently lose nearly all of the hits, as from 983,000 to 1,001.
- A guard takes a row even if a wider row above it catches all of its inputs.
- `:wrong_list` doesn't catch every wrong list, and the new table then has that list's answers and hits. It compares only the total of the held rules' hits, and takes any two outcomes that hold a NaN to be the same. It may also write out every row that a wrong list gives those rules.

Where many rules overlap, time and memory grow with about the square of the list's length. For 50,000 rules, a call usually takes up to 2.5 s and 210 MB. `row_table` also slows with the number of guards that each busy rule needs, and your memory has to hold its capacity. These cases take much more:

| Call | List | Took |
|-|-|-|
| `find_blockers` | 5,000 overlapping rules, each with 1,000 scattered ranges of its own | 70 s |
| `reorder` | 50,000 wide rules, grouped by their three outcomes, where the time grows with the cube | 24 s |
| `reorder` | A million routes | 50 s |
| `front_table` | 50,000 rules, half of which need 10,000 guards each, with capacity 10,000 or 20,000 | 9 s or 70 s |
| `front_table` | 30,000 rules, whose first half all block the second, with capacity 1,500 or 7,500 | 5 s or 8 s |
| `row_table` | A million routes, with capacity 50,000 | 7 s |
| `row_table` | The benchmark's firewall at 50,000 rules, with half or 90% of its addresses open, and capacity 10,000 | 27 s, or 40 s and 670 MB |
| `row_table` | 50,000 rules with similar hits, whose shared guards fill a quarter of capacity 10,000 | 21 s and 1.1 GB |
| `row_table` | 20,000 rules below one deny of 100,000 addresses, with capacity 1,000 | Over two minutes, for an empty table |
| `release` | 5,000 rules below one deny of 1,000 addresses, with capacity 8,000 | Over half as long as making the table, for each release |

A list of more than eight million ranges has no index, so its rules are tried in turn. Adding the package makes your program's first `stet prove` about 25 s longer.

DESIGN.md says how the package works, and has the benchmark's times. NOTES.md has the finer rules.
