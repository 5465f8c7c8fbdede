# busyrules
A Stet package that moves the busy rules of a first-match list forward, and extracts a small front table of them, without changing any outcome. It suits firewalls, routers and other long lists in which the rule that catches most inputs sits near the bottom.

Add it with `stet add DIR local/busyrules`, where DIR is this folder. Your program's first `stet prove` then takes about 25 s longer, as it proves some of the package's preconditions again for your outcome type.

```stet
import local/busyrules { Rule, RuleList, Values, front_table, reorder }

type Action = allow | deny

fn main() {
  // Each input has one field, which is a port.
  list = RuleList<Action>.new(1, [
    Rule { conditions: [Values.exactly(8080)], outcome: :allow, hits: 30 },
    Rule { conditions: [Values.one_of([21, 23])], outcome: :deny, hits: 5, cost: 2 },
    Rule { conditions: [Values.exactly(25)], outcome: :deny, hits: 1 },
    Rule { conditions: [Values.between(0, 1023)], outcome: :allow, hits: 900 },
  ])

  reordered = reorder(list)
  Console.print("{reordered.positions}")  // [1, 2, 3, 0]
  Console.print("{list.estimated_cost()} to {reordered.list.estimated_cost()}")  // 4549 to 3763

  front = front_table(list, 2)  // One guard for 21, 23 and 25, and then the busy rule.
  Console.print("{front.lookup([443])}")  // answer(allow)
  Console.print("{front.lookup([23])}")  // defer, so ask the full list
  Console.print("{reordered.list.decide([23]) else :deny}")  // deny
}
```

demo/main.stet is a larger example, with two fields. Build it with `stet build demo/main.stet -o tmp/demo`, and run `tmp/demo`.

## Rules
An input is a list of Ints, one for each field, so give numbers to things such as protocols. A `Rule` has:
- `conditions`: the `Values` that it accepts in each field. Make those with `anything()`, `exactly(n)`, `between(low, high)`, `one_of(numbers)`, `of_ranges(ranges)` or `union_of(sets)`. Ranges include both ends.
- `outcome`: a value of your own type, which is compared with `==`.
- `hits`: the number of inputs for which it was the first match.
- `cost`: what one check of it takes, in any unit. The default is 1.

| Call | What it does |
|-|-|
| `RuleList<T>.new(field_count, rules)` | Makes a list, and an index for searching it. It fails if a rule has the wrong number of conditions, or if the hits or the costs add up to more than an Int holds. |
| `list.decide(input)`, `list.first_match(input)` | Returns the first matching rule's outcome or position, or none. Use the position to count hits. |
| `list.estimated_cost()` | Charges each hit for its own rule and every rule above it. Divide by the total hits for an average. |
| `find_blockers(list)` | Returns, for each rule, the earlier rules that overlap it and have another outcome. Each rule's `Blockers` has `has(position)`, `count()`, `is_empty()` and `list()`, which is in ascending order. |
| `reorder(list)` | Returns the new `list`, and each of its rules' original `positions`. |
| `front_table(list, capacity)` | Returns a table of at most `capacity` `entries`, guards included. Its `answered_hits` is the total of its rules' hits. |
| `row_table(list, layout, capacity)` | Returns a table of at most `capacity` `rows`, guards included, that a switch can load. See below. |
| `front.lookup(input)` | Returns `:answer(outcome)`, or `:defer` if the full list has to be asked. |

Give `reorder`, `front_table` and `row_table` the list on which the hits were counted. Rules with the same outcome may swap and take each other's hits, so count again before you tune a reordered list. Stale counts can only cost speed.

## Tables for switches
Use `front_table` where an entry can hold any sets, as in software. One of its guards can then stand for a whole blocklist. Use `row_table` where the room is counted in rows that hold one range or one prefix in each field, as in a switch.

```stet
import local/busyrules { Field, Rule, RuleList, Values, row_table }

type Action = allow | deny

fn main() {
  list = RuleList<Action>.new(1, [
    Rule { conditions: [Values.one_of([23, 8080])], outcome: :deny, hits: 5 },
    Rule { conditions: [Values.between(0, 1535)], outcome: :allow, hits: 900 },
  ])

  front = row_table(list, [Field { bits: 16, kind: :prefix }], 3)
  for row in front.rows {
    length = front.prefix_length(row, 0) else panic("field 0 holds prefixes")
    Console.print("{row.ranges[0].low}/{length} {row.verdict} {row.positions}")
  }
  // 23/16 defer [0]
  // 0/6 answer(allow) [1]
  // 1024/7 answer(allow) [1]

  Console.print("{front.held} {front.answered_hits}")  // [1] 900
  Console.print("{front.lookup([443])}")  // answer(allow)
}
```

A layout has a `Field` for each of the list's fields, which holds 0 to 2^`bits` − 1. Its `kind` is `:range` or `:prefix`. `row_table` fails with an `InvalidLayout` if there's the wrong number of fields, or a width isn't 1 to 63. Conditions are cut to the layout, and an input outside it is deferred.

| Of a row table | What it is |
|-|-|
| `front.rows` | The rows, in order. The first that matches decides, and an input that matches none is deferred. |
| `row.ranges`, `row.verdict`, `row.positions` | The row's `low` and `high` in each field, its `:answer(outcome)` or `:defer`, and the rules that it stands for. |
| `front.prefix_length(row, field)` | 0 for the whole field, its width for a single value, and none in a range field. |
| `front.held`, `front.answered_hits` | The positions of the table's rules, in order, and the total of their hits. |

A rule is held whole or not at all. Each condition is split into the fewest ranges or prefixes, and the rule takes a row for every combination. Its guards are those of its blockers' rows that meet it.

### Releasing a rule
To hand some rows back, release a held rule by its position. Pass the list that the table was made from, with the same hits. Continuing the example above:

```stet
smaller = front.release(list, 1)
Console.print("{smaller.rows.size} {smaller.held}")  // 0 [], as the rule's guard is freed too
Console.print("{front.lookup([443])}")  // answer(allow), as the old table is unchanged
```

The other rules keep their rows, in order, and no rule comes in. Guards are placed afresh, so one may move down. If the released rule blocks a held one, those of its rows that meet that rule stay as guards, so a release may free no rows at all.

`release` fails with an `InvalidRelease`. That's `:not_held(position)`, or `:wrong_list` if the list doesn't give the held rules just the table's rows, guards and total hits. To find that out it may write out their rows, however many the wrong list would give them.

## How it works
`reorder` slides each rule to the place that saves the most, pushing along the rules that it isn't allowed to pass. It repeats that until a round saves less than 0.1%.

It then divides the list into sections, whose rules conflict with no other section's, apart from a last rule that may join them all. It orders each section by itself, interleaves them in the best way, and keeps that order if it's cheaper. So a busy section comes forward even if no one of its rules is worth moving.

`front_table` chooses rules by their hits per entry. A chosen rule's blockers that aren't in the table get guards. Blockers that differ in only one field, such as a list of banned hosts, can share a guard.

It also makes a second choice, in which rules that need the same guards are a group that pays for them once. It tries every choice among the six groups that are nearest to breaking even, and keeps that table if it answers more hits than the first.

Those choices only rank the rules now and then, so a third takes them strictly one at a time, and is kept if it does better still. At every step it adds the rule that fits and has the most hits for each entry that it would add to the table as it then stands. One that adds no entry comes first, and the earlier rule wins a tie.

Both problems are NP-hard, so neither result is sure to be the best. Rules that share most of a long run of guards, but not all, are in separate groups, and so can still be passed over. A larger capacity can also give a table that answers slightly fewer hits.

`row_table` chooses rules by their hits for each row that they'd add, so guards that are already there are free. It also groups the rules that need much the same guards, tries starting with the busiest rules of various groups, and keeps the best table. That needn't be the best there is either. To save memory, once it has seen over 260,000 different rows, and four more for each that fits, it passes over any further rule that needs more than 16 guards for one blocker.

`decide`, `first_match` and `lookup` search an index, and don't try the rules one by one. So their own speed depends little on the order, and the estimate describes a system that does check rules in turn. A list of up to four rules, or of more than eight million ranges, has no index.

## Speed
bench/main.stet makes two long lists, reorders each, gives it a front table of a twentieth of its length, and asks a million inputs. Build it with `stet build bench/main.stet -o tmp/bench`. It takes about 1 s on one core, of which a quarter goes to drawing the inputs, and 23 MB.

| List | `new` | `reorder` | `front_table` | A million inputs |
|-|-|-|-|-|
| A firewall of 20,000 rules | 4 ms | 320 ms | 60 ms | 150 ms |
| 50,000 routes | 4 ms | 220 ms | 12 ms | 45 ms |

Where blockers are few, the memory that `find_blockers` takes follows the number of rules and of pairs. A million routes, with three million pairs, add about 80 MB.

A large address group is only searched for once, however many rules name it, even if they add hosts of their own. With 5,000 rules that name groups of 1,000 ranges, `find_blockers` and `front_table` take about 0.5 s, and `reorder` 1.3 s.

Where many rules overlap, time and memory grow with about the square of the list's length. For 50,000 rules, a call usually takes up to 2.5 s and 210 MB. These cases are known to take much more:

| Call | List | Took |
|-|-|-|
| `reorder` | 50,000 wide, randomly placed rules, grouped by their three outcomes. The time grows with the cube of the length. | 24 s |
| `reorder` | A million routes | 50 s |
| `front_table` | 50,000 rules, half of which need some 10,000 guards each, and a capacity of 10,000 or 20,000 | 9 s or 70 s |
| `front_table` | 30,000 rules, of which the first half all block the second, with hits that rise down the list, and a capacity of 1,500 or 7,500 | 5 s or 8 s |
| `find_blockers` | 5,000 rules that each have 1,000 scattered ranges of their own, and that overlap many others in each field. The time grows with the number of rules times the number of ranges. | 70 s |

`row_table` takes about a quarter as long as `reorder` on either of the benchmark's lists. With 1,000 rows, it answers 43% of the firewall's hits, or 48% if the ports are range fields. Its time and memory follow the number of guards that the busier rules need, counted for each rule. A rule that's too large for the table is never written out. Past the first 130,000 rows, a large rule is only written out if it's tried in a table, so 20,000 rules of 2,000 rows each take 0.1 s and 40 MB. But don't give it a capacity that your memory couldn't hold. These are the slowest cases known:

| List | Capacity | Took |
|-|-|-|
| A million routes | 50,000 | 7 s |
| The benchmark's firewall at 50,000 rules, with half of its addresses open | 2,500 or 10,000 | 7 s or 27 s |
| 50,000 rules with similar hits, whose shared guards fill a quarter of the table | 2,500 or 10,000 | 5 s and 320 MB, or 21 s and 1.1 GB |

`release` writes out the whole table again, but doesn't search. It takes about an eighth as long as `row_table` on the benchmark's firewall, and up to a quarter as long in those slow cases.

## What's proved
These are about the calls that you make, and hold whenever the call returns. They're proved for Int outcomes. Other types run the same code, and "the same outcome" means equal by `==`. So 0.0 may replace -0.0, and a NaN conflicts even with another NaN.

Lists:
- A set of `Values` has just the numbers that it was made from, and `Rule.matches` is true exactly when each condition has the input's value.
- `RuleList.new` keeps the rules that it's given, and fails only for the reasons above.
- `estimated_cost` is exact.
- `first_match` and `decide` find the first rule that matches, and find none only if none does.
- `find_blockers` reports a pair exactly when some input matches both rules and their outcomes differ. `has` and `list` give the same positions, and `list` gives them in ascending order.

Tables:
- Either kind of table gives the full list's answer or defers. `lookup` gives just what trying its entries or rows in turn would.
- A table's `answered_hits` is the total of its rules' hits.
- A front table's total is at least the hits of the busiest rule that has no blockers, unless the capacity is 0. That it really answers those hits, and doesn't defer them, is only tested.
- A row table answers every input within the layout whose first match is a held rule, and defers every input outside the layout. That it holds busy rules, or any at all, is only tested.
- `row_table` fails only for the reasons above. Each row is one that the layout can hold, and `prefix_length` is exact.

Releasing a rule:
- Given the list that the table was made from, `release` succeeds for any held rule, even after other releases. Any other position fails with `:not_held`.
- The new table has the same layout, and what's said above of a row table holds of it too.
- A release never raises the number of rows.
- The new table holds just the other rules, and each keeps its own rows, in the same order. Guards may move.
- It loses just the released rule's hits, and no row answers for that rule. A later held rule with the same outcome may still answer its inputs.
- Every guard that's left is there for a held rule. It overlaps that rule, is a row of one of its blockers, and isn't also a row of an earlier held rule. No guard is there twice, but one may stay although a wider row above it catches all its inputs.

The answers and hits after a release are those of the list that you pass, and `:wrong_list` doesn't catch every wrong one. It compares only the total of the held rules' hits, and takes any two outcomes that hold a NaN to be the same.

## What's checked on every call
The following are proved too, but only because the call checks its own answer, and panics if it's wrong. The checks are proved to let no wrong answer through. Nothing is proved about the search for an order, or about how a table's room is counted.
- `reorder` never swaps two rules that overlap and have different outcomes, and it doesn't lose, repeat or alter a rule.
- So every input has the same outcome after reordering, or still has none.
- The estimated cost never rises.
- A front table or a row table stays within its capacity.

An input's number of fields is checked as well, and the wrong number panics.

## What's only tested
- That calls end, and don't panic, even with the largest counts and costs. That includes passing the checks above.
- That `reorder` and `front_table` return just what the plain versions do. They're compared on generated lists of up to a few hundred rules, on eight lists of 2,500 in test/rules_at_length.stet, and by a digest on the benchmark's.
- That the search finds good orders. The proofs would allow it to change nothing.
  - Of 200 random lists of nine rules, at least 190 get the best order there is, and all are within 2% of it. Of 100 lists of 16, at least 95 do, and all are within 1%.
  - Three lists of 2,000 rules in separate chains come within 0.1% of the best.
  - A firewall of sections that don't overlap comes within 1% of the best order, with or without a last rule that denies everything. Each section has denies and then allows, and each of its denies overlaps all of its allows. test/sections.sh draws 600, with 2 to 20 sections of 0 to 200 denies and 1 to 50 allows.
  - A list gets cheaper if swapping two neighbors would do that, and rules that don't conflict are sorted by hits per cost.
- That replaying the counted traffic costs no more after reordering.
- That a front table holds busy rules, beyond the one bound above. Of 200 random lists of 12 rules over one field, at least 140 get the best table there is. Each gets at least 70% of the best one's hits, and together they get 97%.
- That guards which many rules share are worth all the hits that they let in. test/shared_guards.sh draws 10,000 firewalls with one to five runs of unlike denies, each with services that need all of its guards and no others, and with rules that need none. Hits are drawn evenly or with a long tail, and the capacity is at least four times the longest run. Each front table, and each row table with range fields, answers at least 90% of what the best choice of runs and rules would.
- That no front table answers fewer hits than choosing its rules one at a time would, as described above.
- That a front table really answers all of its `answered_hits`, and spends no entry on a rule with no hits.
- That a row table has just the model's rows for the rules that it holds, before and after a release. So it uses the fewest ranges or prefixes, keeps the list's order, gives the right `positions`, and has no guard twice or where it meets no held rule.
- That a row table holds busy rules, each of them once, and none that has no hits or nothing within the layout.
  - It answers at least the hits of the busiest rule that fits and needs no guard, and holds every rule with hits if they all fit.
  - Of 200 random lists of ten rules, at least 180 get the best choice of rules there is. Each gets at least 70% of the best one's hits, and together they get 99%.
  - test/row_load.stet checks its hits and times on the benchmark's lists, and that it's the same each time. test/vast_rules.stet times it below a rule of 124^12 rows.
- That address groups, many large rules and a port that all the rules share don't make a call slow, and that large rules take little memory, in test/large_firewalls.sh.
- That a release takes less time than making the table, in test/row_load.stet.
- That `count` and `is_empty` agree with `list`, and that blockers take no more memory than they should, in test/blocker_memory.stet and test/drawn_memory.sh.
- That times grow as they should with a list's length, width and overlaps, in test/pace.sh, which takes about 35 s. The five slowest checks, of `reorder` and `front_table` on crowded lists, would nearly double that. They're in slow/pace.sh, which `stet test --scripts` doesn't run, so run it by hand after a change to src.
- That a program which imports the package passes `stet prove`, even if its outcomes hold floats and Maps.
