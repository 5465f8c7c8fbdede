# Reviews

## 2027-01-08, at 122140d
Three bugs: two calls that take minutes on firewalls with large address sets, and one wrong list that `release` accepts. No call panicked, and none gave a wrong outcome when it was given the right list.

### What I tried
- About 500,000 drawn lists of up to 3,000 rules, most of them short, through every call. They had 0 to 9 fields, empty sets, the ends of Int, ties, zero costs, totals of exactly the largest Int, and capacities of 0, just enough and, for front tables, 2^56. I checked what's only tested: that held rules are answered, that all are held if all fit, `positions`, idle guards, and that the order of two releases doesn't matter. Nothing failed.
- The 90% bar for shared guards, on 90,000 further seeds. All met it.
- Times on long lists with ties, equal or nested rules, an outcome for each rule, room for everything, and large sets. Times below are from `stet build`.
- `release` with positions far outside the list, and with wrong lists.
- The gaps that are listed for the owner below. I didn't run README.md's slow cases again.

### Bugs
Every cost is 1.

**1. `find_blockers` and `reorder` take minutes when many rules name the same group of addresses.**
- Input: three fields, for source, server and port. The group is the 1,000 ranges from 65,536k to 65,536k + 255, for k from 0 to 999, like a country's blocks. For i from 0 to 4,999, rule i allows the group to server i / 40 on port i % 40, with i + 1 hits. A last rule denies everything, with 1 hit.
- Right: a few seconds. No two allows overlap, so there are just 5,000 pairs, and a plain loop that tries every pair with `shared_value` finds them in 3 s. README.md gives 2.5 s for ten times as many rules, and doesn't warn of large sets.
- Seen: `find_blockers` took 192 s, `reorder` 138 s, and `front_table` with capacity 100 took 14 s. With a group of one range, they take 4, 21 and 1 ms.
- Also seen on the benchmark's firewall of 20,000 rules, with the open source of each rule but the last replaced by one of five disjoint groups of 2,000 ranges. `reorder` went from 0.5 s to 50 s, though the pairs fell from 2.8 million to 15,785.

**2. `row_table` takes minutes below a blocklist that's too large for the table.**
- Input: prefix fields for source (32 bits) and port (16 bits), and capacity 1,000. Rule 0 denies the sources 4,096k, for k from 0 to 99,999, on any port, with 5 hits. For i from 1 to 20,000, rule i allows any source on port i, with i hits.
- Right: an empty table within a second or so, as no rule fits with its guards. README.md says that a rule that's too large is never written out, and its slowest case is 27 s. `reorder` takes 0.14 s on this list, and `front_table` 0.04 s.
- Seen: the empty table took 196 s. It takes 1 s with 1,001 sources and 14 s with 10,000, though none of those fit either.

**3. `release` accepts a list with other outcomes if they hold a NaN, and changes a kept rule's answer.** This is minor, as the caller has to pass the wrong list.
- Input: outcomes of type `(Int, F64)`, one 16-bit prefix field and capacity 2. In list x, rule 0 matches 1 and rule 1 matches anything, each with outcome `(1, NaN)` and 1 hit. List y is the same, with `(2, NaN)`. Make x's table, and call `release(y, 0)`.
- Right: `:wrong_list`, as README.md says. Rule 11 in NOTES.md has the other rule keep its rows.
- Seen: it succeeds, and the new table answers `(2, NaN)` for 5, where x gives `(1, NaN)`.

### For the owner to decide
README.md or NOTES.md allows each of these, but it could hurt a user.

1. **Should a row table pass over rules to save memory, when that can lose 99.9% of its hits with no warning?** Take two 16-bit prefix fields, for source and port, and capacity 1,000. A rule with no hits denies the 17 even sources below 34 on ports 1024 to 2047. Then 983 rules each allow any source on one port from 1024 up, with 1,000 hits. The table answers all 983,000. Now put two rules on top for each port from 0 to 399: one denies the 900 even sources below 1,800, with no hits, and one allows any source, with 1,001. The old table would still do, but the new one answers 1,001 hits.
2. **Should a front table see shared guards when each service has a deny of its own too?** Take source and port, and capacity 100. For i below 20, deny source i on ports 0 to 1000 + i. For i below 40, deny source 100 + i on port i. None of those has hits. For i below 40, allow any source on port i, with 1,000 hits. Then allow each port from 2000 to 2099, the first with 1,001 hits and the rest with 50. The front table answers 5,951 hits, where a row table of that size with range fields answers 40,051.
3. **Is a quarter fewer hits from a larger capacity acceptable?** README.md says "slightly fewer". This list's front table answers 250 hits with capacity 6, and 187 with 7. Each rule is given as its two fields, outcome and hits: (1, any, 1, 0), (4, any, 0, 0), (4, 5, 1, 0), (any, 3, 1, 17), (5, any, 1, 0), (3, 5, 0, 0), (any, 5, 1, 0), (any, any, 1, 0), (4, any, 0, 80), (any, 5, 1, 71), (any, 0, 0, 99).
4. **Should `release` check each held rule's hits, and not just their total?** A table holds port 80 with 900 hits and port 443 with 30. Releasing rule 0 with a list that has those counts swapped succeeds, and reports 900 hits left, not 30. The new table then refuses the true list.
5. **Should `release` refuse a wrong list without writing out its rows?** With prefix fields of 32, 32, 16 and 16 bits, make a table of one row from one rule that matches anything. Release it with a list whose rule has 1 to 2^bits − 2 in each field. That took 1.1 GB to fail with `:wrong_list`, and each further field would multiply it.
6. **Should a guard take a row when a wider row above it catches all its inputs?** With one 16-bit prefix field, deny 0 to 1023 with 5 hits, deny each of 0, 2, … 18 with none, and allow anything with 1,000. Two rows would answer all 1,005 hits. The table needs 12, and with capacity 11 it answers 5.

## 2027-01-08, at 7aa1dc3
Three more bugs: `row_table` takes minutes on one kind of firewall and gigabytes on another, and a front table can answer far fewer hits than NOTES.md promises. No call panicked or gave a wrong outcome. The code hasn't changed since the review above, so its bugs and questions still stand.

### What I tried
- About 2,400 drawn lists of up to 30,000 rules, each made of up to four unlike sections, with hits that rise, fall, tie or are mostly 0. I timed `reorder`, `front_table` and `row_table` on each, and measured the memory. Times below are from `stet build`.
- Outcomes of type Bool, u8, Text, F64 with both zeros, `Int?`, and a variant that holds Maps, from a program that imports the package. On 1,000 lists each, every call agreed with Int outcomes. An importer's `stet test` and `stet release` pass too.
- 5,000 lists with their hits or costs multiplied, so that the totals' product is just under or over 2^62, or near 2^126. No order or front table changed.
- 600,000 short lists, against choosing one rule at a time (bug 3), and against taking just the busiest rules that have no blockers, which never beat either table.
- The 90% bar, on 20,000 firewalls with runs of up to 200, busier denies and up to 3,000 unguarded rules. All met it.
- README.md's examples, which print what it says, the demo and the benchmark.
- Three of README.md's slow cases. `row_table` took 5 s on a million routes, and 16 s on the half-open firewall with capacity 10,000. `reorder` took 103 s on a million routes, where README.md has 50 s, but the benchmark also takes half as long again here.

### Bugs
Every cost is 1.

**1. `row_table` takes minutes when many rules have one port in common, and the busier ones are further down.**
- Input: prefix fields for source (32 bits) and port (16 bits), and capacity 16,000. Rule 0 denies the 2,000 even sources below 4,000 on any port, with no hits. For i from 1 to 10,000, rule i allows any source on ports 443 and 1000 + i, with i hits.
- Right: about 5 s. README.md says that the time follows the number of guards that the busier rules need, and its slowest case is 27 s. With the same guards, a table of as many rows and hits takes 5 s if port 30,000 + i replaces 443, or 4 s if rule i has 10,001 − i hits.
- Seen: 275 s. With half the sources, rules and capacity it takes 26 s, so the time grows with about the cube. Hits that rise less evenly are slow too: adding up to a tenth to each, at random, gives 24 s.

**2. `row_table` takes 7 GB for a table of 2,001 rows, when rules of many rows tie below one deny.**
- Input: prefix fields for source, server and port, of 32, 32 and 16 bits, and capacity 4,000. The first rule denies source 0 to any server and port, with no hits. Then, for i from 0 to 19,999, a rule with 100 hits allows 20 subnets to ten servers on ten ports. The subnets are 512k to 512k + 255, the servers are 20i + 2k, and the ports are 8000 + 2k, with k counting from 0.
- Right: about the 0.04 s and 47 MB that it takes without the deny. README.md says that time and memory follow the number of guards, and each rule needs just one. Its worst case is 1.1 GB, and its warning is only about a capacity that memory couldn't hold.
- Seen: 30 s and 6.9 GB, for a table that holds one rule. It takes 1.7 GB with 5,000 rules, and 330 MB with 1,000.

**3. A front table answers under a quarter of the hits that choosing its rules one at a time would.**
- Input: two fields, for source and port, capacity 100, and these rules in order. No deny has hits, and i counts from 0.
  - For i below 10, deny source i on ports 0 to 1000 + i.
  - For i below 45, deny source 100 + i on port i.
  - For i below 45, allow any source on port i, with 2,000 hits for port 0 and 1,000 for each other.
  - For i below 87, deny source 200 + i on ports 2000 to 3000 + i.
  - Allow any source on port 2000, with 8,800 hits.
- Right: 46,000 hits. NOTES.md and README.md both say that no front table answers fewer hits than choosing its rules one at a time would. I take that to mean adding the rule with the most hits per entry each time, as README.md describes. Port 0 comes first, with 2,000 hits for 12 entries, against port 2000's 8,800 for 88. Each of the other 44 ports then adds 1,000 hits for two entries, and they all fit.
- Seen: 10,800 hits. If the last rule has no hits, the table answers the 46,000. Of the 600,000 drawn lists, 327 fell short in this way, by up to a quarter, leaving out those where a tie could explain it.

### For the owner to decide
README.md allows each of these, but it could hurt a user.

1. **Should `reorder` swap two sections of a list that have nothing to do with each other?** Take source, server and port. Server 0 has denies of sources 0 to 9,999 on any port, one rule each with no hits, and then allows of any source on ports 0 to 99, one rule each with 100 hits. Server 1 follows in the same way, with 100 denies and 1,000 allows, so it has 91% of the hits. `reorder` returns the list unchanged, at a cost of 1,170,555,000. With server 1's rules first, it would cost 171,555,000, or 85% less.
2. **Should there be a way to release several rules at once?** Each release writes out the whole table again. Take bug 1's list at half its size, with port 30,000 + i in place of 443. Making the table takes 0.75 s, and one release 0.45 s, where README.md gives an eighth to a quarter as long. Releasing 500 rules, to hand back 1,000 of its 8,000 rows, took 222 s.
3. **Should README.md's slowest cases for `row_table` include a more open firewall?** The benchmark's firewall at 50,000 rules, with 90% of its addresses open and capacity 10,000, took 42 s and 670 MB. That's over twice as long as the half-open one that README.md lists.
