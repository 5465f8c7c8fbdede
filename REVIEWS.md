# Reviews

## 2027-01-08, at 122140d
Three bugs: two calls that take minutes on firewalls with large address sets, and one wrong list that `release` accepts. No call panicked, and none gave a wrong outcome when it was given the right list.

### What I tried
- About 500,000 drawn lists of up to 3,000 rules, most of them short, through every call. They had 0 to 9 fields, empty sets, the ends of Int, ties, zero costs, totals of exactly the largest Int, and capacities of 0, just enough and, for front tables, 2^56. I checked what's only tested: that held rules are answered, that all are held if all fit, `positions`, idle guards, and that the order of two releases doesn't matter. Nothing failed.
- The 90% bar for shared guards, on 90,000 further seeds. All met it.
- Times on long lists with ties, equal or nested rules, an outcome for each rule, room for everything, and large sets. Times below are from `stet build`.
- `release` with positions far outside the list, and with wrong lists.
- The gaps that are listed for the owner below. I didn't run README.md's slow cases again.

### Bugs
Every cost is 1.

**1. `find_blockers` and `reorder` take minutes when many rules name the same group of addresses.**
- Input: three fields, for source, server and port. The group is the 1,000 ranges from 65,536k to 65,536k + 255, for k from 0 to 999, like a country's blocks. For i from 0 to 4,999, rule i allows the group to server i / 40 on port i % 40, with i + 1 hits. A last rule denies everything, with 1 hit.
- Right: a few seconds. No two allows overlap, so there are just 5,000 pairs, and a plain loop that tries every pair with `shared_value` finds them in 3 s. README.md gives 2.5 s for ten times as many rules, and doesn't warn of large sets.
- Seen: `find_blockers` took 192 s, `reorder` 138 s, and `front_table` with capacity 100 took 14 s. With a group of one range, they take 4, 21 and 1 ms.
- Also seen on the benchmark's firewall of 20,000 rules, with the open source of each rule but the last replaced by one of five disjoint groups of 2,000 ranges. `reorder` went from 0.5 s to 50 s, though the pairs fell from 2.8 million to 15,785.

**2. `row_table` takes minutes below a blocklist that's too large for the table.**
- Input: prefix fields for source (32 bits) and port (16 bits), and capacity 1,000. Rule 0 denies the sources 4,096k, for k from 0 to 99,999, on any port, with 5 hits. For i from 1 to 20,000, rule i allows any source on port i, with i hits.
- Right: an empty table within a second or so, as no rule fits with its guards. README.md says that a rule that's too large is never written out, and its slowest case is 27 s. `reorder` takes 0.14 s on this list, and `front_table` 0.04 s.
- Seen: the empty table took 196 s. It takes 1 s with 1,001 sources and 14 s with 10,000, though none of those fit either.

**3. `release` accepts a list with other outcomes if they hold a NaN, and changes a kept rule's answer.** This is minor, as the caller has to pass the wrong list.
- Input: outcomes of type `(Int, F64)`, one 16-bit prefix field and capacity 2. In list x, rule 0 matches 1 and rule 1 matches anything, each with outcome `(1, NaN)` and 1 hit. List y is the same, with `(2, NaN)`. Make x's table, and call `release(y, 0)`.
- Right: `:wrong_list`, as README.md says. Rule 11 in NOTES.md has the other rule keep its rows.
- Seen: it succeeds, and the new table answers `(2, NaN)` for 5, where x gives `(1, NaN)`.

### For the owner to decide
README.md or NOTES.md allows each of these, but it could hurt a user.

1. **Should a row table pass over rules to save memory, when that can lose 99.9% of its hits with no warning?** Take two 16-bit prefix fields, for source and port, and capacity 1,000. A rule with no hits denies the 17 even sources below 34 on ports 1024 to 2047. Then 983 rules each allow any source on one port from 1024 up, with 1,000 hits. The table answers all 983,000. Now put two rules on top for each port from 0 to 399: one denies the 900 even sources below 1,800, with no hits, and one allows any source, with 1,001. The old table would still do, but the new one answers 1,001 hits.
2. **Should a front table see shared guards when each service has a deny of its own too?** Take source and port, and capacity 100. For i below 20, deny source i on ports 0 to 1000 + i. For i below 40, deny source 100 + i on port i. None of those has hits. For i below 40, allow any source on port i, with 1,000 hits. Then allow each port from 2000 to 2099, the first with 1,001 hits and the rest with 50. The front table answers 5,951 hits, where a row table of that size with range fields answers 40,051.
3. **Is a quarter fewer hits from a larger capacity acceptable?** README.md says "slightly fewer". This list's front table answers 250 hits with capacity 6, and 187 with 7. Each rule is given as its two fields, outcome and hits: (1, any, 1, 0), (4, any, 0, 0), (4, 5, 1, 0), (any, 3, 1, 17), (5, any, 1, 0), (3, 5, 0, 0), (any, 5, 1, 0), (any, any, 1, 0), (4, any, 0, 80), (any, 5, 1, 71), (any, 0, 0, 99).
4. **Should `release` check each held rule's hits, and not just their total?** A table holds port 80 with 900 hits and port 443 with 30. Releasing rule 0 with a list that has those counts swapped succeeds, and reports 900 hits left, not 30. The new table then refuses the true list.
5. **Should `release` refuse a wrong list without writing out its rows?** With prefix fields of 32, 32, 16 and 16 bits, make a table of one row from one rule that matches anything. Release it with a list whose rule has 1 to 2^bits − 2 in each field. That took 1.1 GB to fail with `:wrong_list`, and each further field would multiply it.
6. **Should a guard take a row when a wider row above it catches all its inputs?** With one 16-bit prefix field, deny 0 to 1023 with 5 hits, deny each of 0, 2, … 18 with none, and allow anything with 1,000. Two rows would answer all 1,005 hits. The table needs 12, and with capacity 11 it answers 5.
