# Notes

## Rules that must always hold
1. Every input gets the same outcome from my reordered list as from the one I gave, and an input that matched nothing still matches nothing.
2. Two rules that overlap and have different outcomes never swap order, even if an earlier rule hides all of their overlap.
3. No rule of mine is lost, repeated or altered, even if it can never match first.
4. The cost estimated from my counts never rises.
5. A table never has more entries or rows than I allowed, guards included, and every row is one that my layout can hold.
6. A table's entries or rows, tried in turn, give the full list's answer or defer to it.
7. A row table answers every input within the layout whose first match is a held rule.
8. Releasing a rule never raises a row table's number of rows.
9. After a release, every other held rule is still held, with the same rows in the same order.
10. A front table never answers fewer hits than choosing its rules one at a time would. That means adding, at every step, the rule that still fits and has the most hits for each entry that it would add to the table as it then stands. Those that add no entry tie for first, and the earlier rule wins a tie. This holds whether those of them that have no hits are taken first or last.

## Other rules
- Hits stay with their rule, even if a rule with the same outcome moves ahead and takes some of those inputs. So a wide rule isn't brought forward for the traffic of others.
- There's no limit on a list's length.
- A rule only moves if that lowers the estimate, alone or as part of a group. A list in which everything ties comes back as it was.
- A cost may be 0, as for a catch-all rule. Hits and costs can't be negative.
- A condition may be an empty set. Its rule then matches nothing and overlaps nothing. `between` refuses a range that ends before it starts.
- A front table aims to answer the most hits, and ignores checking costs. Its rules keep the full list's order.
- A rule with no hits is never given room in a table, even in choosing one rule at a time. It may take a guard's place in a front table, but never in a row table.
- A row table's guards aren't narrowed, and only equal ones are merged. Each sits just above the first held rule that needs it, and is left out if an equal row is already above that. So after a release, a shared guard moves down to the first rule that still needs it.
- If a release is given a position that isn't held and the wrong list too, the failure gives the position.
- If a layout has the wrong number of fields and a bad width too, the failure gives the number. Of several bad widths, it gives the first.
