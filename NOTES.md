# Notes

## Open questions
1. Does choosing one rule at a time (rule 12) ever give room to a rule with no hits? The program takes it not to, since a front table never spends an entry on one. Such a rule is only added if it adds no entry.

## Rules that must always hold
1. Every input gets the same outcome from my reordered list as from the one I gave, and an input that matched nothing still matches nothing.
2. Two rules that overlap and have different outcomes never swap order.
3. No rule of mine is lost, repeated or altered.
4. The cost estimated from my counts never rises.
5. The front table never has more entries than I allowed, guards included.
6. The front table either gives the full list's answer or defers to it.
7. A row table never has more rows than I allowed, guards included, and every row is one that my layout can hold.
8. A row table's rows, tried in turn, give the full list's answer or defer.
9. A row table answers every input within the layout whose first match is a held rule.
10. Releasing a rule never raises a row table's number of rows.
11. After a release, every other held rule is still held, with the same rows in the same order.
12. A front table never answers fewer hits than choosing its rules one at a time would. That means adding, at every step, the rule that still fits and has the most hits for each entry that it would add to the table as it then stands. One that adds no entry comes first.

## Other rules
- Hits are first-match counts in the order that was supplied. They stay with their rule, even if a rule with the same outcome moves ahead and takes some of those inputs. So a wide rule with no hits isn't brought forward for the traffic of others.
- A front table's capacity counts entries, however many ranges they hold.
- There's no limit on a list's length.
- A rule only moves if that lowers the estimate, alone or as part of a group. A list in which everything ties comes back as it was.
- Two overlapping rules with different outcomes keep their order even if an earlier rule hides all of their overlap. Rules that can never match first are kept too.
- A cost may be 0, as for a catch-all rule. Hits and costs can't be negative.
- A condition may be an empty set. Its rule then matches nothing and overlaps nothing. `between` refuses a range that ends before it starts.
- A front table aims to answer the most hits, and ignores checking costs. Its rules keep the full list's order.
- Guards that many rules share are worth all the hits that they let in, and guards that don't pay stay out. README.md says how good a table has to be.
- In choosing one rule at a time, the earlier rule wins a tie, and all the rules that add no entry tie. Rule 12 holds whether those of them that have no hits come first or last.
- A front table defers an input that matches no entry. It never answers "no rule matches".
- A rule with no hits only enters a front table if that takes no more room, by replacing a guard.
- A row table's guards are those of a blocker's own rows that meet a held rule. They aren't narrowed, and only equal ones are merged. Each sits just above the first held rule that needs it, and is left out if an equal row is already above that.
- A row table never holds a rule with no hits, even in place of its guards.
- A release places the guards afresh, by the rule above for any row table. So a shared guard moves down to the first rule that still needs it. Only a held rule's own rows are sure to keep their order.
- A released rule's inputs may still be answered, by the rows of a later held rule with the same outcome. Its hits aren't counted even so.
- If a release is given a position that isn't held and the wrong list too, the failure gives the position.
- A range field has no prefix length, even where its range happens to be a prefix.
- If a layout has the wrong number of fields and a bad width too, the failure gives the number. Of several bad widths, it gives the first.
