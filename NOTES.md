# Notes

## Open questions
- **Whose hits are they?** The spec doesn't say what a count counts. Here it's the inputs for which a rule was the first match, in the order that was supplied. The estimate keeps each count with its rule, even if a rule with the same outcome moves ahead and takes some of those inputs. So a wide rule with no hits is never brought forward or put in a table, even if it alone could answer all the traffic of the narrow ones above it.
- **What is the front table's size?** Here it's the number of entries, guards included, however many ranges an entry's sets hold. For 50,000 routes with a busy default, a table of two entries holds 27,770 ranges, so it wouldn't fit hardware that has a slot for each range.
- **How good does a front table have to be?** The spec sets no bar. Here rules are chosen one at a time, so guards that only pay off when many rules share them can be passed over. On a list made to show that, with 1,000 busy rules below the same 20 guards, a table of 200 answers 2,091 hits where 18,000 are possible. Trying more starting rules would help, and each would take about as long as a whole table does now.
- **How long can a list be?** The spec gives no size. Here there's no limit, and README.md lists the cases that take tens of seconds or gigabytes.

## Rules that must always hold
1. Every input gets the same outcome from my reordered list as from the one I gave, and an input that matched nothing still matches nothing.
2. Two rules that overlap and have different outcomes never swap order.
3. No rule of mine is lost, repeated or altered.
4. The cost estimated from my counts never rises.
5. The front table never has more entries than I allowed, guards included.
6. The front table either gives the full list's answer or defers to it.

## Other rules
- A rule only moves if that lowers the estimate, alone or as part of a group. A list in which everything ties comes back as it was.
- Two overlapping rules with different outcomes keep their order even if an earlier rule hides all of their overlap. Rules that can never match first are kept too.
- A cost may be 0, as for a catch-all rule. Hits and costs can't be negative.
- A condition may be an empty set. Its rule then matches nothing and overlaps nothing. `between` refuses a range that ends before it starts.
- A front table aims to answer the most hits, and ignores checking costs. Its rules keep the full list's order.
- A front table defers an input that matches no entry. It never answers "no rule matches".
- A rule with no hits only enters a front table if that takes no more room, by replacing a guard.
