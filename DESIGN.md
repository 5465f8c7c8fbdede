# How busyrules works
This page is for the package's programmers. AGENTS.md says where the tests are.

## The code
The top of src/ has the types that the jobs share: values, rules and front tables. Each job has a folder.

| Folder | Job | Start at | Why it's fast |
|-|-|-|-|
| matching | Finding an input's first match | matcher.stet | One field's value leaves a few candidates. Other rules are tried 1,024 at a time. |
| conflicts | Finding each rule's blockers | conflicts.stet | A sweep lists them if they're few. Otherwise sets of rules are intersected, and a large set that many rules name is only searched for once. |
| reordering | Finding a cheaper order | reordering.stet | The totals of a block of rules usually show that a rule's best place isn't in it. |
| front | Making a front table | front.stet | A rule's cost is only worked out if it could be the next one chosen, and its group only if the choice depends on it. |
| rows | Making a row table | row_table.stet | Rows are counted before they're listed, and a rule's guards are only listed if it could be the next one chosen. A new row only lowers the costs of the rules that it helps. |

src/common has the helpers that several jobs use.

src/plain has a slow, simple version of `find_blockers`, `reorder` and `front_table`, which only tests and claims use. The rest of src is written to give exactly the same answers. Row tables have a slow model of their rows, in src/rows/model.tests. Keep both apart from the code that they check, however alike they look.

## Reordering
`reorder` slides each rule to the place that saves the most, pushing along the rules that it isn't allowed to pass. It repeats that until a round saves less than 0.1%.

It then divides the list into sections, whose rules conflict with no other section's, apart from a last rule that may join them all. It orders each section by itself, interleaves them in the best way, and keeps that order if it's cheaper. So a busy section comes forward even if no one of its rules is worth moving.

## Choosing a front table
A chosen rule's blockers that aren't in the table get guards. Blockers that differ in only one field, such as a list of banned hosts, are a family, and can share a guard.

choice.stet runs three searches, which share a `Survey` of the list. A later one's plan is only kept if it answers more hits.
1. rounds.stet ranks the rules by their hits per entry, adds the best until a quarter of the room is used, and then ranks them again.
2. sharing.stet groups the rules that need the same guards, so that they pay for those once. It tries every choice among the six groups that are nearest to breaking even.
3. stepwise.stet takes the rules strictly one at a time, as NOTES.md defines that.

The third can make `front_table` two to six times as slow below very long blocklists. That's an accepted cost.

## Choosing a row table
greedy.stet fills a draft with the rules that have the most hits for each row that they'd add, so guards that are already there are free. groups.stet finds the rules that need much the same guards. choice.stet tries starting with the busiest rules of various groups, and keeps the best draft.

They ask a `Catalog` whether a rule fits with its guards, and it keeps that rule's `Needs`. It has three helpers:
- ledger.stet numbers the regions that rows match, and knows which rules need each.
- own_rows.stet finds a rule's own rows. Past the first 130,000, a large rule's are only listed if a draft takes it.
- rationing.stet passes over rules whose guards would take too much memory.

A rule that's too large for the table is never written out. `release` writes out the whole table again, but doesn't search.

## Speed
bench/main.stet makes two long lists, reorders each, gives it a front table of a twentieth of its length, and asks a million inputs. It takes about 1 s on one core, of which a quarter goes to drawing the inputs, and 23 MB.

| List | `new` | `reorder` | `front_table` | A million inputs |
|-|-|-|-|-|
| A firewall of 20,000 rules | 4 ms | 320 ms | 60 ms | 150 ms |
| 50,000 routes | 4 ms | 220 ms | 12 ms | 45 ms |

`row_table` takes about a quarter as long as `reorder` on either list, and a release takes about an eighth as long as making the firewall's table. With 1,000 rows, that table answers 43% of the hits, or 48% if the ports are range fields.

These cases are quick too. README.md lists the slow ones.
- Where blockers are few, the memory that `find_blockers` takes follows the number of rules and of pairs. A million routes, with three million pairs, add about 80 MB.
- With 5,000 rules that name address groups of 1,000 ranges, `find_blockers` and `front_table` take about 0.5 s, and `reorder` 1.3 s. The rules may add hosts of their own.
- A row table for 20,000 rules of 2,000 rows each takes 0.1 s and 40 MB.
