# Notes

## Open questions
- **Whose hits are they?** The spec doesn't say what a count counts. Here it's the inputs for which a rule was the first match, in the order that was supplied. The estimate keeps each count with its rule, even if a rule with the same outcome moves ahead and takes some of those inputs.
- **What is the front table's size?** Here it's the number of entries, guards included, however many ranges an entry's sets hold.

## Rules that must always hold
1. Every input gets the same outcome from my reordered list as from the one I gave, and an input that matched nothing still matches nothing.
2. Two rules that overlap and have different outcomes never swap order.
3. No rule of mine is lost, repeated or altered.
4. The cost estimated from my counts never rises.
5. The front table never has more entries than I allowed, guards included.
6. The front table either gives the full list's answer or defers to it.
