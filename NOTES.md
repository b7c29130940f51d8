# Notes

## Open questions about the spec
- **Should `parse` refuse a fragment whose example couldn't fit in memory?** SPEC.md gives no limit and says that every piece is accepted, so no fragment is refused for this. A grammar is refused, when it's made, if one construct's shortest text is too large (`max_tree_size`). But an example can have any number of such texts, so `parse` can still run out of memory. If 18 rules that each double the last make `big`, then `s = "x" | "(" s big` is allowed, and 1,000 opening brackets need 262 million tokens after them. With `big` 1,000 times in one rule, so does a single token. The alternative is a limit on each call, at which `parse` fails. That would be an exception to rule 1, and every caller would have to handle it.
- **When are two readings different?** SPEC.md doesn't say. Here a reading is the smallest construct that holds the whole fragment, without the parts that lie outside the fragment. Two readings differ if those trees do, or if a construct is cut off in one and complete in the other. Different surroundings alone don't make another reading. So `a + b` usually has others, since it could be the start of `a + b * c`. So does nearly any piece that begins in a left-recursive list, since there could be items before it. The alternative is to ignore differences at the edges, which would make `has_others` rarer, but would no longer warn that `a + b` may not be a sum at all.
- **Which reading is returned?** One that needs the fewest tokens around it. So a whole document is read as itself.
- **What if a grammar has no documents?** Not even the empty fragment would be acceptable, so a rejection couldn't keep rule 3. Such a grammar is refused.

## Rules that must always hold
1. Every contiguous piece of a valid document is accepted.
2. The example prefix, the fragment and the example suffix together form a valid document.
3. A rejection names the first token that no surroundings could explain, and the tokens before it are still an acceptable fragment.
4. The reading is true of the example: its complete subtrees and its open rules are those of a parse of that document.
5. I'm told that other readings exist exactly when they do.

## Other rules
- A rule that can never be finished, or that the start symbol never reaches, is allowed. It's in no document, so it explains no fragment, and `max_tree_size` doesn't apply to it.
- A token that the grammar doesn't have is rejected like any other that can't be explained.
- The empty fragment is always accepted. Its prefix is a shortest document, and its suffix is empty.
- A construct that matches no tokens is in a reading, with its whole subtree, unless it's at an edge of the fragment and its parent is open there or is above the reading's root.
- A rule that's written twice is two rules, so a fragment that uses it has other readings.
