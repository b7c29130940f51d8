# Notes

## Open questions about the spec
None.

## Rules that must always hold
1. A fragment is accepted exactly when some valid document has it where the caller said. If nothing is said, every contiguous piece of a valid document is accepted.
2. The example prefix, the fragment and the example suffix together form a valid document.
3. A rejection names the first token that no surroundings could explain, and the tokens before it are still an acceptable fragment. If only the document's end can't be explained, it names that.
4. The reading is true of the example: its complete subtrees and its open rules are those of a parse of that document.
5. I'm told that other readings exist exactly when they do.
6. A node that's called certain or name-certain is really there, in every valid document that has the fragment where the caller said, however that's parsed.
7. Every guessed or name-certain node has a rival that shows why.
8. A rival's prefix, the fragment and its suffix form a valid document, and its tree is true of that document.
9. No example, not even a rival's, has a token before the document's start or after its end. The one exception is that the tokens before a rejection needn't end the document, so their example can have a suffix.
10. A caller who doesn't say where the fragment is pays nothing, in time or memory, for those who do.
11. A program that imports the package can be released, whichever of its calls it uses.
12. A grammar's text gives the same rules, or the same error at the same line and column, whether its lines end in LF, CR LF or a lone CR.

## Other rules
- No fragment is refused for its example's size, so `parse` can run out of memory. Only a grammar is refused for size, when it's made, if one construct's shortest text is over `max_tree_size`.
- A reading is the smallest construct that holds the whole fragment, without the parts that lie outside the fragment. Two readings differ when their trees do, even at the edges, as when a construct is cut off in one and complete in the other. Different surroundings alone don't make another reading.
- Parsing returns a reading with the fewest tokens around it, whether or not grades are asked for.
- A grammar without documents is refused.
- A rule that can never be finished, or that the start symbol never reaches, is allowed. It's in no document, so it explains no fragment, and `max_tree_size` doesn't apply to it.
- A token that the grammar doesn't have is rejected like any other that can't be explained.
- The empty fragment is accepted, unless it's said to be a whole document and the grammar has no empty one. Its example is a shortest document, which is its suffix if it starts the document, and otherwise its prefix.
- A construct that matches no tokens is in a reading, with its whole subtree, unless it's at an edge of the fragment and its parent is open there or is above the reading's root.
- A rule that's written twice is two rules, so a fragment that uses it has other readings.

### Starting or ending the document
- On each call, with or without grades, a caller can say that the fragment starts the document, ends it, or both. On such a side, the example has no tokens and no node is open.
- Only the documents that have the fragment in that place count: for the fewest tokens around it, other readings, grades, certain subtrees, rivals and their rivals. The root is still the smallest construct that holds the fragment.
- A fragment that's said to end the document, and only stops too soon, is rejected at its size, which isn't the index of a token.
- The tokens before a rejection start the document if the fragment does. They needn't end it, even when the rejection names the end.
- A call that says where the fragment is usually costs about as much as one that doesn't, and can cost twice as much under a large grammar.

### Grades and rivals
- Two nodes match if they have the same name, cover the same tokens and are open on the same sides.
- A node is *certain* if every reading has a matching node with its rule, *name-certain* if every reading has a matching node but some reading has none with its rule, and otherwise *guessed*. A node that covers no tokens has no grade. Grades are exact for every grammar.
- On rejection, the tokens before the bad one are graded as a fragment in their own right.
- The certain subtrees are the largest complete nodes that are certain and have no guessed or name-certain node inside, from left to right. A node without a grade is never listed, and keeps nothing off the list.
- A guessed node's rival has no matching node, and a name-certain node's has none with its rule. Other nodes have no rival. Of the readings that qualify, it's one with the fewest tokens around it, and the same question always gets the same one.
- A rival is graded too, and says that other readings exist. Nobody can ask about a reading that this grammar and fragment didn't give.
- A graded reading prints with `?` after a guessed node's name and `~` after a name-certain one's.
- The demo shows the rival of the first node that has one, in the order of the reading's `nodes`.
- Grading every node, or finding one rival, usually costs a small multiple of a parse. With a large grammar, or an ambiguous list under a long chain of rules, it can cost 100 times a parse or more, and README.md has the figures. Grades are worked out only for a caller who asks for them.
