# Notes

## Rules that must always hold
A document counts here only if it has the fragment where the caller said. If nothing is said, they all count.

1. A fragment is accepted exactly when some valid document has it.
2. A rejection names the first token that no surroundings could explain, or the document's end if only that can't be explained. The tokens before it are an acceptable fragment, which starts the document if the whole fragment does, but needn't end it. These rules hold for their reading too.
3. Every reading, even a rival, has a prefix and a suffix that make its tokens a valid document, with no token before the document's start or after its end. Its complete subtrees and its open rules are those of a parse of that document.
4. A reading says that others exist exactly when they do.
5. Grades are exact for every grammar. A certain or name-certain node is really there in every valid document that has the fragment, however that's parsed, and every guessed or name-certain node has a rival that shows why.
6. A caller who doesn't say where the fragment is pays nothing, in time or memory, for those who do. Grades are worked out only for a caller who asks for them.
7. A program that imports the package can be released, whichever of its calls it uses.
8. A grammar's text gives the same rules, or the same error at the same line and column, whether its lines end in LF, CR LF or a lone CR.

## Other rules
- A rule that can never be finished, or that the start symbol never reaches, is allowed. It's in no document, so it explains no fragment.
- A token that the grammar doesn't have is rejected like any other that can't be explained.
- Two readings differ when their trees do, even at the edges, as when a construct is cut off in one and complete in the other. Different surroundings alone don't make another reading.
- A rule that's written twice is two rules, so a fragment that uses it has other readings.
- A construct that matches no tokens is in a reading, with its whole subtree, unless it's at an edge of the fragment and its parent is open there or is above the reading's root.
- A node without a grade is never listed as a certain subtree, and keeps nothing off that list.
- Asking for the same node's rival again gives the same one.
- The demo shows the rival of the first node that has one, in the order of the reading's `nodes`.
