# Reviews

## 2027-01-09, at 56d52e5
**I found no wrong answer and no panic.** Some gaps that README.md or NOTES.md names could hurt a user, and they're listed below.

### What I tried
- 594,000 fragments of up to 11 tokens, under random grammars and in all four placements, against a separate model written for this review. It compared acceptance, `at`, each node, the example's size, `has_others`, every grade, and 1.6 million rivals and rivals of rivals. None differed.
- About 10,000 repetitive fragments of 1,500 to 150,000 tokens, under random grammars that parse them quickly, comparing the times of plain, placed and graded calls and of a rival. No placement, grading or rival was out of proportion.
- Long fragments of grammars like C's, Lua's and JSON's, of up to a million tokens. Also a rule of 3,000 symbols, 300 optional fields, 1,000 levels of precedence and 20,000 words.
- Odd grammar text: CR LF, a byte order mark, backslashes, stray bars, `::=`, and a comment inside a definition's head.
- The demo, and README.md's three examples from a program that added the package.

### Gaps for the owner to decide
1. **Grading isn't always "a small multiple of a parse", as NOTES.md says.** Take `s = c0 | s c0`, `c0 = c1`, and so on to `c100 = l`, with `l = "x" | l "x"`. For 3,000 of `x`, `parse` takes 1.1 s and `parse_graded` takes 97 s. README.md names this case as about 30 times a parse, but I saw 47 to 107 times, from 300 tokens up. With a chain of 15 it's 21 times (11 s), and with 3 it's 10 times.
2. **Some right-recursive lists take quadratic time and memory, with no limit.** With `list = "a" | "a" list end` and an empty `end`, which is unambiguous, a whole document of 8,000 tokens takes 13 s and 3.7 GB. Without `end` it takes 3 ms. With `s = "x" | "if" s | "if" s "else" s`, 8,000 of `if x else` and then `x`, with no placement, take 4 s and 1.5 GB.
3. **Each Graded holds its own copy of the grammar.** That adds up for a caller who keeps one for each search result. Under 20,000 rules, 500 graded readings of two tokens each take 3.7 GB.
4. **A stranger's grammar can fill memory.** One of 2 KB, which is within `max_tree_size`, took 1.2 GB for one token's example. For another token the reading was instant, and its rival took 1.2 GB. A caller can't ask for an example's size first, or set a limit on it.
5. **A rejection at a document's end can surprise a caller** (NOTES.md's two questions). With Sums, `n +` at the end is rejected at 2, so `tokens[rejection.at]`, which the demo writes and which is safe unless the end is given, would panic. Its `before` has the suffix `n`, though TICKET.md says that no example has a token after the document's end.
6. **Two kinds of grammar text are read without a warning, as their author may not mean.** A bar before the first alternative, as in `s = | "a" | "b"` laid out on three lines, makes the empty document valid. That follows from the rule for empty alternatives. And a lone CR doesn't end a comment, so `s = "a" # x`, CR, `| "b"` loses its second rule.
