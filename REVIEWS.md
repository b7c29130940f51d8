# Reviews

## 2027-01-09, at 56d52e5
**I found no wrong answer and no panic.** Some gaps that README.md or NOTES.md names could hurt a user, and they're listed below.

### What I tried
- 594,000 fragments of up to 11 tokens, under random grammars and in all four placements, against a separate model written for this review. It compared acceptance, `at`, each node, the example's size, `has_others`, every grade, and 1.6 million rivals and rivals of rivals. None differed.
- About 10,000 repetitive fragments of 1,500 to 150,000 tokens, under random grammars that parse them quickly, comparing the times of plain, placed and graded calls and of a rival. No placement, grading or rival was out of proportion.
- Long fragments of grammars like C's, Lua's and JSON's, of up to a million tokens. Also a rule of 3,000 symbols, 300 optional fields, 1,000 levels of precedence and 20,000 words.
- Odd grammar text: CR LF, a byte order mark, backslashes, stray bars, `::=`, and a comment inside a definition's head.
- The demo, and README.md's three examples from a program that added the package.

### Gaps for the owner to decide
1. **Grading isn't always "a small multiple of a parse", as NOTES.md says.** Take `s = c0 | s c0`, `c0 = c1`, and so on to `c100 = l`, with `l = "x" | l "x"`. For 3,000 of `x`, `parse` takes 1.1 s and `parse_graded` takes 97 s. README.md names this case as about 30 times a parse, but I saw 47 to 107 times, from 300 tokens up. With a chain of 15 it's 21 times (11 s), and with 3 it's 10 times.
2. **Some right-recursive lists take quadratic time and memory, with no limit.** With `list = "a" | "a" list end` and an empty `end`, which is unambiguous, a whole document of 8,000 tokens takes 13 s and 3.7 GB. Without `end` it takes 3 ms. With `s = "x" | "if" s | "if" s "else" s`, 8,000 of `if x else` and then `x`, with no placement, take 4 s and 1.5 GB.
3. **Each Graded holds its own copy of the grammar.** That adds up for a caller who keeps one for each search result. Under 20,000 rules, 500 graded readings of two tokens each take 3.7 GB.
4. **A stranger's grammar can fill memory.** One of 2 KB, which is within `max_tree_size`, took 1.2 GB for one token's example. For another token the reading was instant, and its rival took 1.2 GB. A caller can't ask for an example's size first, or set a limit on it.
5. **A rejection at a document's end can surprise a caller** (NOTES.md's two questions). With Sums, `n +` at the end is rejected at 2, so `tokens[rejection.at]`, which the demo writes and which is safe unless the end is given, would panic. Its `before` has the suffix `n`, though TICKET.md says that no example has a token after the document's end.
6. **Two kinds of grammar text are read without a warning, as their author may not mean.** A bar before the first alternative, as in `s = | "a" | "b"` laid out on three lines, makes the empty document valid. That follows from the rule for empty alternatives. And a lone CR doesn't end a comment, so `s = "a" # x`, CR, `| "b"` loses its second rule.

## 2027-01-09, a second review, at d64de80
**I found two bugs, both in a program that imports the package.** I found no wrong answer and no panic.

### Bugs
1. **A program that adds the package and parses with it can't be released.**
   - Input: make a project with `stet new app tool`, and remove its sample tests. Run `stet add PATH/TO/THIS/FOLDER local/midparse` there, put README.md's first example in src/main.stet, and run `stet release`. This was with stet 20270105-b000e3838.
   - The right answer: the release is built. SPEC.md asks for "a package that other programs import", and these are README.md's own steps.
   - What it did: `release: FAILED: the claim at deps/local.midparse/src/cutting.stet:36 isn't proved`, since "a list at midparse.stet:298 may not fit ordinary code's limits". The caller's `stet prove` fails too, even with `--thorough`, as does a release of a caller with `--lib js` or `--lib wasm`. A caller of `parse_graded`, such as the demo with its import changed, also fails at midparse.stet:341, on `found.is_at(placement)`.
   - What passes, and so hides it: the package's own `stet release`, a release of the demo from inside the package, and the caller's `stet build` and `stet prove deps`. A caller that only makes a Grammar is released. README.md's example fails in the same way with the package at adaa3bb, before placements.
2. **In a JavaScript build, printing a reading takes quadratic time, and so minutes for a long fragment.**
   - Input: a caller with an `export fn` that parses 80,000 of `number ,` under TICKET.md's JSON grammar, and returns `"{reading}".size`. Build it with `stet build FILE --lib js -o DIR`, and call it from node 22.
   - The right answer: 2,160,010, in about 2 seconds. The same call takes 1.5 s without the printing, and 0.2 s with it under `--lib wasm`. README.md says that time grows in step with a fragment of JSON.
   - What it did: it gave that answer after 191 s. It took 2.7 s for 20,000 tokens, 11 s for 40,000 and 44 s for 80,000. Printing a Graded is slow in the same way.

### Gaps for the owner to decide
The first review's six still stand, since no code has changed.

7. **More right-recursive lists are quadratic than README.md names.** It names those whose rule can go on after the recursion, and neither of these can. Both are within its general worst case, so I haven't called them bugs. Written as left-recursive lists, both are graded in 50 ms and 20 MB.
   - A grammar like TeX's, which is unambiguous and LL(1): `math = | atom math` and `atom = "x" | "frac" atom atom | "{" math "}"`. With no placement, `parse` takes 24 s and 5.9 GB for 16,000 of `x`. At the document's start, it takes 12 ms.
   - An optional semicolon beside an empty statement: `block = | stat block` and `stat = "x" | "x" ";" | ";"`. For 8,000 of `x ;` as a whole document, `parse` takes 15 s and 5.9 GB, and `parse_graded` takes 70 s. RFC 8259's JSON grammar, a character at a time and with right-recursive lists, does the same on 48 KB of `[1] , [1] , …`, though not on JSON that's indented as usual.
8. **An operator whose quotes were forgotten can give another grammar, without a warning.** `assign = name = value` is read as an empty `assign` and one more rule for `name`. `e = t || t` is read as three rules, one of them empty.

### What I tried
- 32,000 fragments of 15 to 48 tokens, which is longer than the tests' models or the first review's reach, against a new model. The random grammars were rich in lists and chains, and all four placements were used. It compared acceptance, `at`, the example's size, `has_others`, and the grades and rivals' sizes of 1.5 million nodes, some of them in rivals. None differed.
- TICKET.md's third rule, against adaa3bb. With no placement, 32,000 fragments got the same readings, examples, grades and rivals, even among ties. A million tokens of JSON and 200,000 short calls took the same memory, and the same time within this machine's noise.
- 8,000 of the random fragments in JavaScript and WebAssembly builds, which gave the native build's answers.
- Grammars as people write them: JSON by characters, LL(1) expressions, CSV, and statements like Lua's.
- Empty and odd names and tokens through `Grammar.new`, the smallest limits on `max_tree_size`, and bytes that aren't UTF-8 in the demo. Also 2,000 tasks that shared one Grammar and one Graded, and seven ways to change one of those from outside, which were all refused.
