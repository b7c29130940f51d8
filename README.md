# midparse
Parses a piece of a document whose beginning and end are missing, such as a search result, a diff hunk or a selection. Given a context-free grammar and the fragment's tokens, it returns a reading with an example prefix and suffix, or the first token that no surroundings could explain. It can also say which parts of the reading hold whatever surrounds the fragment, and what else the rest could be. A caller who knows that the fragment starts or ends its document can say so.

Add it to a program with `stet add PATH/TO/THIS/FOLDER local/midparse`.

```stet
import local/midparse { Grammar }

fn main() {
  grammar = Grammar.from_text("""
    sum  = term | sum "+" term
    term = "n" | "(" sum ")"
    """)

  match grammar.parse(["n", ")", "+", "(", "n", "+"]) {
    :accepted(reading) => {
      Console.print("{reading}")
      Console.print("{reading.prefix.join(" ")} ... {reading.suffix.join(" ")}")
    }
    :rejected(rejection) => Console.print("token {rejection.at} can't be there")
  }
}
```
```text
sum(... sum(... term(... sum(term("n")) ")")) "+" term("(" sum(sum(term("n")) "+" ...) ...) ...)
( ... n )
```
demo/main.stet explains fragments of a small language. Build it with `stet build demo/main.stet -o tmp/demo`, and try `tmp/demo 'x ; } y = ('`.

## Grammars
Any context-free grammar will do, even one that's ambiguous, left-recursive or cyclic, or has empty rules.
- `Grammar.from_text(text)` reads definitions like those above. The first is the start symbol. Tokens go in double or single quotes, with no escapes. An alternative with nothing in it matches no tokens, and `#` starts a comment. Names have ASCII letters, digits, `_` and `-`. A line ends with LF, CR LF or a lone CR, and a quote has to be closed on its line.
- `Grammar.new(rules, start)` takes the rules as data, such as `Rule { name: "term", body: [:token("n")] }`.

So that a token's forgotten quotes don't silently give another grammar, a text has to keep to two rules, outside its quotes and comments:
- A definition's name must be the first thing on its line, apart from blanks, so `stmt = "let" name = value` is refused at `name`. The `=` may be on a later line.
- Two bars must have something between them, so `e = t | e || t` is refused at the first of the two. `| |` is an empty alternative. So is a bar before the first alternative, even if each has its own line.

They can't catch every slip. Without its quotes:
- `|` separates two alternatives, as in `e = t | e | t`.
- `#` starts a comment, which hides the rest of its line.
- `=` starts a definition if it follows a name that begins a line, as when a long rule goes on with `name = value`.
- A word, or `-`, is the construct of that name if there is one.

Both calls refuse a grammar that uses an undefined name or has no documents. They also refuse one in which a construct's shortest text has a tree of over a million nodes, since examples are made of those. A construct that's in no document can be any size. The argument `max_tree_size` changes that limit. It's for each construct, and doesn't limit a whole example.

Make a Grammar once, when the program runs. It can't be a `const`, since it counts the graded readings that share it, but its text or its rules can.

The package has no lexer. Pass each token's kind, as the grammar spells it, and use the indexes in the answer to find your own tokens.

## Readings
`parse` returns a reading that needs the fewest tokens around it, so a whole document needs none.

| In a Reading | What it is |
|-|-|
| `nodes` | A tree whose root, `nodes[0]`, is the smallest construct that holds the fragment. It's empty if the fragment is. Each Node has its `name`, `rule`, `start`, `end` and `children`, and the symbols that are `missing_before` and `missing_after` them. |
| `complete_subtrees()` | The largest nodes that are wholly inside the fragment, from left to right, as indexes into `nodes`. |
| `open_left()`, `open_right()` | The nodes that each edge cuts through, from the outermost in. |
| `has_others` | Whether the fragment could have another tree, in this document or any other. That's common at the edges, since `n` could be all of a sum or just its start. |
| `prefix`, `tokens`, `suffix` | An example document, in three parts. |

A Rejection has `at`, the index of the first bad token, and `before`, a reading of the tokens before it. If the fragment is said to end its document, `at` can also be its size, as described below.

It uses Earley's algorithm. With a grammar like JSON's, time and memory grow in step with the fragment, and a million tokens take 0.3 to 2 seconds and 0.5 to 1.6 GB, depending on how deeply they nest. At worst, as with `e = e "+" e | "n"`, time is cubic and memory is quadratic: 1,000 tokens take 0.3 seconds, and 4,000 take 21.

**Write long lists left-recursively,** as in `items = item | items "," item`. Many right-recursive lists take quadratic time and memory, even in a grammar that's unambiguous or LL(1). These are only examples:

| Grammar | Fragment | `parse` takes |
|-|-|-|
| `list = "a" \| "a" list end`, where `end` is always empty | 8,000 of `a`, as a whole document | 13 s and 3.7 GB |
| `s = "x" \| "if" s \| "if" s "else" s` | 8,000 of `if x else`, and then `x` | 4 s and 1.5 GB |
| `math = \| atom math` and `atom = "x" \| "frac" atom atom \| "{" math "}"` | 16,000 of `x` | 24 s and 5.9 GB |
| `block = \| stat block` and `stat = "x" \| "x" ";" \| ";"` | 8,000 of `x ;`, as a whole document | 15 s and 5.9 GB, and grading takes 70 s |

JSON can be as slow, if it's read a character at a time with right-recursive lists. Written left-recursively, the last two in the table are graded in 50 ms and 20 MB.

`parse` sets no limit of its own, so limit the size of a stranger's fragment. That isn't enough for a stranger's grammar. One of 2 KB can make a single token's example take 1.2 GB, and one of 4 KB can fill memory.

## Grades and rivals
Most fragments have other readings, so `has_others` doesn't say what to trust. `parse_graded` returns the same reading or rejection as `parse`, with a grade for each node. With the grammar above:

```stet
:accepted(graded) = grammar.parse_graded(["n", ")", "+", "(", "n", "+"]) else return
Console.print("{graded}")
for id in graded.certain_subtrees() {
  node = graded.reading.nodes[id]
  Console.print("{node.name} at {node.start}..{node.end} is certain")
}

if graded.grades.find(:guessed) is some(id) and graded.rival(id) is some(rival) {
  Console.print("{rival.reading.prefix.join(" ")} ... {rival.reading.suffix.join(" ")}")
}
```
```text
sum(... sum~(... term(... sum?(term("n")) ")")) "+" term("(" sum(sum(term("n")) "+" ...) ...) ...)
term at 0..1 is certain
sum at 4..5 is certain
( n + ... n )
```
The first `n` is always a term, but after `( n +` it isn't a sum.

Two nodes match if they have the same name, cover the same tokens and are open on the same sides.

| Grade | Printed as | What it means | Its rival |
|-|-|-|-|
| `:certain` | `sum` | Every reading has a matching node with the same rule. | None |
| `:name_certain` | `sum~` | Every reading has a matching node, but some have none with that rule. | A reading with no matching node of that rule |
| `:guessed` | `sum?` | Some reading has no matching node. | Such a reading |

| In a Graded | What it is |
|-|-|
| `reading` | The Reading. |
| `grades` | A grade for each of its nodes, or none for one that covers no tokens. |
| `certain_subtrees()` | The largest complete nodes that are certain and have no guessed or name-certain node inside, from left to right, as indexes into `reading.nodes`. |
| `rival(id)` | That node's rival, which is a Graded too. Of the readings that qualify, it's one that needs the fewest tokens around it. It prints as the same tree if its rule differs only in the symbols that are cut off. |

Only the package can make or change a Graded. It shares its grammar's memory, so keeping one costs only its fragment and its example, and it still gives its rivals after you've let go of the Grammar. A GradedRejection has `at` and `before`, which is graded as a fragment in its own right.

With a grammar like JSON's, `parse_graded` takes about 2 to 6 times as long as `parse`, and `rival` 1 to 2 times, so a million tokens are graded in 3 to 6 seconds and 0.7 to 1.5 GB. Other grammars can cost far more:
- With 20,000 rules, grading two tokens or finding a rival takes a few milliseconds, which is 20 to 40 times a parse. It's thousands of times if few of those rules can start the document and the fragment is said to.
- Grading an ambiguous list costs more for each rule in a chain above it, such as `a = b` and `b = c`. It takes about 10 times a parse under 3 such rules, 20 times under 15, and 50 to 110 times under 100. There, 3,000 tokens are parsed in 1 second and graded in 97.

A rival's example has no limit either, and can fill memory where the reading's own is short.

## At the start or the end of a document
A hunk may be at the top or the bottom of its file. To say so, give `parse` or `parse_graded` a Placement, with `starts_document`, `ends_document` or both. A fragment that does both is a whole document. With the grammar above, and `import local/midparse { Grammar, Placement }`:

```stet
tokens = ["n", "+", "n"]
for placement in [Placement { starts_document: true }, Placement { ends_document: true }] {
  :accepted(graded) = grammar.parse_graded(tokens, placement) else continue
  Console.print("{graded}")
}

cut_short = ["(", "n", "+"]
whole = Placement { starts_document: true, ends_document: true }
if grammar.parse(cut_short, whole) is :rejected(rejection) {
  match cut_short.get(rejection.at) {
    some(token) => Console.print("{token} can't be there")
    none => Console.print("it stops too soon, and needs {rejection.before.suffix.join(" ")}")
  }
}
```
```text
sum(sum(term("n")) "+" term("n"))
sum?(sum?(term("n")) "+" term("n"))
it stops too soon, and needs n )
```
At the start, both sums are certain. At the end they're guessed, since another `n +` could come first.

Only the documents that have the fragment in that place count, for the shortest example, `has_others`, grades and rivals. At the start, the prefix is empty and no node is open on the left, and likewise at the end. The root is still the smallest construct that holds the fragment. An empty fragment has a shortest document as its suffix if it starts the document, and otherwise as its prefix.

**A rejection's `at` isn't always the index of a token.** If more text would explain every token, but the document is said to end there, then `at` is the fragment's size. A rejection's `before` starts the document if the fragment does, but is never held to end it, so its suffix shows how the text could have gone on.

Saying where a fragment is costs about as much as not saying. For a few tokens under tens of thousands of rules, it can cost twice as much.

## What's proved, and what's tested
The proofs cover every grammar, fragment and placement, but only calls that return. Nothing proves that a call ends, or that it doesn't panic. They rest on the definitions of a valid document (src/derivation.stet) and of a parse tree (src/parses.stet), which use the grammar's `rules` as they were given. Below, a document counts only if it has the fragment where the caller said.

**Proved,** with no check at run time:
- No contiguous piece of a valid document is rejected.
- A rejection never comes too early: no text could explain the tokens up to and including the reported one, even if the document went on. The end is reported in place of a token only if the fragment was said to end the document, and can't.
- `Grammar.new` says that a name is undefined, or that a grammar has no documents, only if that's so.
- `parse_graded` returns the same reading or rejection as `parse`. A node has a grade exactly when it covers some tokens.
- `certain_subtrees()` agrees with the grades, and is in order. That the grades are right is only tested.
- `rival` returns a reading for each guessed or name-certain node, and for no other. That reading has the same tokens and placement, and says that other readings exist.

**Checked on every call.** The checks are proved right, and it's proved that `parse`, `parse_graded` and `rival` return nothing that hasn't passed them. If the parser had a bug here, it would panic.
- The prefix, the fragment and the suffix form a valid document. The prefix is empty if the fragment starts the document, and the suffix is empty if it ends it. So a fragment is accepted only if some valid document has it.
- A rejection never comes too late: the tokens before the reported one have such an example too. It may have a suffix, even if the fragment was said to end the document.
- A guessed node's rival has no matching node, and a name-certain node's rival has none with its rule.

**Proved of every reading** that passes those checks, including a rejection's and a rival:
- Unless the fragment is empty, the nodes form one tree, which is the fragment's part of a parse of the example. The root is the smallest construct in that parse that holds the fragment.
- A node is open on a side exactly when its construct has tokens beyond that edge of the fragment. So none is open at the document's start or end.
- Every index is in range. Each node's missing symbols and children spell out its rule, and its children cover its tokens in order.
- `complete_subtrees()` lists the largest complete nodes, from left to right. `open_left()` and `open_right()` list the nodes that are open on that side, with parents before their children.

**Only tested,** against slow models, on random grammars and fragments, in each placement:
- `parse` does return, so the checks above never fail.
- `parse` gives an example with the fewest tokens.
- `has_others` is true exactly when there's another reading.
- The grades are right. In particular, it's only tested that a certain or name-certain node is in every reading.
- `rival` does return, and no reading that qualifies needs fewer tokens.
- A grammar is refused if it has an undefined name, no documents or a construct that's over `max_tree_size`, and is otherwise accepted.
- A grammar's text is read as the rules that it was written from, and a reading prints as its tree, with its grades if it has them.

Those grammars have up to 12 constructs, 8 tokens and 7 symbols in a rule, and the fragments have up to 14 tokens. Pieces of up to 200 tokens are cut from generated trees, and a piece that's said to have no other readings has to agree with its tree. No model checks that such a long piece has the shortest example, or the others that it's said to have. But both answers have to be the same when the grammar and the piece are written backward, and the example has to stay the same size when one of its tokens is moved into the piece. A long piece's certain and name-certain nodes have to be in the tree that it was cut from, and have to be the same backward. The starts, the ends and the whole of such documents are checked in the same ways.

Random texts have to give the same rules or error with each line ending, and to be refused at the first name or bar that breaks one of the two rules on layout. The other errors for a grammar's text are tested by examples.

test/large.stet tries fragments that are 400,000 tokens long or 200,000 levels deep, and test/large_graded.stet grades ones of half that size, some at a document's start or end. test/kept_readings.stet measures the memory of answers that are kept. test/printing_in_javascript.sh times the printing of long readings in a JavaScript build. test/released_callers.sh releases this page's examples from another project, and a program that makes every call.
