# midparse
midparse is a Stet package that parses a piece of a document whose beginning and end are missing, such as a search result, a diff hunk or a selection. You give it a context-free grammar and the tokens of that piece, which this page calls the *fragment*. It tells you whether some valid document could have the fragment in it.

If one could, you get a *reading*, which is one way to parse the fragment, with an example of what could come before and after it. If none could, you get the first token that no surroundings could explain. The package can also say which parts of a reading hold whatever surrounds the fragment, and you can tell it that the fragment starts or ends its document.

## Parsing a fragment
Make a program and add the package to it:
```sh
stet new app tool empty
cd app
stet add PATH/TO/THIS/FOLDER local/midparse
```
Put this example in src/main.stet, and run it with `stet run src/main.stet`. The later examples run in the same way.
```stet
import local/midparse { Grammar }

const sums = """
  sum  = term | sum "+" term
  term = "n" | "(" sum ")"
  """

fn main() {
  grammar = Grammar.from_text(sums)
  match grammar.parse(["n", ")", "+", "(", "n", "+"]) {
    :accepted(reading) => {
      Console.print("{reading}")
      Console.print("{reading.prefix.join(" ")} ... {reading.suffix.join(" ")}")
    }
    :rejected(rejection) => Console.print("token {rejection.at} can't be there")
  }
}
```
```text
sum(... sum(... term(... sum(term("n")) ")")) "+" term("(" sum(sum(term("n")) "+" ...) ...) ...)
( ... n )
```
The grammar's quoted words are tokens. The names that it defines, `sum` and `term`, are *constructs*, and each alternative is one *rule* for its construct.

The first line of the output is the reading's tree. Each node is a construct, with its children in parentheses. A node is *open* on a side if some of its tokens lie beyond that edge of the fragment, and it's printed with `...` there. So `term(... sum(term("n")) ")")` is a term whose opening bracket came before the fragment. A node that's open on neither side, such as `sum(term("n"))`, is *complete*.

The second line is the example, with dots in place of the fragment. The *prefix* `(` and the *suffix* `n )` make it the valid document `( n ) + ( n + n )`.

The package has no lexer. Pass each token's kind, exactly as the grammar spells it, and use the indexes in the answer to find your own tokens.

To try fragments of a small programming language, run `stet build demo/main.stet -o tmp/demo` in this folder, and then `tmp/demo 'x ; } y = ('`.

### What you get back
`parse` returns a reading that needs the fewest tokens around it, so a whole document needs none.

| In a Reading | What it is |
|-|-|
| `nodes` | This is a tree whose root, `nodes[0]`, is the smallest construct that holds the fragment. It leaves out what lies outside the fragment, so it's empty if the fragment is. Each Node has its `name`, `rule`, `start`, `end` and `children`, and the symbols that are `missing_before` and `missing_after` them. |
| `complete_subtrees()` | These are the largest complete nodes, from left to right, as indexes into `nodes`. |
| `open_left()`, `open_right()` | These are the nodes that are open on each side, from the outermost in. |
| `has_others` | This says whether the fragment could have another tree, in this document or any other. That's common at the edges, since `n` could be all of a sum or just its start. |
| `prefix`, `tokens`, `suffix` | These are the three parts of an example document. |

A Rejection has `at`, the index of the first bad token, and `before`, a reading of the tokens before it.

## Writing a grammar
Any context-free grammar will do, even one that's ambiguous, left-recursive or cyclic, or has empty rules. A token and a construct may share a name. Make a Grammar once, and use it for many fragments.
- `Grammar.from_text(text)` reads definitions like those above. The first one defines the start symbol, which is the construct that a whole document has to be. Tokens go in double or single quotes, with no escapes. An alternative with nothing in it matches no tokens, and `#` starts a comment. Names have ASCII letters, digits, `_` and `-`. A line ends with LF, CR LF or a lone CR, and a quote has to be closed on its line. An error gives its line and its column, which counts characters.
- `Grammar.new(rules, start)` takes the rules as data, such as `Rule { name: "term", body: [:token("n")] }`. A token can then hold any text. `midparse.read_rules(text)` turns definitions into such rules.

Both calls refuse a grammar that uses an undefined name, has no documents, or is over the size limit that's under "Costs and limits".

So that a token's forgotten quotes don't silently give another grammar, a text has to keep to two rules of layout, outside its quotes and comments:
- A definition's name must be the first thing on its line, apart from blanks, so `stmt = "let" name = value` is refused at `name`. The `=` may be on a later line.
- Two bars must have something between them, so `e = t | e || t` is refused at the first of the two. `| |` is an empty alternative. So is a bar before the first alternative, even if each has its own line.

Those rules can't catch every slip. If a token loses its quotes, these things can still happen:
- `|` separates two alternatives, as in `e = t | e | t`.
- `#` starts a comment, which hides the rest of its line.
- `=` starts a definition if it follows a name that begins a line, as when a long rule goes on with `name = value`.
- A word, or `-`, is the construct of that name if there is one.

## Grades and rivals
Most fragments have other readings, so `has_others` doesn't say what to trust. `parse_graded` returns the same reading or rejection as `parse`, with a *grade* for each node, which says whether every reading has that node. If some reading doesn't, you can ask for one, which is called the node's *rival*.
```stet
import local/midparse { Grammar }

const sums = """
  sum  = term | sum "+" term
  term = "n" | "(" sum ")"
  """

fn main() {
  grammar = Grammar.from_text(sums)
  :accepted(graded) = grammar.parse_graded(["n", ")", "+", "(", "n", "+"]) else return
  Console.print("{graded}")
  for id in graded.certain_subtrees() {
    node = graded.reading.nodes[id]
    Console.print("{node.name} at {node.start}..{node.end} is certain")
  }

  if graded.grades.find(:guessed) is some(id) and graded.rival(id) is some(rival) {
    Console.print("{rival.reading.prefix.join(" ")} ... {rival.reading.suffix.join(" ")}")
  }
}
```
```text
sum(... sum~(... term(... sum?(term("n")) ")")) "+" term("(" sum(sum(term("n")) "+" ...) ...) ...)
term at 0..1 is certain
sum at 4..5 is certain
( n + ... n )
```
The tree is the same as before, with a mark on each node that isn't certain. The first `n` is always a term, but it's only a guess that it's a sum. The last line is the example of that node's rival, and after `( n +` the `n` isn't a sum.

Two nodes *match* if they have the same name, cover the same tokens and are open on the same sides.

| Grade | Printed as | What it means | Its rival |
|-|-|-|-|
| `:certain` | `sum` | Every reading has a matching node with the same rule. | It has none. |
| `:name_certain` | `sum~` | Every reading has a matching node, but some have none with that rule. | It has no matching node with that rule. |
| `:guessed` | `sum?` | Some reading has no matching node. | It has no matching node. |

| In a Graded | What it is |
|-|-|
| `reading` | This is the Reading. |
| `grades` | This has a grade for each of its nodes, or none for one that covers no tokens. |
| `certain_subtrees()` | These are the largest complete nodes that are certain and have no guessed or name-certain node inside, from left to right, as indexes into `reading.nodes`. |
| `rival(id)` | This is that node's rival, which is a Graded too. Of the readings that qualify, it's one that needs the fewest tokens around it. It prints as the same tree if its rule differs only in the symbols that are cut off. |

Only the package can make or change a Graded, and one still gives its rivals after you've let go of the Grammar. A GradedRejection has `at` and `before`, which is graded as a fragment in its own right.

## At the start or the end of a document
A hunk may be at the top or the bottom of its file. To say so, give `parse` or `parse_graded` a Placement, with `starts_document`, `ends_document` or both. A fragment that does both is a whole document.
```stet
import local/midparse { Grammar, Placement }

const sums = """
  sum  = term | sum "+" term
  term = "n" | "(" sum ")"
  """

fn main() {
  grammar = Grammar.from_text(sums)
  for placement in [Placement { starts_document: true }, Placement { ends_document: true }] {
    :accepted(graded) = grammar.parse_graded(["n", "+", "n"], placement) else continue
    Console.print("{graded}")
  }

  cut_short = ["(", "n", "+"]
  whole = Placement { starts_document: true, ends_document: true }
  if grammar.parse(cut_short, whole) is :rejected(rejection) {
    match cut_short.get(rejection.at) {
      some(token) => Console.print("{token} can't be there")
      none => Console.print("it stops too soon, and needs {rejection.before.suffix.join(" ")}")
    }
  }
}
```
```text
sum(sum(term("n")) "+" term("n"))
sum?(sum?(term("n")) "+" term("n"))
it stops too soon, and needs n )
```
At the start, both sums are certain. At the end they're guessed, since another `n +` could come first.

Only the documents that have the fragment where you said count, for the shortest example, `has_others`, grades, rivals and their rivals. At the start, the prefix is empty and no node is open on the left, and likewise at the end. The root is still the smallest construct that holds the fragment.

**A rejection's `at` isn't always the index of a token.** If more text would explain every token, but the document is said to end there, then `at` is the fragment's size. A rejection's `before` starts the document if the fragment does, but is never held to end it, so its suffix shows how the text could have gone on.

The empty fragment is accepted, unless it's said to be a whole document and the grammar has no empty one. Its example is a shortest document, which is its suffix if it starts the document, and otherwise its prefix.

## Costs and limits
### Parsing
The package uses Earley's algorithm. With a grammar like JSON's, time and memory grow in step with the fragment, and a million tokens take 0.3 to 2 seconds and 0.5 to 1.6 GB, depending on how deeply they nest. At worst, as with `e = e "+" e | "n"`, time is cubic and memory is quadratic: 1,000 tokens take 0.3 seconds, and 4,000 take 21.

**Write long lists left-recursively,** as in `items = item | items "," item`. Many right-recursive lists take quadratic time and memory, even in a grammar that's unambiguous or LL(1). These are only examples:

| Grammar | Fragment | `parse` takes |
|-|-|-|
| `list = "a" \| "a" list end`, where `end` is always empty | 8,000 of `a`, as a whole document | 13 s and 3.7 GB |
| `s = "x" \| "if" s \| "if" s "else" s` | 8,000 of `if x else`, and then `x` | 4 s and 1.5 GB |
| `math = \| atom math` and `atom = "x" \| "frac" atom atom \| "{" math "}"` | 16,000 of `x` | 24 s and 5.9 GB |
| `block = \| stat block` and `stat = "x" \| "x" ";" \| ";"` | 8,000 of `x ;`, as a whole document | 15 s and 5.9 GB, and grading takes 70 s |

As little as 48 KB of JSON can be as slow, if it's read a character at a time with right-recursive lists. Written left-recursively, the last two in the table are graded in 50 ms and 20 MB.

Saying where a fragment is usually costs about as much as not saying. For a few tokens under tens of thousands of rules, it can cost twice as much.

### Grading
With a grammar like JSON's, `parse_graded` takes about 2 to 6 times as long as `parse`, and `rival` 1 to 2 times, so a million tokens are graded in 3 to 6 seconds and 0.7 to 1.5 GB. Other grammars can cost 100 times a parse or more:
- With 20,000 rules, grading two tokens or finding a rival takes a few milliseconds, which is 20 to 40 times a parse. It's thousands of times if few of those rules can start the document and the fragment is said to.
- Grading an ambiguous list costs more for each rule in a chain above it, such as `a = b` and `b = c`. It takes about 10 times a parse under 3 such rules, 21 times under 15, and 50 to 110 times under 100. There, 3,000 tokens are parsed in 1 second and graded in 97.

### Keeping grammars and answers
A Graded shares its grammar's memory, so keeping one costs only its fragment and its example. That sharing has two costs. Making a Grammar copies its rules once, which takes about 1 ms for 20,000 rules. And a Grammar can't be a `const`, since it counts the graded readings that share it, though its text or its rules can.

### Input that you don't trust
`parse` sets no limit of its own and can run out of memory, so limit the size of a stranger's fragment.

Examples are made of each construct's shortest text. So a grammar is refused if one of those has a tree of over a million nodes, and the argument `max_tree_size` changes that limit. A construct that's in no document can be any size.

That limit is for each construct, and not for a whole example, so it doesn't make a stranger's grammar safe. One of 2 KB can make a single token's example take 1.2 GB, and one of 4 KB can fill memory. A rival's example has no limit either, and can fill memory where the reading's own is short.

## What's proved, and what's only tested
In short, it's proved that no fragment is wrongly rejected. Each example is checked on every call, and it's proved that a reading is then true of its example. It's only tested that the example is the shortest, that `has_others` is right, and that the grades are right.

The proofs cover every grammar, fragment and placement, but only calls that return. Nothing proves that a call ends, or that it doesn't panic. They rest on the definitions of a valid document (src/derivation.stet) and of a parse tree (src/parses.stet), which use the grammar's `rules` as they were given. Below, a document counts only if it has the fragment where the caller said.

**These are proved,** with no check at run time:
- No contiguous piece of a valid document is rejected.
- A rejection never comes too early: no text could explain the tokens up to and including the reported one, even if the document went on. The end is reported in place of a token only if the fragment was said to end the document, and can't.
- `Grammar.new` says that a name is undefined, or that a grammar has no documents, only if that's so.
- `parse_graded` returns the same reading or rejection as `parse`. A node has a grade exactly when it covers some tokens.
- `certain_subtrees()` agrees with the grades, and is in order.
- `rival` returns a reading for each guessed or name-certain node, and for no other. That reading has the same tokens and placement, and says that other readings exist.

**These are checked on every call.** The checks are proved right, and it's proved that `parse`, `parse_graded` and `rival` return nothing that hasn't passed them. If the parser had a bug here, it would panic.
- The prefix, the fragment and the suffix form a valid document. The prefix is empty if the fragment starts the document, and the suffix is empty if it ends it. So a fragment is accepted only if some valid document has it.
- A rejection never comes too late: the tokens before the reported one have such an example too. It may have a suffix, even if the fragment was said to end the document.
- A guessed node's rival has no matching node, and a name-certain node's rival has none with its rule.

**These are proved of every reading** that passes those checks, including a rejection's and a rival:
- Unless the fragment is empty, the nodes form one tree, which is the fragment's part of a parse of the example. The root is the smallest construct in that parse that holds the fragment.
- A node is open on a side exactly when its construct has tokens beyond that edge of the fragment. So none is open at the document's start or end.
- Every index is in range. Each node's missing symbols and children spell out its rule, and its children cover its tokens in order.
- `complete_subtrees()` lists the largest complete nodes, from left to right. `open_left()` and `open_right()` list the nodes that are open on that side, with parents before their children.

**These are only tested,** against slow models, on random grammars and fragments, in each placement:
- `parse` does return, so the checks above never fail.
- `parse` gives an example with the fewest tokens.
- `has_others` is true exactly when there's another reading.
- The grades are right. In particular, it's only tested that a certain or name-certain node is in every reading.
- `rival` does return, and no reading that qualifies needs fewer tokens.
- A grammar is refused if it has an undefined name, no documents or a construct that's over `max_tree_size`, and is otherwise accepted.
- A grammar's text is read as the rules that it was written from, and a reading prints as its tree, with its grades if it has them.

The models are given up to 12 constructs, 8 kinds of token, 7 symbols in a rule and 14 tokens in a fragment. No model checks that a longer fragment has the shortest example, or the other readings that it's said to have. Instead, pieces of up to 200 tokens are cut from generated trees. Their certain and name-certain nodes have to be in those trees, and so does the whole of a reading that's said to be the only one. The example's size, `has_others` and those nodes also have to stay the same when the grammar and the piece are written backward, and the example has to stay the same size when one of its tokens is moved into the piece. The starts, the ends and the whole of such documents are checked in the same ways.

Errors in a grammar's text are tested by examples, and the line endings and the two rules of layout by random texts too. Time and memory are only tested, on fragments of up to 400,000 tokens or 200,000 levels, and on half that with grades. The tests also release this page's examples from another project, and compare what they print.

## Working on the package
Run `stet test` as you work. A change has to pass `stet prove --thorough` and `stet test --thorough --scripts`. NOTES.md lists the rules that must always hold.

Start with midparse.stet, which has the calls and what's claimed of each. The rest of the source is in src/.

| To see | Read |
|-|-|
| The types that callers get | rules, placement, reading and grades. The last two list their largest nodes by subtrees. |
| How a grammar is prepared | notation reads its text, and numbered numbers its names. tables lays out its rules, with what shortest, contexts and empties find. |
| How a fragment is parsed | parser runs the steps. chart and its parts in chart/ are Earley's algorithm, with layout for its positions and frame for a placement. example makes a document from the chart, derivation checks that, and cutting takes the fragment's tree out of it. |
| How it's graded | grader uses spines to find what's in every reading, and bans a stretch to find a rival. |
| What the claims mean | derivation, parses, shape and validity define their terms. |
| Why they're true | closure, unfolding and the parts in proofs/ have the lemmas. |

A .tests file beside a module tests that module, and midparse.tests has the basic cases for `parse`. The other tests are in test/.

| Folder | What goes in it |
|-|-|
| test/by_hand/ | These tests have cases whose answers were worked out by hand. |
| test/generated/ | These tests draw random grammars and fragments. |
| test/models/ | These are slow, plain models of the right answers. They never share code with the parser. |
| test/helpers/ | These are the grammars, generators and checks that several tests use. |
| test/ itself | These are scripts, for what only a built program shows: speed, memory, JavaScript and a caller's release. |
| callers/ | These are the programs that the shell scripts build. |
