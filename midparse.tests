import ./test/helpers/answers { around, outline, parse, read, rejected }
import ./test/helpers/samples

fn rejected_at(grammar: Str, fragment: Str) -> Size? {
  if parse(grammar, fragment) is :rejected(rejection) { rejection.at } else { none }
}

test "a reading has complete subtrees, between the rules that are open on either side" {
  found = read(samples.right_json, "number ] , string : \{ } , string :")
  expect "{found}"
    == `members(... members(... members(... member(... value(... array(... `
      + `items(value("number")) "]")))) "," member("string" ":" value(object("{" "}")))) `
      + `"," member("string" ":" ...) ...)`

  expect found.open_left().map(id => found.nodes[id].name)
    == ["members", "members", "members", "member", "value", "array"]
  expect found.open_right().map(id => found.nodes[id].name) == ["members", "member"]

  complete = found.complete_subtrees().map(id => found.nodes[id])
  expect complete.map(node => (node.name, node.start, node.end))
    == [("items", 0, 1), ("member", 3, 7)]
}

test "an open rule says which of its symbols are missing" {
  found = read(samples.right_json, ":")
  expect found.nodes.size == 1 and found.complete_subtrees().is_empty()
  expect found.nodes[0].missing_before == [:token("string")]
  expect found.nodes[0].children == [:token(0)]
  expect found.nodes[0].missing_after == [:construct("value")]
}

test "the root is the smallest construct that holds the fragment" {
  expect outline(samples.right_json, "[ ]") == `array("[" "]")`
  expect outline(samples.arithmetic, "n") == `factor("n")`
  expect read(samples.right_json, "[ ]").complete_subtrees() == [0]
  expect outline(samples.right_json, "") == ""
    and read(samples.right_json, "").complete_subtrees().is_empty()
}

test "an empty construct at the edge belongs to a parent that's complete on that side" {
  expect outline("s = e 'a' e 'b' e\ne = f f\nf =", "a b")
    == `s(e(f() f()) "a" e(f() f()) "b" e(f() f()))`
  expect outline("s = 'x' e 'a' e 'y'\ne =", "a") == `s(... "a" ...)`
  expect outline("s = e t e\nt = 'x' 'a'\ne =", "a") == `t(... "a")`
}

fn has_others(grammar: Str, fragment: Str) -> Bool { read(grammar, fragment).has_others }

test "an ambiguous grammar gives other readings only where it's ambiguous" {
  grammar = "s = '(' e ')'\ne = e '-' e | 'n'"
  expect not has_others(grammar, "( n - n )")
  expect has_others(grammar, "( n - n - n )")
}

test "other surroundings count only if they change the reading" {
  expect not has_others(samples.right_json, "[ number , number ]")
  expect not has_others(samples.right_json, ": number")
  expect has_others(samples.right_json, ",")
  expect has_others(samples.arithmetic, "n + n")  // It could go on with "* n".
}

test "a cycle or an empty construct can give other readings" {
  expect has_others("s = '(' t ')'\nt = t | 'a'", "( a )")
  expect has_others("s = 'a' e 'b'\ne = f | g\nf =\ng =", "a b")
  expect has_others(`s = "a" | "a"`, "a")

  // The "-" could be just outside the fragment, unless it could never be finished.
  expect has_others("s = sign 'n'\nsign = | '-'", "n")
  expect has_others("s = 'n' sign\nsign = minus\nminus = | '-'", "n")
  expect not has_others("s = sign 'n'\nsign = | '-' t\nt = t", "n")
  expect not has_others("s = sign 'n'\nsign = | minus t\nminus = '-'\nt = t", "n")
  expect not has_others("s = '(' sign 'n'\nsign = | '-'", "( n")
}

test "a choice in the middle of a right-recursive list isn't lost" {
  grammar = "s = '(' list ')'\nlist = 'a' rest | 'b' rest | 'b' 'b' rest\nrest = | list"
  expect not has_others(grammar, "( a a b a a )")
  expect has_others(grammar, "( a a b b a a )")
  expect outline(grammar, "a b a") == `list("a" rest(list("b" rest(list("a" rest())))))`
}

test "the example has the fewest tokens that make a document" {
  expect around(read(samples.arithmetic, "n ) * ( n +")) == ("(", "n )")
  expect around(read(samples.arithmetic, "n + n")) == ("", "")
  expect around(read(samples.right_json, "] } , [")) == (`[ { string : [`, "] ]")
  expect around(read(`s = "a" "a" "x" | "x" "b" | "x" "c" "c"`, "x")) == ("", "b")
}

test "the empty fragment's example is a shortest document" {
  expect around(read(`s = "a" s "b" | "c" "d"`, "")) == ("c d", "")
  expect around(read(`s = "a" s |`, "")) == ("", "")
}

test "a rejection has an example for the tokens before it" {
  rejection = rejected(samples.arithmetic, ") * ( )")
  expect rejection.at == 3
  expect rejection.before.prefix == ["(", "n"] and rejection.before.suffix == ["n", ")"]
}

test "a fragment is rejected at the first token that nothing could explain" {
  expect rejected_at(samples.right_json, "] ] } , string : [ [") is none
  expect rejected_at(samples.right_json, "") is none
  expect rejected_at(samples.right_json, "[ number } ]") == 2
  expect rejected_at(samples.right_json, "number :") == 1
  expect rejected_at(samples.right_json, "number , oops ]") == 2
  expect rejected_at(samples.right_json, "value") == 0

  // The comma could be in an array or an object, until the colon before it rules one out.
  expect rejected_at(samples.right_json, "number , number") is none
  expect rejected_at(samples.right_json, ": number , number") == 3
}

test "nothing comes before the start of a document, or after its end" {
  expect rejected_at(`s = "a" "b"`, "a b a") == 2
  expect rejected_at(`s = "a" "b"`, "b a") == 1
}

test "a rule that's in no document explains nothing" {
  grammar = "s = 'a' | 'b' t | v t\nt = 'c' t\nu = 'd'\nv = 'e'"
  expect rejected_at(grammar, each("b", "c", "d", "e")) == 0
}

test "the notation's marks are tokens when they're quoted" {
  expect outline("  s\n  = 'a' | t\nt = '='", "=") == `t("=")`
  expect outline("e = t | e '||' t # a || b = c\nt = 'n'", "n || n") == `e(e(t("n")) "||" t("n"))`
}

test "bars with a space between them make an empty rule" {
  expect Grammar.from_text(`s = "a" | | "b"`).parse([], samples.whole) is :accepted(_)
}

test "a comment doesn't hide the next line's rule" {
  expect outline("s = 'a' # first{each("\n", "\r\n", "\r")}| 'b'", "b") == `s("b")`
}

// Returns rules by which the shortest s0 has 2^levels tokens.
fn doubling(levels: Size) -> Text {
  List.filled_by(levels, n => "s{n} = s{n + 1} s{n + 1}\n").join("") + "s{levels} = 'a'"
}

test "a grammar whose shortest document would fill memory is refused" {
  expect Grammar.from_text(doubling(80)) fails GrammarError.too_large("s61")
}

test "a construct that's in no document may be any size" {
  // The start symbol doesn't reach it, or does only by a rule that can never be finished.
  rules = each(`s = "x"`, "s = 'x' | s0 t\nt = t")
  grammar = "{rules}\n{doubling(80)}"
  expect outline(grammar, "x") == `s("x")` and rejected_at(grammar, "a") == 0
}

test "a reading that needs too many tokens to count doesn't get in the way of a short one" {
  // Read as a `long`, each x needs 2^43 tokens on one side of the fragment.
  padding = "s0 ".repeat(1 << 13)
  is_before = each(true, false)
  long = if is_before { "{padding} long 'x'" } else { "'x' long {padding}" }
  text = "s = short | long\nshort = | short 'x'\nlong = | {long}\n{doubling(30)}"
  grammar = Grammar.from_text(text, max_tree_size: u32.max_value())
  placement = each(samples.anywhere, if is_before { samples.at_end } else { samples.at_start })

  expect grammar.parse("x ".repeat(10_000).words().list(), placement) is :accepted(found)
    and found.nodes[0].name == "short"
    and found.prefix.is_empty()
    and found.suffix.is_empty()
    and found.has_others
}

fn complaint(grammar: Str) -> Text {
  _ = Grammar.from_text(grammar, max_tree_size: 3) catch e { return "{e}" }
  "none"
}

test complaint {
  `s = t`           => "no rule defines t"
  `s = "a" s`       => "the grammar has no documents, since s can never be finished"
  `s = "a" "b" "c"` => "the shortest s has a tree that's larger than max_tree_size"
  `s = "a" "b"`     => "none"
}

test "a token and a construct can share a name" {
  grammar = `list = "list" | "(" list ")"`
  expect outline(grammar, "list )") == `list(... list("list") ")")`
  expect around(read(grammar, "list )")) == ("(", "") and not has_others(grammar, "list )")
  expect rejected_at(grammar, "list list") == 1
}

test "any construct can be the start symbol, if a rule defines it" {
  grammar = Grammar.new(read_rules(samples.sums), "term")
  expect grammar.parse(["n", "+", "n"]) is :accepted(found)
    and "{found}" == `sum(sum(term("n")) "+" term("n"))`
    and around(found) == ("(", ")")
  expect grammar.parse(["n", "+", "n"], samples.at_start) is :rejected(rejection)
    and rejection.at == 1

  expect Grammar.new([], "s") fails GrammarError.undefined("s")
  expect "{GrammarError.undefined("s")}" == "no rule defines s"
}

test "a token that's given as data is matched exactly, whatever it holds" {
  grammar = Grammar.new([Rule { name: "s", body: [:token(""), :token("a b"), :token("A")] }], "s")
  expect grammar.parse(["", "a b"]) is :accepted(found)
    and "{found}" == `s("" "a b" ...)`
    and found.suffix == ["A"]
  expect grammar.parse(["a", "b"]) is :rejected(split) and split.at == 0
  expect grammar.parse(["a b", "a"]) is :rejected(lowered) and lowered.at == 1
}

test "a - that lost its quotes is a construct" {
  expect complaint("e = t | e - t\nt = \"n\"") == "no rule defines -"
}
