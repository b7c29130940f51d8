// Grades and rivals, on fragments whose answers were worked out by hand.

import midparse { Grade, Graded, Grammar }
import tasks
import ../helpers/answers { around, count_around, graded, graded_outline, graded_rejection }
import ../helpers/samples { at_end, at_start, right_list, whole }

const blocks = """
  block = "\{" stmts "}"
  stmts = | stmts stmt
  stmt  = "x" ";" | "if" "(" "x" ")" block | "while" "(" "x" ")" block
  """

const ambiguous = `e = e "+" e | "n" | "(" e ")"`
const twice = "s = '(' t ')'\nt = 'x' | 'x'"
const cyclic = "s = '(' t ')'\nt = u | 'x'\nu = t"

test "a guessed node's name is followed by ?, and a name-certain one's by ~" {
  expect graded_outline(samples.sums, "n ) + ( n +")
    == `sum(... sum~(... term(... sum?(term("n")) ")")) "+" `
      + `term("(" sum(sum(term("n")) "+" ...) ...) ...)`
  expect graded_outline(samples.left_json, "number , string")
    == `items?(items?(value("number")) "," value?("string"))`
}

test "a node that covers no tokens has no grade" {
  found = graded(blocks, ") \{ }")
  expect "{found}" == `stmt~(... ")" block("{" stmts() "}"))`
  expect found.grades == [:name_certain, :certain, none]
  expect graded(samples.sums, "").grades.is_empty() and graded_outline(samples.sums, "") == ""
}

test "in an ambiguous grammar, only the grouping is guessed" {
  found = graded(ambiguous, "( n + n + n )")
  for id, node in found.reading.nodes {
    expect found.grades[id] == if node.end - node.start == 3 { :guessed } else { :certain }
  }

  expect found.grades.count(grade => grade == :guessed) == 1
}

test "a rule that's written twice is name-certain, but a cycle takes nothing away" {
  expect graded_outline(twice, "( x )") == `s("(" t~("x") ")")`
  expect graded_outline(cyclic, "( x )") == `s("(" t("x") ")")`
  expect graded(cyclic, "( x )").reading.has_others
}

test "a list that could go on is guessed until it's closed" {
  expect graded_outline(right_list, "x , x , x") == `l?("x" "," l?("x" "," l?("x")))`
  expect graded_outline(right_list, "x , x , x ]") == `s(... l("x" "," l("x" "," l("x"))) "]")`
}

test "a node doesn't match one that's open on another side" {
  expect graded_outline("s = sign 'n'\nsign = | '-'", "n") == `s?(sign() "n")`
  expect graded_outline("s = 'n' unit\nunit = | 'm'", "n") == `s?("n" unit())`
}

test "a construct above another reading's root doesn't match" {
  expect graded_outline("s = 'a' | t\nt = 'a' 'b' | 'a'", "a") == `s?("a")`
  expect graded_outline("s = 'a' | t\nt = 'a'", "a") == `s?("a")`
}

test "the tokens before a rejected one are graded as a fragment in their own right" {
  tokens = "n + ( n ) ) (".words().list()
  expect Grammar.from_text(samples.sums).parse_graded(tokens) is :rejected(rejection)
    and rejection.at == 6
    and "{rejection.before}"
      == `term(... sum?(sum?(term("n")) "+" term("(" sum(term("n")) ")")) ")")`
    and listed(rejection.before) == "term 0..1, term 2..5"
}

test "a rejected first token leaves nothing to grade" {
  expect Grammar.from_text(samples.sums).parse_graded(["oops"]) is :rejected(rejection)
    and rejection.at == 0
    and rejection.before.grades.is_empty()
}

fn listed(found: Graded) -> Text {
  nodes = found.certain_subtrees().map(id => found.reading.nodes[id])
  nodes.map(node => "{node.name} {node.start}..{node.end}").join(", ")
}

fn certain_subtrees(grammar: Str, fragment: Str) -> Text { listed(graded(grammar, fragment)) }

test certain_subtrees {
  samples.sums, "n ) + ( n +"          => "term 0..1, sum 4..5"
  samples.sums, ""                     => ""
  samples.left_json, "number , string" => "value 0..1"
  blocks, ") \{ }"                     => "block 1..3"
  ambiguous, "( n + n + n )"           => "e 1..2, e 3..4, e 5..6"
  twice, "( x )"                       => ""
  cyclic, "( x )"                      => "s 0..3"
  right_list, "x , x , x"              => ""
  right_list, "x , x , x ]"            => "l 0..5"
  "s = 'a' e 'b' 'c'\ne =", "a b"      => ""
}

fn rival_of(found: Graded, id: Size) -> Graded { found.rival(id) else panic("it has no rival") }

fn first_with(found: Graded, grade: Grade) -> Size {
  found.grades.find(grade) else panic("no node has that grade")
}

test "a rival has its own prefix and suffix, and a certain node has no rival" {
  found = graded(samples.sums, "n ) + ( n +")
  expect around(rival_of(found, first_with(found, :guessed)).reading) == ("( n +", "n )")
  expect around(rival_of(found, first_with(found, :name_certain)).reading) == ("n + (", "n )")
  expect found.rival(0) is none
}

test "a rival is graded, and its nodes have rivals in turn" {
  found = graded(samples.left_json, "number , string")
  expect count_around(rival_of(found, 0).reading) == 4

  last = found.reading.nodes.find_where(node => node.start == 2) else panic("it has no node")
  rival = rival_of(found, last)
  expect count_around(rival.reading) == 6 and rival.reading.has_others
  expect "{rival}"
    == `members?(... members?(... member?(... value("number"))) "," member?("string" ...) ...)`
  expect around(rival_of(rival, 0).reading) == ("[", "]")
}

test "a name-certain node's rival uses another rule, and an empty node has no rival" {
  found = graded(blocks, ") \{ }")
  expect [around(found.reading), around(rival_of(found, 0).reading)].sorted()
    == [("\{ if ( x", "}"), ("\{ while ( x", "}")]
  expect found.reading.nodes[2].name == "stmts" and found.rival(2) is none
}

test "a rival can be another parse of the same document" {
  found = graded(ambiguous, "( n + n + n )")
  rival = rival_of(found, first_with(found, :guessed))
  expect around(rival.reading) == ("", "")
  expect ["{found}", "{rival}"].sorted() == [
    `e("(" e(e("n") "+" e?(e("n") "+" e("n"))) ")")`,
    `e("(" e(e?(e("n") "+" e("n")) "+" e("n")) ")")`,
  ]
}

test "a rival may need tokens where the shortest text has none" {
  found = graded("s = sign 'n'\nsign = | '-' '-' '-' | '+' '+'", "n")
  expect "{rival_of(found, 0)}" == `s?(... "n")`
    and around(rival_of(found, 0).reading) == ("+ +", "")
}

test "a node in the middle of a right-recursive list has a rival" {
  found =
    graded("s = '[' l ']'\nl = 'x' | 'x' l | 'y' l | 'y' 'z' 'x' l | 'z' l", "[ x x y z x x ]")
  for id, node in found.reading.nodes {
    is_guessed = node.start == 4 or node.start == 5
    expect (found.grades[id] == :guessed) == is_guessed
    expect (found.rival(id) is not none) == (is_guessed or node.start == 3)
  }
}

test "the tokens before a rejected one have rivals of their own" {
  rejection = graded_rejection(samples.sums, "n + ( n ) ) (")
  rival = rival_of(rejection.before, first_with(rejection.before, :guessed))
  expect rival.reading.tokens.join(" ") == "n + ( n ) )" and around(rival.reading) == ("( n +", "")
}

test "a sum is certain at the start of a document, and guessed at the end" {
  first = graded(samples.sums, "n + n", each(at_start, whole))
  expect "{first}" == `sum(sum(term("n")) "+" term("n"))`
  expect around(first.reading) == ("", "") and not first.reading.has_others
  expect first.certain_subtrees() == [0]

  last = graded(samples.sums, "n + n", at_end)
  expect "{last}" == `sum?(sum?(term("n")) "+" term("n"))`
  expect around(rival_of(last, 0).reading) == ("n +", "")
}

test "a fragment at the start can still be open on the right" {
  found = graded(samples.sums, "n + ( n", at_start)
  expect "{found}" == `sum(sum(term("n")) "+" term("(" sum(term("n")) ...) ...)`
  expect around(found.reading) == ("", ")") and found.reading.has_others
  expect listed(found) == "sum 0..1, sum 3..4"
}

test "a string at the end of a document can't be a member's name" {
  expect graded_outline(samples.left_json, "string") == `value?("string")`
  found = graded(samples.left_json, "string", at_end)
  expect "{found}" == `value("string")` and not found.reading.has_others
}

test "one grammar serves each placement in turn, and a rival's rivals keep to it" {
  grammar = Grammar.from_text("file = 'let' 'us' body | body '.'\nbody = 'x' | body 'x'")
  expect grammar.parse_graded(["x", "x"], at_start) is :accepted(first)
    and "{first}" == `body(body("x") "x")`
    and around(first.reading) == ("", ".")
    and not first.reading.has_others

  :accepted(last) = grammar.parse_graded(["x", "x"], at_end) else panic("it was rejected")
  expect "{last}" == `body?(body?("x") "x")` and around(last.reading) == ("let us", "")
  expect around(rival_of(last, 0).reading) == ("let us x", "")
  expect around(rival_of(rival_of(last, 0), 0).reading) == ("let us", "")

  expect grammar.parse_graded(["x", "x"]) is :accepted(found)
    and "{found}" == `body?(body?("x") "x")`
    and around(found.reading) == ("", ".")
}

test "the tokens before a rejected one are graded at the start, but not at the end" {
  json = Grammar.from_text(samples.left_json)
  expect json.parse_graded(["string", ":", "number"], at_start) is :rejected(first)
    and first.at == 1
    and "{first.before}" == `value("string")`
  expect json.parse_graded(["string", "oops"], at_end) is :rejected(last)
    and last.at == 1
    and "{last.before}" == `value?("string")`
}

test "tasks can share a grammar, and a graded reading whose grammar is gone" {
  grammar = Grammar.from_text(samples.sums)
  kept = graded(samples.sums, "n + n")
  expected = "{kept} {kept.rival(0) else panic("the root is guessed")}"

  printed = tasks.map(List.filled(20, 0), _ => {
    :accepted(found) = grammar.parse_graded(["n", "+", "n"]) else panic("it's a document")
    _ = tasks.sleep(1ms)
    "{found} {kept.rival(0) else panic("the root is guessed")}"
  })

  expect printed == List.filled(20, expected)
}

test "a token that's a double quote prints in single ones" {
  grammar = `s = '"' "x" '"'`
  pair = graded(grammar, `" x`)
  expect "{pair.reading}" == `s('"' "x" ...)` and around(pair.reading) == ("", `"`)

  quote = graded(grammar, `"`)
  expect "{quote}" == `s?('"' ...)`
  expect "{rival_of(quote, 0)}" == `s?(... '"')`
    and around(rival_of(quote, 0).reading) == (`" x`, "")
}

test "a fragment that stops too soon is graded as text that goes on, and so are its rivals" {
  rejection = graded_rejection(samples.sums, "n +", at_end)
  expect rejection.at == 2 and "{rejection.before}" == `sum?(sum?(term("n")) "+" ...)`
  expect around(rejection.before.reading) == ("", "n")

  rival = rival_of(rejection.before, 0)
  expect "{rival}" == `sum?(... sum?(... term("n")) "+" ...)`
    and around(rival.reading) == ("n +", "n")
}
