// Grades, on fragments whose answers were worked out by hand.

import midparse { Graded, Grammar }
import ./samples

const blocks = """
  block = "\{" stmts "}"
  stmts = | stmts stmt
  stmt  = "x" ";" | "if" "(" "x" ")" block | "while" "(" "x" ")" block
  """

const ambiguous = `e = e "+" e | "n" | "(" e ")"`
const twice = `s = "(" t ")"  t = "x" | "x"`
const cyclic = `s = "(" t ")"  t = u | "x"  u = t`
const right_list = `s = "[" l "]"  l = "x" | "x" "," l`

fn graded(grammar: Str, fragment: Str) -> Graded {
  :accepted(found) = Grammar.from_text(grammar).parse_graded(fragment.words().list())
    else panic("the fragment was rejected")

  found
}

fn outline(grammar: Str, fragment: Str) -> Text { "{graded(grammar, fragment)}" }

test "a guessed node's name is followed by ?, and a name-certain one's by ~" {
  expect outline(samples.sums, "n ) + ( n +")
    == `sum(... sum~(... term(... sum?(term("n")) ")")) "+" `
      + `term("(" sum(sum(term("n")) "+" ...) ...) ...)`
  expect outline(samples.left_json, "number , string")
    == `items?(items?(value("number")) "," value?("string"))`
}

test "a node that covers no tokens has no grade" {
  found = graded(blocks, ") \{ }")
  expect "{found}" == `stmt~(... ")" block("{" stmts() "}"))`
  expect found.grades == [:name_certain, :certain, none]
  expect graded(samples.sums, "").grades.is_empty() and outline(samples.sums, "") == ""
}

test "in an ambiguous grammar, only the grouping is guessed" {
  found = graded(ambiguous, "( n + n + n )")
  for id, node in found.reading.nodes {
    expect found.grades[id] == if node.end - node.start == 3 { :guessed } else { :certain }
  }

  expect found.grades.count(grade => grade == :guessed) == 1
}

test "a rule that's written twice is name-certain, but a cycle takes nothing away" {
  expect outline(twice, "( x )") == `s("(" t~("x") ")")`
  expect outline(cyclic, "( x )") == `s("(" t("x") ")")`
  expect graded(cyclic, "( x )").reading.has_others
}

test "a list that could go on is guessed until it's closed" {
  expect outline(right_list, "x , x , x") == `l?("x" "," l?("x" "," l?("x")))`
  expect outline(right_list, "x , x , x ]") == `s(... l("x" "," l("x" "," l("x"))) "]")`
}

test "a node doesn't match one that's open on another side" {
  expect outline(`s = sign "n"  sign = | "-"`, "n") == `s?(sign() "n")`
  expect outline(`s = "n" unit  unit = | "m"`, "n") == `s?("n" unit())`
}

test "a construct above another reading's root doesn't match" {
  expect outline(`s = "a" | t  t = "a" "b" | "a"`, "a") == `s?("a")`
  expect outline(`s = "a" | t  t = "a"`, "a") == `s?("a")`
}

test "the tokens before a rejected one are graded as a fragment in their own right" {
  tokens = "n + ( n ) ) (".words().list()
  expect Grammar.from_text(samples.sums).parse_graded(tokens) is :rejected(rejection)
    and rejection.at == 6
    and "{rejection.before}"
      == `term(... sum?(sum?(term("n")) "+" term("(" sum(term("n")) ")")) ")")`
    and listed(rejection.before) == "term 0..1, term 2..5"
}

test "a rejected first token leaves nothing to grade" {
  expect Grammar.from_text(samples.sums).parse_graded(["oops"]) is :rejected(rejection)
    and rejection.at == 0
    and rejection.before.grades.is_empty()
}

fn listed(found: Graded) -> Text {
  nodes = found.certain_subtrees().map(id => found.reading.nodes[id])
  nodes.map(node => "{node.name} {node.start}..{node.end}").join(", ")
}

fn certain_subtrees(grammar: Str, fragment: Str) -> Text { listed(graded(grammar, fragment)) }

test certain_subtrees {
  samples.sums, "n ) + ( n +"          => "term 0..1, sum 4..5"
  samples.sums, ""                     => ""
  samples.left_json, "number , string" => "value 0..1"
  blocks, ") \{ }"                     => "block 1..3"
  ambiguous, "( n + n + n )"           => "e 1..2, e 3..4, e 5..6"
  twice, "( x )"                       => ""
  cyclic, "( x )"                      => "s 0..3"
  right_list, "x , x , x"              => ""
  right_list, "x , x , x ]"            => "l 0..5"
  `s = "a" e "b" "c"  e =`, "a b"      => ""
}
