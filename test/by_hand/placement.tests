// Fragments that start or end their document, whose answers were worked out by hand.

import ../helpers/answers { around, read, rejected }
import ../helpers/samples { anywhere, at_end, at_start, left_json, sums, whole }

test "a fragment at the start is rejected where only earlier text could explain it" {
  expect around(read(left_json, "string : number", anywhere)) == ("\{", "}")
  rejection = rejected(left_json, "string : number", at_start)
  expect rejection.at == 1 and "{rejection.before}" == `value("string")`
  expect rejected(sums, "n + n )", at_start).at == 3

  first = rejected(sums, ") + n", at_start)
  expect first.at == 0 and around(first.before) == ("", "n")
}

test "a fragment that only stops too soon is rejected at its end, with what could come next" {
  rejection = rejected(sums, "( n +", each(at_end, whole))
  expect rejection.at == 3 and around(rejection.before) == ("", "n )")

  // Each rule that's in the fragment is finished, but nothing above them can be.
  expect rejected("s = t '.'\nt = 'a' 'b'", "a b", each(at_end, whole)).at == 2

  // A t can start a document, and it can end one, but it can't be one.
  expect rejected("s = t '.' | '.' t\nt = 'a'", "a", whole).at == 1
}

test "the tokens before a bad one needn't end the document" {
  rejection = rejected(sums, "( n + ) n", each(at_end, whole))
  expect rejection.at == 3 and around(rejection.before) == ("", "n )")
}

test "the empty fragment has a shortest document on the side that's left" {
  expect around(read(sums, "", at_start)) == ("", "n")
  expect around(read(sums, "", at_end)) == ("n", "")
  expect around(read(`s = | s "x"`, "", whole)) == ("", "")

  rejection = rejected(sums, "", whole)
  expect rejection.at == 0 and around(rejection.before) == ("", "n")
}

test "the example is the shortest that has the fragment where the caller said" {
  grammar = "s = '(' t ')' | t 'a' 'b' 'c' | 'd' 'e' 'f' 'g' t\nt = 'x'"
  expect around(read(grammar, "x", anywhere)) == ("(", ")")
  expect around(read(grammar, "x", at_start)) == ("", "a b c")
  expect around(read(grammar, "x", at_end)) == ("d e f g", "")
}

test "an empty construct at the document's edge can't have had tokens beyond it" {
  signed = "s = sign 'n'\nsign = | '-'"
  expect read(signed, "n", at_end).has_others and not read(signed, "n", at_start).has_others

  measured = "s = 'n' unit\nunit = | 'm'"
  expect read(measured, "n", at_start).has_others and not read(measured, "n", at_end).has_others
  expect "{read(measured, "n", whole)}" == `s("n" unit())`
}

// The first and the last are ties. No rule says how those fall, but callers would notice a change.
test "equally short examples are chosen as they always were" {
  grammar = "s = 'a' t | 'b' t | t 'c'\nt = 'x'"
  expect around(read(grammar, "x", anywhere)) == ("a", "")
  expect around(read(grammar, "x", at_start)) == ("", "c")
  expect around(read(grammar, "x", at_end)) == ("b", "")

  found = read(grammar, "x", each(anywhere, at_start, at_end))
  expect "{found}" == `t("x")` and not found.has_others
}
