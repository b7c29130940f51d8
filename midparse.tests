import ./tests/samples

fn parse(grammar: Str, fragment: Str) -> Outcome {
  Grammar.from_text(grammar).parse(fragment.words().list())
}

fn rejected_at(grammar: Str, fragment: Str) -> Size? {
  if parse(grammar, fragment) is :rejected(rejection) { rejection.at } else { none }
}

fn read(grammar: Str, fragment: Str) -> Reading {
  :accepted(found) = parse(grammar, fragment) else panic("the fragment was rejected")
  found
}

fn around(grammar: Str, fragment: Str) -> (Text, Text) {
  found = read(grammar, fragment)
  (found.prefix.join(" "), found.suffix.join(" "))
}

test "the example has the fewest tokens that make a document" {
  expect around(samples.arithmetic, "n ) * ( n +") == ("(", "n )")
  expect around(samples.arithmetic, "n + n") == ("", "")
  expect around(samples.json, "] } , [") == (`[ { string : [`, "] ]")
  expect around(`s = "a" "a" "x" | "x" "b" | "x" "c" "c"`, "x") == ("", "b")
}

test "the empty fragment's example is a shortest document" {
  expect around(`s = "a" s "b" | "c" "d"`, "") == ("c d", "")
  expect around(`s = "a" s |`, "") == ("", "")
}

test "a rejection has an example for the tokens before it" {
  :rejected(rejection) = parse(samples.arithmetic, ") * ( )") else panic("it was accepted")
  expect rejection.at == 3
  expect rejection.before.prefix == ["(", "n"] and rejection.before.suffix == ["n", ")"]
}

test "a fragment is rejected at the first token that nothing could explain" {
  expect rejected_at(samples.json, "] ] } , string : [ [") is none
  expect rejected_at(samples.json, "") is none
  expect rejected_at(samples.json, "[ number } ]") == 2
  expect rejected_at(samples.json, "number :") == 1
  expect rejected_at(samples.json, "number , oops ]") == 2
  expect rejected_at(samples.json, "value") == 0

  // The comma could be in an array or an object, until the colon before it rules one out.
  expect rejected_at(samples.json, "number , number") is none
  expect rejected_at(samples.json, ": number , number") == 3
}

test "nothing comes before the start of a document, or after its end" {
  expect rejected_at(`s = "a" "b"`, "a b a") == 2
  expect rejected_at(`s = "a" "b"`, "b a") == 1
}

test "a rule that's in no document explains nothing" {
  grammar = `s = "a" | "b" t | v t  t = "c" t  u = "d"  v = "e"`
  expect rejected_at(grammar, each("b", "c", "d", "e")) == 0
}

test "a grammar whose shortest document would fill memory is refused" {
  doubling = List.filled_by(80, n => "s{n} = s{n + 1} s{n + 1}").join("\n") + ` s80 = "a"`
  expect Grammar.from_text(doubling) fails GrammarError.too_large("s61")
}
