// Prints long readings. test/printing_in_javascript.sh runs this as JavaScript, where a loop that
// adds to a string and also reads it takes quadratic time.

import midparse { Grammar }

const json = """
  value   = "string" | "number" | object | array
  object  = "\{" "}" | "\{" members "}"
  members = member | members "," member
  member  = "string" ":" value
  array   = "[" "]" | "[" items "]"
  items   = value | items "," value
  """

data WrongAnswer { title: Text }
data TooSlow { title: Text }

fn check(title: Str, size: Size, parse_and_print: fn() -> Text) {
  began = Clock.monotonic()
  if parse_and_print().size != size { fail WrongAnswer { title } }

  took = Clock.monotonic() - began
  Console.print("{title}: {size} characters in {took}")
  if took >= 10s { fail TooSlow { title } }
}

fn main() {
  grammar = Grammar.from_text(json)
  text = "number , ".repeat(80_000)
  tokens = text.words().list()

  check("a reading", 2_160_010, () => {
    if grammar.parse(tokens) is :accepted(found) { "{found}" } else { "" }
  })

  check("a graded reading", 2_240_011, () => {
    if grammar.parse_graded(tokens) is :accepted(found) { "{found}" } else { "" }
  })
}
