// Prints long readings. test/printing_in_javascript.sh runs this as JavaScript, where a loop that
// adds to a string and also reads it takes quadratic time.

import midparse { Grammar, Rule }
import /test/helpers/failures { TooSlow, WrongAnswer }
import /test/helpers/samples { left_json }

fn check(title: Str, size: Size, parse_and_print: fn() -> Text) {
  began = Clock.monotonic()
  if parse_and_print().size != size { fail WrongAnswer { title } }

  took = Clock.monotonic() - began
  Console.print("{title}: {size} characters in {took}")
  if took >= 10s { fail TooSlow { title } }
}

// Each of these prints in a different shape. They aren't ASCII, since JavaScript's own strings
// don't count bytes as Stet's do.
fn check_other_shapes(n: Size) {
  grammar = Grammar.from_text(`s = "é" | "«" s "»"`)
  deep = "« ".repeat(n) + "é" + " »".repeat(n)
  check("deep nesting", n * `s("«"  "»")`.size + `s("é")`.size, () => printed(grammar, deep))
  check("open on the right", n * `s("«"  ...)`.size - 1, () => printed(grammar, "« ".repeat(n)))
  check("open on the left", n * `s(...  "»")`.size - 1, () => printed(grammar, "» ".repeat(n)))

  wide = "s =" + ` "é"`.repeat(n)
  check("a long rule", wide.size, () => "{read_rules(wide)[0]}")

  tall = List.filled(n, Text(`s = "é"`)).join("\n")
  check("many rules", tall.size, () => read_rules(tall).map(rule => "{rule}").join("\n"))
}

fn printed(grammar: Grammar, text: Str) -> Text {
  if grammar.parse(text.words().list()) is :accepted(found) { "{found}" } else { "" }
}

fn read_rules(text: Str) -> List<Rule> {
  midparse.read_rules(text) catch _ { [] }
}

fn main() {
  grammar = Grammar.from_text(left_json)
  text = "number , ".repeat(80_000)

  check("a reading", 2_160_010, () => printed(grammar, text))
  check("a graded reading", 2_240_011, () => {
    if grammar.parse_graded(text.words().list()) is :accepted(found) { "{found}" } else { "" }
  })

  check_other_shapes(80_000)
}
