import /test/helpers/internals { tables_from }
import ./count { Count }

const rules = """
  s = "(" inside ")" | first "." "." | "a" "b" "c" last | "[" both | both "]" "]" | maybe only maybe
  inside = "x"
  first = "x" | first "x" | "x" inside
  last = "x"
  both = "x"
  only = "x"
  maybe = | "m"
  """

// Writes each construct that has a context, with the number of tokens in that.
fn contexts(starts_document: Bool, ends_document: Bool) -> Text {
  tables = tables_from(rules)
  frame = Frame.new(tables, Placement { starts_document, ends_document })
  var words = List<Text>()
  for construct, name in tables.grammar.construct_names {
    context = frame.contexts(tables)[construct] else continue
    size =
      [0, 1, 2, 3].find_where(each => Count(each) == context.tokens) else panic("it's too long")
    words.push("{name} {size}")
  }

  words.join(", ")
}

test contexts {
  false, false => "s 0, inside 2, first 2, last 3, both 1, only 0, maybe 1"
  true, false  => "s 0, first 2, both 2, only 0, maybe 1"
  false, true  => "s 0, last 3, both 1, only 0, maybe 1"
  true, true   => "s 0, only 0"
}
