// Explains a fragment of a small language. Give it the tokens, with spaces between them.

import midparse { Grammar, Reading }

const language = """
  program   = statement | program statement
  statement = name "=" sum ";" | "while" "(" sum ")" "\{" program "}"
  sum       = term | sum "+" term
  term      = name | "1" | "(" sum ")"
  name      = "x" | "y"
  """

const sample = "1 ) ; y = x ; } while ( y +"

fn main() -> u8 {
  given = Env.args().map(argument => argument.text()).join(" ")
  fragment = if given.is_blank() { sample } else { given[..] }
  explain(fragment.words().list())
}

fn explain(tokens: [Str]) -> u8 {
  match Grammar.from_text(language).parse(tokens) {
    :accepted(reading) => {
      describe(reading)
      0
    }
    :rejected(rejection) => {
      Console.print("Nothing explains `{tokens[rejection.at]}` at index {rejection.at}. Before it:")
      describe(rejection.before)
      1
    }
  }
}

fn describe(reading: Reading) {
  Console.print("prefix:     {reading.prefix.join(" ")}")
  Console.print("fragment:   {reading.tokens.join(" ")}")
  Console.print("suffix:     {reading.suffix.join(" ")}")
  Console.print("open left:  {names(reading, reading.open_left())}")
  for id in reading.complete_subtrees() {
    node = reading.nodes[id]
    Console.print("complete:   {node.name} `{reading.tokens[node.start..node.end].join(" ")}`")
  }

  Console.print("open right: {names(reading, reading.open_right())}")
  Console.print(
    if reading.has_others { "There are other readings." } else { "It's the only reading." }
  )
}

fn names(reading: Reading, ids: [Size]) -> Text {
  ids.map(id => reading.nodes[id].name).join(" > ")
}
