// Explains a fragment of a small language. Give it the tokens, with spaces between them.

import midparse { Graded, Grammar, Reading }

const language = """
  program   = statement | program statement
  statement = name "=" sum ";" | "while" "(" sum ")" "\{" program "}"
  sum       = term | sum "+" term
  term      = name | "1" | "(" sum ")"
  name      = "x" | "y"
  """

const sample = "1 ) ; y = x ; } while ( y +"

fn main() -> u8 {
  given = Env.args().map(argument => argument.text()).join(" ")
  fragment = if given.is_blank() { sample } else { given[..] }
  explain(fragment.words().list())
}

fn explain(tokens: [Str]) -> u8 {
  match Grammar.from_text(language).parse_graded(tokens) {
    :accepted(graded) => {
      describe(graded.reading)
      describe_grades(graded)
      0
    }
    :rejected(rejection) => {
      Console.print("Nothing explains `{tokens[rejection.at]}` at index {rejection.at}. Before it:")
      describe(rejection.before.reading)
      describe_grades(rejection.before)
      1
    }
  }
}

fn describe(reading: Reading) {
  Console.print("prefix:     {reading.prefix.join(" ")}")
  Console.print("fragment:   {reading.tokens.join(" ")}")
  Console.print("suffix:     {reading.suffix.join(" ")}")
  Console.print("open left:  {names(reading, reading.open_left())}")
  for id in reading.complete_subtrees() { Console.print("complete:   {quoted(reading, id)}") }
  Console.print("open right: {names(reading, reading.open_right())}")
  Console.print(
    if reading.has_others { "There are other readings." } else { "It's the only reading." }
  )
}

fn describe_grades(graded: Graded) {
  Console.print("graded:     {graded}")
  for id in graded.certain_subtrees() { Console.print("certain:    {quoted(graded.reading, id)}") }
  for id in 0..graded.grades.size {
    rival = graded.rival(id) else continue
    Console.print("in doubt:   {quoted(graded.reading, id)}")
    Console.print("rival:      {rival}")
    Console.print("its prefix: {rival.reading.prefix.join(" ")}")
    Console.print("its suffix: {rival.reading.suffix.join(" ")}")
    return
  }
}

fn quoted(reading: Reading, id: Size) -> Text {
  node = reading.nodes[id]
  "{node.name} `{reading.tokens[node.start..node.end].join(" ")}`"
}

fn names(reading: Reading, ids: [Size]) -> Text {
  ids.map(id => reading.nodes[id].name).join(" > ")
}
