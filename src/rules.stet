// A context-free grammar's rules, as its author wrote them.

// A token stands for itself, and a construct for whatever its rules produce. The two kinds of name
// are separate, so a token and a construct may share one.
pub type Symbol = token(Text) | construct(Text)

// Says that the construct `name` may consist of `body`. An empty body matches no tokens.
pub data Rule { name: Text, body: List<Symbol> }

Symbol is Shown {
  fn text(self) -> Text {
    match self {
      :token(name) => if name.has('"') { "'{name}'" } else { "\"{name}\"" }
      :construct(name) => name
    }
  }
}

Rule is Shown {
  fn text(self) -> Text {
    var line = "{@name} ="
    for symbol in @body { line.add(" {symbol}") }
    line
  }
}
