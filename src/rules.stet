// A context-free grammar's rules, as its author wrote them.

// A token stands for itself, and a construct for whatever its rules produce. The two kinds of name
// are separate, so a token and a construct may share one.
pub type Symbol = token(Text) | construct(Text)

// Says that the construct `name` may consist of `body`. An empty body matches no tokens.
pub data Rule { name: Text, body: List<Symbol> }

// Why some rules can't be used as a grammar.
pub type GrammarError =
  | undefined(Text)     // No rule defines this construct.
  | no_documents(Text)  // Every rule for this start symbol recurses forever.
  // This construct is in some document, and its shortest text's tree is over `max_tree_size` nodes.
  | too_large(Text)

Symbol is Shown {
  fn text(self) -> Text {
    match self {
      :token(name) => if name.has('"') { "'{name}'" } else { "\"{name}\"" }
      :construct(name) => name
    }
  }
}

Rule is Shown {
  fn text(self) -> Text {
    var line = "{@name} ="
    for symbol in @body { line.add(" {symbol}") }
    line
  }
}

GrammarError is Shown {
  fn text(self) -> Text {
    match self {
      :undefined(name) => "no rule defines {name}"
      :no_documents(name) => "the grammar has no documents, since {name} can never be finished"
      :too_large(name) => "the shortest {name} has a tree that's larger than max_tree_size"
    }
  }
}
