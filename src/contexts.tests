import /test/helpers/internals { counts, grammar_of, nested }

test "a construct has a context only if it's in some document" {
  grammar = grammar_of(nested)
  contexts = shortest_contexts(grammar, shortest.shortest_texts(grammar))
  expect contexts.map(context => context?.tokens) == counts([0, 2, 4, 6, none, none])
  expect contexts[1] == Context { parent: DottedRule { rule: 1, dot: 1 }, tokens: Count(2) }
}

fn too_large(grammar: Numbered, max_tree_size: u32) -> Text? {
  texts = shortest.shortest_texts(grammar)
  construct = try find_too_large(texts, shortest_contexts(grammar, texts), max_tree_size)
  grammar.construct_names[construct]
}

test "a shortest tree may be as large as the limit and no larger, even if it has no tokens" {
  grammar = grammar_of("s = a a\na = b b\nb =")
  expect shortest.shortest_texts(grammar)[0]
    == Shortest { rule: 0, tokens: Count(0), tree_size: Count(7) }
  expect too_large(grammar, 7) is none and too_large(grammar, 6) == "s"
}

test "among texts that are equally short, the limit applies to the one with the smallest tree" {
  grammar = grammar_of("s = e e 'a' | 'a'\ne =")
  expect shortest.shortest_texts(grammar)[0]
    == Shortest { rule: 1, tokens: Count(1), tree_size: Count(2) }
  expect too_large(grammar, 2) is none
}
