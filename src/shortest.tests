import /test/helpers/internals { counts, grammar_of, nested }

test "a construct's shortest text has the fewest tokens, wherever its rule is listed" {
  texts = shortest_texts(grammar_of(nested))
  expect texts.map(text => text?.tokens) == counts([5, 3, 1, 0, none, 1])
  expect texts.map(text => text?.rule) == [1, 3, 6, 9, none, 11]
}

test "a grammar needs a document, and a rule for each name" {
  expect shortest_texts(grammar_of(`s = "a" s`)) fails :no_documents("s")
  expect grammar_of(`s = "a" | t`) fails GrammarError.undefined("t")
  expect grammar_of(`t = "a"`) fails GrammarError.undefined("s")
}
