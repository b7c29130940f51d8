// Checks a reading against the parser's answers to related questions. That needs no model, so it
// works on a fragment of any length.

import midparse { Grammar, Reading, Rule }

// Writing the rules and the fragment backward changes neither the size of the shortest example nor
// whether there are other readings. The parser treats the two edges, and the two kinds of
// recursion, in quite different ways, so a mistake is unlikely to be its own mirror image.
pub fn expect_same_in_a_mirror(grammar: Grammar, reading: Reading) {
  backward = grammar.rules.map(rule => Rule { name: rule.name, body: rule.body.reversed() })
  expect Grammar.new(backward, grammar.start).parse(reading.tokens.reversed()) is :accepted(mirror)
    and (around(mirror), mirror.has_others) == (around(reading), reading.has_others)
}

// A shortest example is still shortest if one of its tokens is moved into the fragment.
pub fn expect_no_shortcut(grammar: Grammar, reading: Reading) {
  for longer in [
    reading.prefix.last_items(1) + reading.tokens,
    reading.tokens + reading.suffix.first_items(1),
  ] {
    expect grammar.parse(longer) is :accepted(other)
      and longer.size + around(other) == reading.tokens.size + around(reading)
  }
}

fn around(reading: Reading) -> Int { reading.prefix.size + reading.suffix.size }
