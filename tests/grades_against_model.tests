import midparse { Graded, Grammar }
import random { Rng }
import ./avoiding_model
import ./lists_model
import ./model
import ./samples { Scale }

// Compares at most `node_count` of the nodes with the model, which is slow.
fn expect_agreement(edit rng: Rng, grammar: Grammar, tokens: [Str], node_count: Size) {
  found = same_as_parsed(grammar, tokens)
  expect found.grades.size == found.reading.nodes.size
  lists_model.expect_right_marks(found)
  lists_model.expect_right_certain_subtrees(found)

  var ids = List.filled_by(found.grades.size, id => Size(id))
  rng.shuffle(edit ids)
  for id in ids.first_items(node_count) { expect_right_grade(grammar, found, id) }
}

fn same_as_parsed(grammar: Grammar, tokens: [Str]) -> Graded {
  match grammar.parse_graded(tokens) {
    :accepted(found) => {
      expect grammar.parse(tokens) is :accepted(reading) and reading == found.reading
      found
    }
    :rejected(rejection) => {
      expect grammar.parse(tokens) is :rejected(plain)
        and (plain.at, plain.before) == (rejection.at, rejection.before.reading)
      rejection.before
    }
  }
}

fn expect_right_grade(grammar: Grammar, found: Graded, id: Size) {
  node = found.reading.nodes[id]
  expect found.grades[id]
    == avoiding_model.grade(grammar.rules, grammar.start, found.reading.tokens, node)
}

fn try_random_grammar(edit rng: Rng, scale: Scale, node_count: Size) {
  rules = samples.random_rules(edit rng, scale)
  if model.fewest_around(rules, "s", []) is none { return }

  grammar = Grammar.new(rules, "s")
  for _ in 0..3 {
    fragment = samples.random_fragment(edit rng, rules, scale)
    expect_agreement(edit rng, grammar, fragment, node_count)
  }
}

test "random grammars and fragments get the model's grades" (seed: u64) {
  set_time_limit(120s)
  var rng = random.new(seed)
  for _ in 0..5 {
    try_random_grammar(edit rng, each(Scale.small, Scale.hollow), 20)
  }
}

test "large random grammars and fragments get the model's grades" (seed: u64) {
  set_time_limit(120s)
  var rng = random.new(seed)
  try_random_grammar(edit rng, :large, 1)
}

test "lists that recurse on the right get the model's grades" (seed: u64) {
  set_time_limit(120s)
  var rng = random.new(seed)
  grammar = Grammar.new(samples.random_lists(edit rng), "s")
  for _ in 0..3 {
    fragment = samples.random_fragment(edit rng, grammar.rules, :large)
    expect_agreement(edit rng, grammar, fragment.first_items(8), 6)
  }
}

test "pieces of realistic documents get the model's grades" (seed: u64) {
  set_time_limit(120s)
  var rng = random.new(seed)
  texts = [samples.json, samples.left_json, samples.arithmetic, samples.brackets, samples.language]
  grammar = Grammar.from_text(texts[rng.below(texts.size)])
  document = samples.random_document(edit rng, grammar.rules, grammar.start)
  piece = document[rng.below(document.size)..].first_items(1 + rng.below(8))
  expect_agreement(edit rng, grammar, piece, 6)
}
