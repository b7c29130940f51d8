// Compares `parse_graded` and `rival` with the slow models.

import midparse { Graded, Grammar, Placement }
import random { Rng }
import ../helpers/answers { count_around }
import ../helpers/checks
import ../helpers/samples { Scale, anywhere, at_end, at_start }
import ../helpers/trials { Trial }
import ../models/grades_model { Avoided }
import ../models/lists_model
import ../models/printing_model

fn expect_all(edit rng: Rng, drawn: [Trial], node_count: Size) {
  for trial in drawn {
    expect_agreement(edit rng, trial.grammar, trial.tokens, node_count, trial.placement)
  }
}

// Compares at most `node_count` of the nodes with the model, which is slow.
fn expect_agreement(
  edit rng: Rng,
  grammar: Grammar,
  tokens: [Str],
  node_count: Size,
  said: Placement = anywhere,
) {
  (found, placement) = same_as_parsed(grammar, tokens, said)
  expect_right_lists(found)

  var ids = List.filled_by(found.grades.size, id => Size(id))
  rng.shuffle(edit ids)
  for id in ids.first_items(node_count) {
    rival = checked_rival(grammar, found, placement, id) else continue
    _ = checked_rival(grammar, rival, placement, rng.below(rival.grades.size))
  }
}

fn expect_right_lists(found: Graded) {
  expect found.grades.size == found.reading.nodes.size
  printing_model.expect_right_marks(found)
  lists_model.expect_right_certain_subtrees(found)
}

// Also returns the placement of the tokens that were graded.
fn same_as_parsed(grammar: Grammar, tokens: [Str], placement: Placement) -> (Graded, Placement) {
  match grammar.parse_graded(tokens, placement) {
    :accepted(found) => {
      expect grammar.parse(tokens, placement) is :accepted(reading) and reading == found.reading
      (found, placement)
    }
    :rejected(rejection) => {
      expect grammar.parse(tokens, placement) is :rejected(plain)
        and (plain.at, plain.before) == (rejection.at, rejection.before.reading)
      (rejection.before, Placement { ..placement, ends_document: false })
    }
  }
}

// Checks a node's grade and its rival, and returns the rival.
fn checked_rival(grammar: Grammar, found: Graded, placement: Placement, id: Size) -> Graded? {
  (node, tokens) = (found.reading.nodes[id], found.reading.tokens)
  grade = grades_model.grade(grammar.rules, grammar.start, tokens, placement, node)
  expect found.grades[id] == grade

  answer = found.rival(id)
  expect (answer is none) == (grade is none or grade == :certain)
  rival = try answer
  reading = rival.reading
  expect reading.tokens == tokens and reading.has_others and found.rival(id)?.reading == reading

  avoided = Avoided { node, by_rule: grade == :name_certain }
  expect not reading.nodes.any(other => avoided.covers(other))
  expect grades_model.fewest_around(grammar.rules, grammar.start, tokens, placement, avoided)
    == count_around(reading)

  checks.expect_in_place(reading, placement)
  checks.expect_true_of_example(grammar, reading)
  expect_right_lists(rival)
  rival
}

test "random grammars and fragments get the model's grades and rivals" (seed: u64) {
  set_time_limit(120s)
  var rng = random.new(seed)
  scale = each(Scale.small, Scale.hollow)
  for _ in 0..10 {
    expect_all(edit rng, trials.unplaced(edit rng, scale, count: 3), node_count: 20)
  }
}

test "large random grammars and fragments get the model's grades and rivals" (seed: u64) {
  set_time_limit(120s)
  var rng = random.new(seed)
  expect_all(edit rng, trials.unplaced(edit rng, :large, count: 3), node_count: 1)
}

test "lists that recurse on the right get the model's grades and rivals" (seed: u64) {
  set_time_limit(120s)
  var rng = random.new(seed)
  grammar = Grammar.new(samples.random_lists(edit rng), "s")
  for _ in 0..3 {
    fragment = samples.random_fragment(edit rng, grammar.rules, :large)
    expect_agreement(edit rng, grammar, fragment.first_items(8), 6)
  }
}

test "pieces of realistic documents get the model's grades and rivals" (seed: u64) {
  set_time_limit(120s)
  var rng = random.new(seed)
  grammar = realistic_grammar(edit rng)
  document = samples.random_document(edit rng, grammar.rules, grammar.start)
  piece = document[rng.below(document.size)..].first_items(1 + rng.below(8))
  expect_agreement(edit rng, grammar, piece, 6)
}

test "fragments that start or end a document get the model's grades and rivals" (seed: u64) {
  set_time_limit(120s)
  var rng = random.new(seed)
  expect_all(edit rng, trials.placed_in_small_grammars(edit rng, aim: 1.0), node_count: 6)
}

test "the ends of realistic documents get the model's grades and rivals" (seed: u64) {
  set_time_limit(120s)
  var rng = random.new(seed)
  grammar = realistic_grammar(edit rng)
  document = samples.random_document(edit rng, grammar.rules, grammar.start)
  size = 1 + rng.below(8)
  expect_agreement(edit rng, grammar, document.first_items(size), 3, at_start)
  expect_agreement(edit rng, grammar, document.last_items(size), 3, at_end)
}

fn realistic_grammar(edit rng: Rng) -> Grammar {
  texts = [
    samples.right_json,
    samples.left_json,
    samples.arithmetic,
    samples.brackets,
    samples.language,
  ]
  Grammar.from_text(texts[rng.below(texts.size)])
}
