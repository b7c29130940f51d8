// Compares `parse` with the slow models.

import midparse { Grammar, Placement, Reading }
import random
import ../helpers/answers { count_around }
import ../helpers/checks
import ../helpers/samples { anywhere, at_end, at_start, whole }
import ../helpers/trials { Trial }
import ../models/fewest_tokens_model
import ../models/lists_model
import ../models/printing_model
import ../models/readings_model

fn expect_all(drawn: [Trial]) {
  for trial in drawn {
    expect_agreement(trial.grammar, trial.tokens, trial.placement)
  }
}

fn expect_agreement(grammar: Grammar, tokens: [Str], placement: Placement) {
  match grammar.parse(tokens, placement) {
    :accepted(reading) => expect_right_reading(grammar, tokens, placement, reading)
    :rejected(rejection) => {
      going_on = Placement { ..placement, ends_document: false }
      expect_right_reading(grammar, tokens[..rejection.at], going_on, rejection.before)
      expect fewest_tokens_model.fewest_around(grammar.rules, grammar.start, tokens, placement)
        is none
      if rejection.at == tokens.size { return }

      with_bad = tokens[..rejection.at + 1]
      expect fewest_tokens_model.fewest_around(grammar.rules, grammar.start, with_bad, going_on)
        is none
    }
  }
}

fn expect_right_reading(grammar: Grammar, tokens: [Str], placement: Placement, reading: Reading) {
  around = count_around(reading)
  expect fewest_tokens_model.fewest_around(grammar.rules, grammar.start, tokens, placement)
    == around
  checks.expect_in_place(reading, placement)

  document = reading.prefix + tokens.map(token => Text(token)) + reading.suffix
  expect fewest_tokens_model.fewest_around(grammar.rules, grammar.start, document) == 0

  lists_model.expect_right_lists(reading)
  printing_model.expect_right_text(reading)
  if tokens.is_empty() {
    expect reading.nodes.is_empty() and not reading.has_others
    return
  }

  expect reading.has_others
    == readings_model.has_several(grammar.rules, grammar.start, tokens, placement)
  checks.expect_true_of_example(grammar, reading)
}

test "random grammars and fragments get the model's answers" (seed: u64) {
  var rng = random.new(seed)
  for _ in 0..10 { expect_all(trials.unplaced(edit rng, :small, count: 6)) }
}

test "large random grammars and fragments get the model's answers" (seed: u64) {
  set_time_limit(120s)
  var rng = random.new(seed)
  expect_all(trials.unplaced(edit rng, :large, count: 6))
}

test "grammars with few tokens in their rules get the model's answers" (seed: u64) {
  set_time_limit(120s)
  var rng = random.new(seed)
  for _ in 0..10 { expect_all(trials.unplaced(edit rng, :hollow, count: 6)) }
}

test "fragments that start or end a document get the model's answers" (seed: u64) {
  set_time_limit(120s)
  var rng = random.new(seed)
  expect_all(trials.placed_in_small_grammars(edit rng, aim: 0.75))
}

test "large fragments that start or end a document get the model's answers" (seed: u64) {
  set_time_limit(120s)
  var rng = random.new(seed)
  expect_all(trials.placed(edit rng, samples.random_rules(edit rng, :large), :large, aim: 0.75))
}

// This needs no model, so it can try longer fragments.
test "every piece of a generated document is accepted" (seed: u64) {
  var rng = random.new(seed)
  grammar = Grammar.from_text(if rng.chance(0.5) { samples.right_json } else { samples.arithmetic })
  document = samples.random_document(edit rng, grammar.rules, grammar.start)
  for from in 0..=document.size {
    for to in from..=document.size {
      expect grammar.parse(document[from..to]) is :accepted(reading)
        and count_around(reading) <= document.size - (to - from)
    }
  }
}

test "every short fragment of arithmetic gets the model's answer" {
  grammar = Grammar.from_text(samples.arithmetic)
  placement = each(anywhere, at_start, at_end, whole)
  alphabet = ["n", "+", "*", "(", ")"]
  for size in 0..=3 {
    for number in 0..5.pow(size) {
      fragment = List.filled_by(size, at => alphabet[number / 5.pow(at) % 5])
      expect_agreement(grammar, fragment, placement)
    }
  }
}

// These are small versions of the fragments in test/large.stet.
test "lists that recurse in each way get the model's answers" {
  fragment = each(", n , n , n ,", "; n ; n ; n ;", "< n n n n >", "[ [ [", "] ] ]", "n , n , n )")
  expect_agreement(
    Grammar.from_text(samples.lists),
    fragment.words().list(),
    each(anywhere, at_start, at_end, whole),
  )
}
