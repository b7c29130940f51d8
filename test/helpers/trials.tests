// Draws the questions that the tests put to both the parser and a model.

import midparse { Grammar, Placement, Rule }
import random { Rng }
import ../models/fewest_tokens_model
import ./samples { Scale, anywhere, at_end, at_start, whole }

pub data Trial { grammar: Grammar, tokens: List<Text>, placement: Placement = anywhere }

// Returns this many fragments under one random grammar, or none if that has no documents.
pub fn unplaced(edit rng: Rng, scale: Scale, count: Size) -> List<Trial> {
  rules = samples.random_rules(edit rng, scale)
  grammar = grammar_of(rules) else return []
  List.filled_by(count, _ => Trial {
    grammar,
    tokens: samples.random_fragment(edit rng, rules, scale),
  })
}

// Returns a fragment for a document's start, one for its end and one for the whole of it. `aim` is
// the chance that each is drawn to suit its placement.
pub fn placed(edit rng: Rng, rules: [Rule], scale: Scale, aim: F64) -> List<Trial> {
  grammar = grammar_of(rules) else return []
  [at_start, at_end, whole].map(placement => {
    tokens = if rng.chance(aim) {
      samples.placed_fragment(edit rng, rules, scale, placement)
    } else {
      samples.random_fragment(edit rng, rules, scale)
    }

    Trial { grammar, tokens, placement }
  })
}

// Returns what `placed` does, for several small grammars of each kind.
pub fn placed_in_small_grammars(edit rng: Rng, aim: F64) -> List<Trial> {
  var found = List<Trial>()
  for scale in [Scale.small, Scale.hollow] {
    for _ in 0..4 {
      found.append(placed(edit rng, samples.random_rules(edit rng, scale), scale, aim))
    }
  }

  found + placed(edit rng, samples.random_lists(edit rng), :small, aim)
}

// If the model finds no documents, this expects the rules to be refused for that.
fn grammar_of(rules: [Rule]) -> Grammar? {
  if fewest_tokens_model.fewest_around(rules, "s", []) is none {
    expect Grammar.new(copy rules, "s") fails :no_documents("s")
    return none
  }

  Grammar.new(copy rules, "s")
}
