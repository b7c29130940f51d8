// Compares which grammars are refused, and why, with a slow model. The limits are small, so that
// random grammars fall on both sides of them.

import midparse { Grammar, GrammarError, Rule }
import random
import ../helpers/samples
import ../models/fewest_tokens_model

// Returns every reason that Grammar.new could rightly give for refusing these rules.
fn reasons(rules: [Rule], start: Text, max_tree_size: u32) -> List<GrammarError> {
  named = [start] + rules.flat_map(rule => constructs_in(rule))
  undefined = named.filter(name => not rules.any(rule => rule.name == name))
  if not undefined.is_empty() { return undefined.map(name => GrammarError.undefined(name)) }
  if fewest_tokens_model.fewest_around(rules, start, []) is none { return [:no_documents(start)] }

  var found = List<GrammarError>()
  for name, (_, tree_size) in shortest_trees(rules) {
    if tree_size > max_tree_size and is_in_a_document(rules, start, name) {
      found.push(:too_large(name))
    }
  }

  found
}

fn constructs_in(rule: Rule) -> List<Text> {
  rule.body.filter_map(symbol => if symbol is :construct(name) { name } else { none })
}

// Returns the fewest tokens of each construct that can be finished, and the fewest nodes in a tree
// of that many.
fn shortest_trees(rules: [Rule]) -> Map<Text, (Int, Int)> {
  var best = Map<Text, (Int, Int)>(), is_changed = true
  while replace(edit is_changed, false) {
    for rule in rules {
      if not constructs_in(rule).all(name => best.has(name)) { continue }
      parts = rule.body.map(symbol => if symbol is :construct(name) { best[name] } else { (1, 1) })
      tree = (parts.sum(part => part.0), 1 + parts.sum(part => part.1))
      if best.get(rule.name) is some(known) and known <= tree { continue }
      best[rule.name] = tree
      is_changed = true
    }
  }

  best
}

// A construct that can be finished is in a document if a new token in its place would be.
fn is_in_a_document(rules: [Rule], start: Text, name: Text) -> Bool {
  fewest_tokens_model.fewest_around(rules + [Rule { name, body: [:token("new")] }], start, ["new"])
    is not none
}

fn refusal(rules: [Rule], start: Text, max_tree_size: u32) -> GrammarError? {
  _ = Grammar.new(rules, start, max_tree_size) catch e { return e }
  none
}

test "a random grammar is refused just when there is a reason, and gives one" (seed: u64) {
  var rng = random.new(seed)
  for scale in samples.Scale.all {
    var rules = samples.random_rules(edit rng, scale)

    // That may have been a construct's only rule.
    if rng.chance(0.3) { _ = rules.pop() }

    max_tree_size = u32(rng.below(20))
    expected = reasons(rules, "s", max_tree_size)
    match refusal(rules, "s", max_tree_size) {
      some(reason) => expect expected.has(reason)
      none => expect expected == []
    }
  }
}
