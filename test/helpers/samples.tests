// Random grammars and fragments. A test that imports samples.stet gets these too.

import midparse { Rule, Symbol }
import random { Rng }

// The most that a random grammar and its fragments can have of each thing. `share` is the chance
// that a symbol is a token, so a hollow grammar has many constructs that are empty or endless.
pub table Scale | constructs: Size | tokens: Size | rules_each: Size | symbols: Size
    | fragment: Size | share: F64 {
  small  | 4  | 3 | 3 | 3 | 6  | 0.55
  large  | 12 | 8 | 5 | 7 | 14 | 0.55
  hollow | 8  | 3 | 2 | 3 | 6  | 0.25
}

const construct_names: List<Text> = ["s", "t", "u", "v", "w", "x", "y", "z", "p", "q", "r", "o"]
const token_names: List<Text> = ["a", "b", "c", "d", "e", "f", "g", "h"]

// Returns rules whose start symbol is s. They're often ambiguous, cyclic, empty, unreachable or
// endless.
pub fn random_rules(edit rng: Rng, scale: Scale) -> List<Rule> {
  names = construct_names[..1 + rng.below(scale.constructs)]
  tokens = token_names[..1 + rng.below(scale.tokens)]
  var rules = List<Rule>()
  for name in names {
    for _ in 0..=rng.below(scale.rules_each) {
      var body = List<Symbol>()
      for _ in 0..rng.below(scale.symbols + 1) {
        is_token = rng.chance(scale.share)
        body.push(
          if is_token { :token(pick(edit rng, tokens)) } else { :construct(pick(edit rng, names)) }
        )
      }

      rules.push(Rule { name, body })
    }
  }

  rng.shuffle(edit rules)
  rules
}

// Returns rules that mostly have a construct only at their end, and often nothing else. Those make
// the chains that the parser takes shortcuts over. s can always be finished.
pub fn random_lists(edit rng: Rng) -> List<Rule> {
  names = construct_names[..2 + rng.below(5)]
  tokens = token_names[..2 + rng.below(3)]
  var rules: List<Rule> = [Rule { name: "s", body: [:token("e")] }]
  for name in names {
    for _ in 0..=rng.below(3) {
      var body = List<Symbol>()
      if rng.chance(0.2) { body.push(:construct(pick(edit rng, names))) }
      if rng.chance(0.7) { body.push(:token(pick(edit rng, tokens))) }
      if rng.chance(0.7) { body.push(:construct(pick(edit rng, names))) }
      rules.push(Rule { name, body })
    }
  }

  rules
}

// Returns a random piece of a random document, with one token changed in some of them.
pub fn random_fragment(edit rng: Rng, rules: [Rule], scale: Scale) -> List<Text> {
  (tokens, _) = random_text(edit rng, rules, "s", 5 * scale.fragment)
  from = rng.below(tokens.size / 2 + 1)
  size = 1 + rng.below(scale.fragment)
  maybe_changed(edit rng, tokens[from..].first_items(size), scale)
}

// Returns a fragment that's likely to suit this placement, with one token changed in some of them.
// A few are empty.
pub fn placed_fragment(
  edit rng: Rng,
  rules: [Rule],
  scale: Scale,
  placement: Placement,
) -> List<Text> {
  // The start of a backward document is the end of a forward one.
  is_backward = not placement.starts_document
  grown_from = if is_backward { backward(rules) } else { copy rules }
  (tokens, _) = random_text(edit rng, grown_from, "s", 5 * scale.fragment)
  size = if placement == whole { scale.fragment } else { rng.below(scale.fragment + 1) }
  fragment = maybe_changed(edit rng, tokens.first_items(size), scale)
  if is_backward { fragment.reversed() } else { fragment }
}

fn maybe_changed(edit rng: Rng, tokens: [Text], scale: Scale) -> List<Text> {
  var fragment = copy tokens
  if not fragment.is_empty() and rng.chance(0.3) {
    fragment[rng.below(fragment.size)] = pick(edit rng, token_names[..scale.tokens])
  }

  fragment
}

pub fn backward(rules: [Rule]) -> List<Rule> {
  rules.map(rule => Rule { name: rule.name, body: rule.body.reversed() })
}

// Returns a whole document of at least 12 tokens. The grammar has to have some short ones like
// that.
pub fn random_document(edit rng: Rng, rules: [Rule], start: Str) -> List<Text> {
  loop {
    (tokens, is_whole) = random_text(edit rng, rules, start, 100)
    if is_whole and tokens.size >= 12 { return tokens }
  }
}

// Returns the start of a random document, and whether it had ended after this many steps.
fn random_text(edit rng: Rng, rules: [Rule], start: Str, steps: Size) -> (List<Text>, Bool) {
  var pending: List<Symbol> = [:construct(start)], tokens = List<Text>()
  for _ in 0..steps {
    match (pending.pop() else break) {
      :token(name) => tokens.push(name)
      :construct(name) =>
        pending.append(pick(edit rng, rules.filter(rule => rule.name == name)).body.reversed())
    }
  }

  (tokens, pending.is_empty())
}

pub fn pick<T: Copy + Owned>(edit rng: Rng, items: [T]) -> T { items[rng.below(items.size)] }
