// The induction behind `is_no_piece`.

part of numbered

proof fn has_no_derivation(
  grammar: Numbered,
  rules: [Rule],
  start: Text,
  steps: [Size],
  prefix: [Text],
  tokens: [Text],
  suffix: [Text],
  placement: Placement,
) {
  spec document = prefix + tokens + suffix

  require grammar.stands_for(rules, start),
    grammar.is_never_at(grammar.numbers_of(tokens), placement)

  claim if placement.leaves_room(prefix.size, suffix.size) {
    not derivation.derives(rules, [:construct(start)], steps, document)
  }

  if not placement.leaves_room(prefix.size, suffix.size) { return }
  if not derivation.derives(rules, [:construct(start)], steps, document) { return }
  keeps_derivations(
    grammar,
    rules,
    start,
    [:construct(grammar.start)],
    [:construct(start)],
    steps,
    document,
  )
  around = Surroundings {
    prefix: grammar.numbers_of(prefix),
    suffix: grammar.numbers_of(suffix),
    steps,
  }

  prove grammar.numbers_of(document) == around.prefix + grammar.numbers_of(tokens) + around.suffix
  prove not grammar.derives(
    [:construct(grammar.start)],
    around.steps,
    around.prefix + grammar.numbers_of(tokens) + around.suffix,
  )
}

proof fn keeps_derivations(
  grammar: Numbered,
  rules: [Rule],
  start: Text,
  parts: [Part],
  symbols: [Symbol],
  steps: [Size],
  tokens: [Text],
) {
  require grammar.stands_for(rules, start)
  require are_symbols(grammar.construct_numbers, grammar.token_numbers, parts, symbols)
  require derivation.derives(rules, symbols, steps, tokens)
  decreases (steps.size, symbols.size)
  claim grammar.derives(parts, steps, grammar.numbers_of(tokens))

  if symbols.size == 0 { return }
  if symbols[0] is :token(_) {
    keeps_derivations(grammar, rules, start, parts[1..], symbols[1..], steps, tokens[1..])
  } else {
    more_parts = grammar.productions[steps[0]].body + parts[1..]
    more_symbols = rules[steps[0]].body + symbols[1..]
    keeps_derivations(grammar, rules, start, more_parts, more_symbols, steps[1..], tokens)
  }
}
