// Terms and lemmas for the proof of the search, and what its answer says of derivations.

part of shortest

spec fn is_measured(grammar: Numbered, candidate: Shortest, texts: [Shortest?]) -> Bool {
  candidate.rule < grammar.productions.size
    and are_known(grammar.productions[candidate.rule].body, texts)
    and candidate.tokens.is_zero() == are_empty(grammar.productions[candidate.rule].body, texts)
}

spec fn unknown_in(parts: [Part], texts: [Shortest?]) -> Int {
  parts.count(part => not is_known(part, texts))
}

// Each rule with nothing unknown is settled or is a candidate. The empty texts are found first.
spec fn is_search(
  grammar: Numbered,
  found: [Shortest?],
  unknown: [Int],
  candidates: [Shortest],
) -> Bool {
  is_heap(candidates, is_shorter)
    and unknown.size == grammar.productions.size
    and (every each in candidates { is_measured(grammar, each, found) })
    and (every rule, production in grammar.productions {
      unknown[rule] > 0
        or (are_known(production.body, found) and is_settled(production, found))
        or any each in candidates { each.rule == rule }
    })
    and every each in candidates { not each.tokens.is_zero() or has_only_empties(found) }
}

spec fn has_only_empties(found: [Shortest?]) -> Bool {
  every each in found {
    if each is some(text) { text.tokens.is_zero() }
  }
}

proof fn finding_one(parts: [Part], before: [Shortest?], after: [Shortest?], construct: Size) {
  require construct < before.size and after.size == before.size
  require before[construct] is none and after[construct] is not none
  require every other in 0..before.size { other == construct or after[other] == before[other] }
  claim unknown_in(parts, before)
    == unknown_in(parts, after) + parts.count_of(:construct(construct))
}

// Whatever a derivation finishes is known to have a text.
pub proof fn derived_are_known(
  grammar: Numbered,
  texts: [Shortest?],
  parts: [Part],
  steps: [Size],
  tokens: [Size?],
) {
  require every production in grammar.productions { is_settled(production, texts) }
  require grammar.derives(parts, steps, tokens)
  decreases (steps.size, parts.size)
  claim are_known(parts, texts)

  if parts.size == 0 { return }
  if parts[0] is :token(_) {
    derived_are_known(grammar, texts, parts[1..], steps, tokens[1..])
  } else {
    production = grammar.productions[steps[0]]
    derived_are_known(grammar, texts, production.body + parts[1..], steps[1..], tokens)
  }
}

// Whatever a derivation turns into no tokens is known to be empty.
pub proof fn vanished_are_empty(
  grammar: Numbered,
  texts: [Shortest?],
  parts: [Part],
  steps: [Size],
) {
  require every production in grammar.productions { is_settled(production, texts) }
  require grammar.derives(parts, steps, [])
  decreases steps.size
  claim are_empty(parts, texts)

  if parts.size == 0 { return }
  vanished_are_empty(grammar, texts, grammar.productions[steps[0]].body + parts[1..], steps[1..])
}

proof fn start_is_endless(grammar: Numbered, texts: [Shortest?]) {
  require every production in grammar.productions { is_settled(production, texts) }
  require not is_known(:construct(grammar.start), texts)
  claim grammar.has_no_documents()

  prove every around: Surroundings {
    not grammar.derives([:construct(grammar.start)], around.steps, around.prefix + around.suffix)
  } by {
    derived_are_known(
      grammar,
      texts,
      [:construct(grammar.start)],
      around.steps,
      around.prefix + around.suffix,
    )
  }
}
