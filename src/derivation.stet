// Says what a valid document is, and checks a derivation of one. This works on the rules as their
// author wrote them, and shares nothing with the parser whose answers it checks.

import ./placement { Placement }
import ./rules { Rule, Symbol }

// The tokens are a valid document if some series of steps derives them from the start symbol.
pub spec fn is_document(rules: [Rule], start: Text, tokens: [Text]) -> Bool {
  any steps: List<Size> { derives(rules, [:construct(start)], steps, tokens) }
}

// The tokens are a contiguous piece of some valid document, at its start or its end if that's said.
pub spec fn is_piece(rules: [Rule], start: Text, tokens: [Text], placement: Placement) -> Bool {
  any prefix: List<Text> {
    any suffix: List<Text> {
      placement.leaves_room(prefix.size, suffix.size)
        and is_document(rules, start, prefix + tokens + suffix)
    }
  }
}

// Each step is the number of a rule, whose body replaces the leftmost construct in `symbols`.
pub spec fn derives(rules: [Rule], symbols: [Symbol], steps: [Size], tokens: [Text]) -> Bool {
  decreases (steps.size, symbols.size)

  if symbols.size == 0 { return steps.size == 0 and tokens.size == 0 }
  match symbols[0] {
    :token(name) =>
      tokens.size > 0 and tokens[0] == name and derives(rules, symbols[1..], steps, tokens[1..])
    :construct(name) => steps.size > 0
      and steps[0] < rules.size
      and rules[steps[0]].name == name
      and derives(rules, rules[steps[0]].body + symbols[1..], steps[1..], tokens)
  }
}

// Returns whether the steps are a leftmost derivation of exactly these tokens.
pub fn is_derivation(rules: [Rule], start: Text, steps: List<Size>, tokens: [Text]) -> Bool {
  claim result == derives(rules, [:construct(start)], steps, tokens)
  claim if result { is_document(rules, start, tokens) }

  var pending: List<Symbol> = [:construct(start)]  // The leftmost symbol is last.
  var steps_done: Size = 0, tokens_done: Size = 0
  while not pending.is_empty() {
    invariant derives(rules, [:construct(start)], steps, tokens)
      == derives(rules, pending.reversed(), steps[steps_done..], tokens[tokens_done..])
    decreases (steps.size - steps_done, pending.size)

    match pending.remove(pending.size - 1) {
      :token(name) => {
        if tokens_done == tokens.size or tokens[tokens_done] != name { return false }
        tokens_done += 1
      }
      :construct(name) => {
        rule = rules.get(steps.get(steps_done) else return false) else return false
        if rule.name != name { return false }
        pending.append(rule.body.reversed())
        steps_done += 1
      }
    }
  }

  steps_done == steps.size and tokens_done == tokens.size
}
