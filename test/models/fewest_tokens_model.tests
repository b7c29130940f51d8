// A slow, plain model of which fragments are accepted, and how short their examples can be. It
// calls nothing of the parser's.
//
// It treats text as a path through numbered points, with a token on each edge, and applies every
// rule between every two points until nothing changes.

import midparse { Placement, Rule, Symbol }

// Returns the fewest tokens that a document has around these, or none if no document has them.
pub fn fewest_around(
  rules: [Rule],
  start: Str,
  tokens: [Str],
  placement: Placement = Placement {},
) -> Int? {
  var costs = Map<(Symbol, Int, Int), Int>()
  for at, token in tokens { costs[(:token(token), at, at + 1)] = 0 }

  // Any token can be added at a cost of 1, at either end that isn't the document's own.
  for rule in rules {
    for symbol in rule.body {
      if symbol is not :token(_) { continue }
      if not placement.starts_document { costs[(symbol, 0, 0)] = 1 }
      if not placement.ends_document { costs[(symbol, tokens.size, tokens.size)] = 1 }
    }
  }

  var is_changed = true
  while replace(edit is_changed, false) {
    for rule in rules {
      for from in 0..=tokens.size {
        for to, cost in costs_from(costs, rule.body, from, tokens.size) {
          if lower(edit costs, (:construct(rule.name), from, to), cost) { is_changed = true }
        }
      }
    }
  }

  costs.get((:construct(start), 0, tokens.size))
}

// Returns the least cost of reaching each point by matching these symbols.
fn costs_from(
  costs: Map<(Symbol, Int, Int), Int>,
  body: [Symbol],
  from: Int,
  last: Int,
) -> Map<Int, Int> {
  var reached = Map.of_pairs([(from, 0)])
  for symbol in body {
    for at, so_far in replace(edit reached, Map()) {
      for to in at..=last {
        if costs.get((symbol, at, to)) is some(cost) { _ = lower(edit reached, to, so_far + cost) }
      }
    }
  }

  reached
}

fn lower<K: Key + Copy + Owned>(edit costs: Map<K, Int>, key: K, cost: Int) -> Bool {
  if costs.get(key) is some(known) and known <= cost { return false }
  costs[key] = cost
  true
}
