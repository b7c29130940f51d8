// Makes every call that the package offers, and relies on what's claimed of each. So its release
// has to prove all of those claims again. test/released_callers.sh releases it from outside.

import midparse { Child, Graded, Grammar, Placement, Reading, Rule }

fn from_text(text: Str) -> Grammar {
  claim if succeeds { result.rules == midparse.read_rules(text) }

  Grammar.from_text(text)
}

fn from_rules(rules: List<Rule>, start: Str) -> Grammar {
  claim if succeeds { result.rules == rules and result.start == start }

  Grammar.new(rules, start)
}

fn read(grammar: Grammar, tokens: [Str], placement: Placement) -> Reading? {
  claim (result is not none) == grammar.has_piece_at(tokens, placement)
  claim if result is some(found) {
    grammar.surrounds(found, tokens) and grammar.allows(found) and found.is_at(placement)
  }

  if grammar.parse(tokens, placement) is :accepted(found) { found } else { none }
}

fn complete_subtrees(grammar: Grammar, tokens: [Str]) -> (Reading, List<Size>)? {
  claim (result is not none) == grammar.has_piece(tokens)
  claim if result is some((found, ids)) {
    grammar.is_true_of_example(found) and ids == found.complete_among([:node(0)], -1)
  }

  :accepted(found) = grammar.parse(tokens) else return none
  (found, found.complete_subtrees())
}

// This is proved by induction, so it relies on how `complete_among` is defined.
pub proof fn are_nodes(found: Reading, children: [Child], parent: Int) {
  claim every id in found.complete_among(children, parent) {
    id < found.nodes.size and not found.nodes[id].is_open_left
  }
}

fn grade(grammar: Grammar, tokens: [Str], placement: Placement) -> Graded? {
  claim if result is some(found) { found.is_from(grammar) and found.placement() == placement }

  if grammar.parse_graded(tokens, placement) is :accepted(found) { found } else { none }
}

fn rival_of_root(found: Graded) -> Graded? {
  claim if result is some(rival) {
    rival.reading.tokens == found.reading.tokens and rival.placement() == found.placement()
  }

  claim every grammar: Grammar {
    if result is some(rival) and found.is_from(grammar) { rival.is_from(grammar) }
  }

  if found.reading.nodes.is_empty() { none } else { found.rival(0) }
}

fn main() {
  written = from_text(`s = "a" | s "a"`)
  grammar = from_rules(written.rules + midparse.read_rules(`s = "b"`), written.start)
  placement = Placement { ends_document: true }

  reading = read(grammar, ["b", "a"], placement) else panic("it's a document")
  Console.print("{reading} {reading.nodes[0].is_complete()}")
  Console.print("{reading.open_left()} {reading.open_right()}")

  (piece, ids) = complete_subtrees(grammar, ["b", "a"]) else panic("it's a document")
  Console.print("{piece} {ids}")

  graded = grade(grammar, ["a", "a"], placement) else panic("it's a document")
  rival = rival_of_root(graded) else panic("the root could be open on the left")
  Console.print("{graded} {graded.certain_subtrees()} {rival}")
}
