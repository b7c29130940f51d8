// Finds where an empty construct in a reading could have been read in another way.
//
// The chart steps over an empty construct without looking inside it, and fills the symbols beyond
// the fragment's edges with their shortest text. So it doesn't see these choices.

import ./numbered { Numbered }
import ./placement { Placement }
import ./reading { Node }
import ./shortest { Shortest }

// Each list has an entry for each construct.
pub type Empties { empty_rule_counts: List<Size>, can_have_tokens: List<Bool> }

pub fn Empties.new(grammar: Numbered, texts: [Shortest?]) -> Empties {
  var empty_rule_counts = List<Size>.filled(texts.size, 0), with_tokens = List<Size>()
  is_usable = grammar.productions.map(production => shortest.can_finish(production.body, texts))
  for rule, production in grammar.productions {
    if not is_usable[rule] { continue }
    if production.body.all(part => shortest.fewest_tokens(part, texts).is_zero()) {
      empty_rule_counts[production.head] += 1
    } else {
      with_tokens.push(production.head)
    }
  }

  // A construct can have tokens if anything in one of its rules can.
  users = grammar.users()
  var can_have_tokens = List.filled(texts.size, false)
  while with_tokens.pop() is some(construct) {
    if replace(edit can_have_tokens[construct], true) { continue }
    for rule in users[construct] {
      if is_usable[rule] { with_tokens.push(grammar.productions[rule].head) }
    }
  }

  Empties { empty_rule_counts, can_have_tokens }
}

// Returns whether the node is empty, and either another rule could have made it so, or it's at an
// edge, where it could have had tokens outside the fragment. Its parent would then be open.
// There's nothing outside an edge that's the document's own.
pub fn Empties.has_alternative(
  self,
  grammar: Numbered,
  node: Node,
  fragment_size: Size,
  placement: Placement,
) -> Bool {
  if node.start < node.end { return false }
  construct = grammar.productions[node.rule].head
  is_at_edge = (node.start == 0 and not placement.starts_document)
    or (node.end == fragment_size and not placement.ends_document)
  @empty_rule_counts[construct] > 1 or (is_at_edge and @can_have_tokens[construct])
}
