// What the parser needs to know about a grammar, worked out once.

import ./empties { Empties }
import ./numbered { Numbered, Part }
import ./rules { GrammarError }
import ./shortest { Context, Place, Shortest }

// A place in a rule. A rule's slots are numbered in a row, so adding 1 steps over a symbol.
pub data Slot {
  place: Place,
  head: Size,
  next: Part?,

  // The fewest tokens that the rule's symbols can match on either side of this place.
  tokens_before: Size,
  tokens_after: Size,
}

// Only rules that are in some document get slots. The parser relies on that: whatever it has begun
// can be finished, so it stops at the very first token that nothing could explain.
pub data Tables {
  grammar: Numbered,
  slots: List<Slot>,
  empties: Empties,

  // These have an entry for each construct.
  texts: List<Shortest?>,
  contexts: List<Context?>,
  first_slots: List<List<Size>>,
}

pub fn Tables.new(take grammar: Numbered, max_tree_size: u32) -> Tables fails GrammarError {
  texts = shortest.shortest_texts(grammar, max_tree_size)
  contexts = shortest.shortest_contexts(grammar, texts)
  var slots = List<Slot>(), first_slots = List.filled(texts.size, List<Size>())
  for rule, production in grammar.productions {
    head = production.head
    if contexts[head] is none or not shortest.can_finish(production.body, texts) { continue }

    first_slots[head].push(slots.size)
    total = production.body.sum(part => shortest.fewest_tokens(part, texts))
    var tokens_before = 0
    for dot in 0..=production.body.size {
      place = Place { rule, dot }
      next = production.body.get(dot)
      slots.push(Slot { place, head, next, tokens_before, tokens_after: total - tokens_before })
      if next is some(part) { tokens_before += shortest.fewest_tokens(part, texts) }
    }
  }

  empties = Empties.new(grammar, texts)
  Tables { grammar, slots, empties, texts, contexts, first_slots }
}

pub fn Tables.body(self, rule: Size) -> [Part] { @grammar.productions[rule].body }

pub fn Tables.context(self, construct: Size) -> Context {
  @contexts[construct] else panic("only constructs that are in some document get slots")
}

pub fn Tables.can_be_empty(self, construct: Size) -> Bool {
  shortest.text_of(construct, @texts).tokens == 0
}
