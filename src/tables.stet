// What the parser needs to know about a grammar, worked out once.

import ./numbered { Numbered, Part }
import ./rules { GrammarError }
import ./shortest { Context, Place, Shortest }

// A place in a rule. A rule's slots are numbered in a row, so adding 1 steps over a symbol.
pub data Slot { place: Place, head: Size, next: Part? }

// Only rules that are in some document get slots. The parser relies on that: whatever it has begun
// can be finished, so it stops at the very first token that nothing could explain.
pub data Tables {
  grammar: Numbered,
  slots: List<Slot>,

  // These have an entry for each construct.
  texts: List<Shortest?>,
  contexts: List<Context?>,
  first_slots: List<List<Size>>,
}

pub fn Tables.new(take grammar: Numbered, max_tree_size: u32) -> Tables fails GrammarError {
  texts = shortest.shortest_texts(grammar, max_tree_size)
  contexts = shortest.shortest_contexts(grammar, texts)
  var slots = List<Slot>(), first_slots = List.filled(texts.size, List<Size>())
  for rule, production in grammar.productions {
    head = production.head
    if contexts[head] is none or not shortest.can_finish(production.body, texts) { continue }

    first_slots[head].push(slots.size)
    for dot in 0..=production.body.size {
      slots.push(Slot { place: Place { rule, dot }, head, next: production.body.get(dot) })
    }
  }

  Tables { grammar, slots, texts, contexts, first_slots }
}

pub fn Tables.can_be_empty(self, construct: Size) -> Bool {
  shortest.text_of(construct, @texts).tokens == 0
}
