// What the parser needs to know about a grammar, worked out once.

import ./contexts { Context, find_too_large, is_reached, is_used, shortest_contexts }
import ./empties { Empties }
import ./numbered { Numbered, Part }
import ./rules { GrammarError }
import ./shortest { Margins, DottedRule, Shortest }

// A dotted rule, with what the parser needs to know about it. A rule's slots are numbered in a row,
// so adding 1 steps over a symbol.
pub data Slot { dotted: DottedRule, head: Size, next: Part?, margins: Margins }

// Only rules that are in some document get slots. The parser relies on that: whatever it has begun
// can be finished, so it stops at the very first token that nothing could explain.
pub data Tables {
  grammar: Numbered,
  slots: List<Slot>,
  empties: Empties,

  // These have an entry for each construct.
  texts: List<Shortest?>,
  contexts: List<Context?>,
  first_slots: List<List<Size>>,
}

pub fn Tables.new(take grammar: Numbered, max_tree_size: u32) -> Tables fails GrammarError {
  claim if succeeds {
    identical(result.grammar, old grammar) and result.misses_nothing()
  }

  claim if fails :no_documents(_) { (old grammar).has_no_documents() }
  claim never fails :undefined(_)

  texts = shortest.shortest_texts(grammar)
  contexts = shortest_contexts(grammar, texts)

  // Forty rules that each double the last would otherwise ask for an example that fills memory.
  if find_too_large(texts, contexts, max_tree_size) is some(construct) {
    fail :too_large(grammar.construct_names[construct])
  }

  var slots = List<Slot>(), first_slots = List.filled(texts.size, List<Size>())
  for rule, production in grammar.productions {
    invariant every number in 0..slots.size { is_laid_out(grammar, texts, contexts, slots, number) }
    invariant can_begin(grammar, texts, contexts, slots, first_slots, rule)
    invariant every number in 0..slots.size {
      is_in_its_rule(grammar, texts, slots, first_slots, number)
    }

    head = production.head
    if contexts[head] is none or not shortest.can_finish(production.body, texts) { continue }

    spec before = slots
    first_slots[head].push(slots.size)
    margins = shortest.margins_of(production.body, texts)
    for dot in 0..production.body.size + 1 {
      invariant slots.size == before.size + dot and before.is_prefix_of(slots)
      invariant every number in before.size..slots.size {
        slots[number].dotted.rule == rule
          and slots[number].dotted.dot == number - before.size
          and slots[number].head == head
          and slots[number].next == production.body.get(number - before.size)
          and slots[number].margins == margins[number - before.size]
      }

      dotted = DottedRule { rule, dot }
      next = production.body.get(dot)
      slots.push(Slot { dotted, head, next, margins: margins[dot] })
    }
  }

  empties = Empties.new(grammar, texts)
  Tables { grammar, slots, empties, texts, contexts, first_slots }
}

pub fn Tables.body(self, rule: Size) -> [Part] { @grammar.productions[rule].body }

pub fn Tables.can_be_empty(self, construct: Size) -> Bool {
  claim result == shortest.is_empty(:construct(construct), @texts)

  shortest.text_of(construct, @texts).tokens.is_zero()
}

// Every rule that some document uses has its slots, and every construct that can be empty is known.
pub spec fn Tables.misses_nothing(self) -> Bool {
  is_reached(@grammar.start, @contexts)
    and (every production in @grammar.productions { shortest.is_settled(production, @texts) })
    and (every production in @grammar.productions {
      if is_used(production, @texts, @contexts) {
        every part in production.body {
          if part is :construct(inner) { is_reached(inner, @contexts) }
        }
      }
    })
    and (every number in 0..@slots.size {
      is_laid_out(@grammar, @texts, @contexts, @slots, number)
    })
    and (every number in 0..@slots.size {
      is_in_its_rule(@grammar, @texts, @slots, @first_slots, number)
    })
    and can_begin(@grammar, @texts, @contexts, @slots, @first_slots, @grammar.productions.size)
}

// The slot agrees with its dotted rule, and the slot after it is one symbol further on.
pub spec fn is_laid_out(
  grammar: Numbered,
  texts: [Shortest?],
  contexts: [Context?],
  slots: [Slot],
  number: Int,
) -> Bool {
  slot = slots.get(number) else return false
  production = grammar.productions.get(slot.dotted.rule) else return false
  is_used(production, texts, contexts)
    and slot.head == production.head
    and slot.dotted.dot <= production.body.size
    and slot.next == production.body.get(slot.dotted.dot)
    and (slot.next is none
      or slots.get(number + 1) is some(after)
        and after.dotted.rule == slot.dotted.rule
        and after.dotted.dot == slot.dotted.dot + 1)
}

// The slot's margins are those of its dotted rule, and its rule's first slot is listed.
pub spec fn is_in_its_rule(
  grammar: Numbered,
  texts: [Shortest?],
  slots: [Slot],
  first_slots: [List<Size>],
  number: Int,
) -> Bool {
  slot = slots.get(number) else return false
  production = grammar.productions.get(slot.dotted.rule) else return false
  listed = first_slots.get(slot.head) else return false
  slot.margins.are_at(production.body, slot.dotted.dot, texts)
    and slots.get(number - slot.dotted.dot)?.dotted.rule == slot.dotted.rule
    and any first in listed { first == number - slot.dotted.dot }
}

// Each of the first `count` rules that some document uses has its first slot listed.
pub spec fn can_begin(
  grammar: Numbered,
  texts: [Shortest?],
  contexts: [Context?],
  slots: [Slot],
  first_slots: [List<Size>],
  count: Int,
) -> Bool {
  every rule, production in grammar.productions {
    if rule < count and is_used(production, texts, contexts) {
      production.head < first_slots.size and any first in first_slots[production.head] {
        first < slots.size and slots[first].dotted.rule == rule and slots[first].dotted.dot == 0
      }
    }
  }
}
