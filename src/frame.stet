// Finds the constructs that can hold a fragment that starts or ends its document, and the shortest
// text that a document can then have around each.
//
// This is worked out for each chart, and isn't kept in the tables, so that a caller who never says
// where a fragment is doesn't pay for it. It's the search in `shortest_contexts`, but over the
// slots, whose margins are already known. That makes it cost about as much as beginning a chart.

import ./count { Count }
import ./placement { Placement }
import ./shortest { Context }
import ./tables { Tables }

// `contexts` is empty for a fragment that could be anywhere, since the tables have those.
pub type Frame { pub readonly placement: Placement, contexts: List<Context?> }

pub fn Frame.new(tables: Tables, placement: Placement) -> Frame {
  contexts: List<Context?> = if placement.is_anywhere() { [] } else { search(tables, placement) }
  Frame { placement, contexts }
}

// Returns the construct's shortest context that has no tokens beyond the document's start or end.
pub fn Frame.context(self, tables: Tables, construct: Size) -> Context? {
  if @placement.is_anywhere() { tables.contexts[construct] } else { @contexts[construct] }
}

fn search(tables: Tables, placement: Placement) -> List<Context?> {
  var found = List<Context?>.filled(tables.texts.size, none), candidates = Heap<(Size, Context)>()
  root = Context { parent: none, tokens: Count(0) }
  candidates.push((tables.grammar.start, root), shortest.is_closer)

  while candidates.pop(shortest.is_closer) is some((head, context)) {
    if found[head] is not none { continue }
    found[head] = context

    for first in tables.first_slots[head] {
      var number = first
      while tables.slots[number].next is some(next) {
        slot = tables.slots[number]
        number += 1
        :construct(inner) = next else continue
        (before, after) = (slot.margins.before, tables.slots[number].margins.after)
        if found[inner] is none and placement.allows(not before.is_zero(), not after.is_zero()) {
          tokens = context.tokens.plus(before).plus(after)
          candidates.push((inner, Context { parent: slot.place, tokens }), shortest.is_closer)
        }
      }
    }
  }

  found
}
