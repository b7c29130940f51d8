// Finds the constructs that can hold a fragment that starts or ends its document, and the shortest
// text that a document can then have around each.
//
// This is worked out for each chart, and isn't kept in the tables, so that a caller who never says
// where a fragment is doesn't pay for it. It's the search in `shortest_contexts`, but over the
// slots, whose margins are already known. That makes it cost about as much as beginning a chart.

import ./count { Count }
import ./placement { Placement }
import ./shortest { Context }
import ./tables { Tables }

// `contexts` is empty for a fragment that could be anywhere, since the tables have those.
pub type Frame { pub readonly placement: Placement, contexts: List<Context?> }

pub fn Frame.new(tables: Tables, placement: Placement) -> Frame {
  contexts: List<Context?> = if placement.is_anywhere() {
    []
  } else {
    find_contexts(tables, placement)
  }

  Frame { placement, contexts }
}

// Returns the construct's shortest context that has no tokens beyond the document's start or end.
pub fn Frame.context(self, tables: Tables, construct: Size) -> Context? {
  if @placement.is_anywhere() { tables.contexts[construct] } else { @contexts[construct] }
}

// `excess` is how many more tokens the context has than the construct's shortest one anywhere.
data Candidate { construct: Size, context: Context, excess: Count }

// Candidates are taken in order of excess. Most have no more than their parent, and are `ready` at
// once. Under a large grammar, putting them all in the heap would cost several short parses.
type Search { found: List<Context?>, ready: List<Candidate>, costly: Heap<Candidate> = Heap() }

fn find_contexts(tables: Tables, placement: Placement) -> List<Context?> {
  context = Context { parent: none, tokens: Count(0) }
  var search = Search {
    found: List.filled(tables.texts.size, none),
    ready: [Candidate { construct: tables.grammar.start, context, excess: Count(0) }],
  }

  while (search.ready.pop() else search.costly.pop(is_closer)) is some(outer) {
    if search.found[outer.construct] is not none { continue }
    search.found[outer.construct] = outer.context
    for first in tables.first_slots[outer.construct] {
      search.look_inside(tables, placement, outer, first)
    }
  }

  take search.found
}

// Makes candidates of the constructs in one of `outer`'s rules, whose slots begin at `first`.
fn Search.look_inside(
  edit self,
  tables: Tables,
  placement: Placement,
  outer: Candidate,
  first: Size,
) {
  var number = first
  while tables.slots[number].next is some(next) {
    slot = tables.slots[number]
    number += 1
    :construct(inner) = next else continue
    (before, after) = (slot.margins.before, tables.slots[number].margins.after)
    if not placement.allows(not before.is_zero(), not after.is_zero()) { continue }
    if @found[inner] is not none { continue }

    context = Context { parent: slot.place, tokens: outer.context.tokens.plus(before).plus(after) }
    excess = context.tokens.minus(tables.context(inner).tokens)
    candidate = Candidate { construct: inner, context, excess }
    if excess == outer.excess { @ready.push(candidate) } else { @costly.push(candidate, is_closer) }
  }
}

fn is_closer(a: Candidate, b: Candidate) -> Bool { a.excess < b.excess }
