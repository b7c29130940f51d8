// Finds the constructs that can hold a fragment that starts or ends its document, and the shortest
// text that a document can then have around each.
//
// This is worked out for each chart, and isn't kept in the tables, so that a caller who never says
// where a fragment is doesn't pay for it. It's the search in `shortest_contexts`, but over the
// slots, whose margins are already known. That makes it cost about as much as beginning a chart.

part proofs/frame

import ./contexts { Candidate, Context, context_of, is_closer, is_reached, is_sought }
import ./placement { Placement }
import ./tables { Tables }

// A fragment that could be anywhere has no contexts of its own, and uses those in the tables.
pub type Frame { pub readonly placement: Placement, own_contexts: List<Context?>? }

pub fn Frame.new(tables: Tables, placement: Placement) -> Frame {
  claim result.placement == placement
  claim if tables.misses_nothing() { result.misses_nothing(tables) }

  if placement.is_anywhere() { return Frame { placement, own_contexts: none } }
  Frame { placement, own_contexts: find_contexts(tables, placement) }
}

// Returns each construct's shortest context that has no tokens beyond the document's start or end.
pub fn Frame.contexts(self, tables: Tables) -> [Context?] {
  if @own_contexts is some(own) { own } else { tables.contexts }
}

// A candidate's distance here is how many more tokens it has than its construct's shortest context
// anywhere. Most are no further than their parent, and are `ready` at once. Under a large grammar,
// putting them all in the heap would cost several short parses.
type Search { found: List<Context?>, ready: List<Candidate>, costly: Heap<Candidate> = Heap() }

fn find_contexts(tables: Tables, placement: Placement) -> List<Context?> {
  claim is_reached(tables.grammar.start, result)
  claim every head in 0..result.size {
    if result[head] is not none { has_searched(tables, placement, head, result, []) }
  }

  var search = Search {
    found: List.filled(tables.texts.size, none),
    ready: [contexts.first_candidate(tables.grammar)],
  }

  while (search.ready.pop() else search.costly.pop(is_closer)) is some(outer) {
    invariant is_sought(tables.grammar.start, search.found, search.candidates())
    invariant every head in 0..search.found.size {
      if search.found[head] is not none {
        has_searched(tables, placement, head, search.found, search.candidates())
      }
    }

    if search.found[outer.construct] is not none { continue }
    search.found[outer.construct] = outer.context
    spec before = search
    for done, first in tables.first_slots[outer.construct] {
      invariant search.extends(before)
      invariant every earlier in tables.first_slots[outer.construct][..done] {
        has_looked_inside(tables, placement, earlier, search.found, search.candidates())
      }

      search.look_inside(tables, placement, outer, first)
    }
  }

  take search.found
}

// Makes candidates of the constructs in one of `outer`'s rules, whose slots begin at `first`.
fn Search.look_inside(
  edit self,
  tables: Tables,
  placement: Placement,
  outer: Candidate,
  first: Size,
) {
  claim @extends(old self) and has_looked_inside(tables, placement, first, @found, @candidates())

  for number in first..first + tables.body(tables.slots[first].dotted.rule).size {
    invariant every done in first..number {
      has_looked_at(tables, placement, done, @found, @candidates())
    }

    slot = tables.slots[number]
    some(:construct(inner)) = slot.next else continue
    (before, after) = (slot.margins.before, tables.slots[number + 1].margins.after)
    if not placement.allows(not before.is_zero(), not after.is_zero()) { continue }
    if @found[inner] is not none { continue }

    tokens = outer.context.tokens.plus(before).plus(after)
    context = Context { parent: slot.dotted, tokens }
    distance = tokens.minus(context_of(inner, tables.contexts).tokens)
    candidate = Candidate { construct: inner, context, distance }
    if distance == outer.distance {
      @ready.push(candidate)
    } else {
      @costly.push(candidate, is_closer)
    }
  }
}

// The construct has a context here.
pub spec fn Frame.has(self, tables: Tables, construct: Int) -> Bool {
  @contexts(tables).get(construct) is some(some(_))
}

// The start symbol has a context, and so has whatever fits inside a construct that has one.
pub spec fn Frame.misses_nothing(self, tables: Tables) -> Bool {
  @has(tables, tables.grammar.start) and every number, slot in tables.slots {
    if @has(tables, slot.head)
        and fits(tables, @placement, number)
        and slot.next is some(:construct(inner)) {
      @has(tables, inner)
    }
  }
}

// The rest of the rule, around the symbol after this slot, needs no tokens where there can be none.
pub spec fn fits(tables: Tables, placement: Placement, number: Int) -> Bool {
  0 <= number < tables.slots.size - 1
    and (tables.slots[number].margins.before.is_zero() or not placement.starts_document)
    and (tables.slots[number + 1].margins.after.is_zero() or not placement.ends_document)
}
