// Terms for the proof that the search misses no context.

part of frame

spec fn Search.candidates(self) -> [Candidate] { @ready + @costly.items() }

// No candidate has been lost.
spec fn Search.extends(self, before: Search) -> Bool {
  every each in before.candidates() { @candidates().has(each) }
}

spec fn has_looked_at(
  tables: Tables,
  placement: Placement,
  number: Int,
  found: [Context?],
  candidates: [Candidate],
) -> Bool {
  if fits(tables, placement, number) and tables.slots[number].next is some(:construct(inner)) {
    is_sought(inner, found, candidates)
  } else {
    true
  }
}

spec fn has_looked_inside(
  tables: Tables,
  placement: Placement,
  first: Size,
  found: [Context?],
  candidates: [Candidate],
) -> Bool {
  rule = tables.slots.get(first)?.dotted.rule else return false
  production = tables.grammar.productions.get(rule) else return false
  every number in first..first + production.body.size {
    has_looked_at(tables, placement, number, found, candidates)
  }
}

spec fn has_searched(
  tables: Tables,
  placement: Placement,
  head: Int,
  found: [Context?],
  candidates: [Candidate],
) -> Bool {
  listed = tables.first_slots.get(head) else return false
  every first in listed {
    has_looked_inside(tables, placement, first, found, candidates)
  }
}
