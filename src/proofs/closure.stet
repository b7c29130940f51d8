// The induction behind `stuck_is_in_no_document` and `rootless_is_in_no_document`.

part of closure

// A chart that has got stuck at its last position, whose items are `last`. Either none of them
// expects the next token, or the document has to end there and none of them is a root.
spec data Stuck {
  tables: Tables,
  frame: Frame,
  past: List<Column>,
  last: List<Progress>,
  tokens: List<Size?>,
}

spec fn Stuck.starts_document(self) -> Bool { @frame.placement.starts_document }

spec fn Stuck.is_at_end(self) -> Bool { @past.size >= @tokens.size }

// How many of the tokens no document has.
spec fn Stuck.count(self) -> Int { min(@past.size + 1, @tokens.size) }

spec fn Stuck.leaves_room(self, prefix: [Size?], suffix: [Size?]) -> Bool {
  (prefix.size == 0 or not @starts_document()) and (suffix.size == 0 or not @is_at_end())
}

spec fn Stuck.is_valid(self) -> Bool {
  @tables.misses_nothing()
    and is_closed(@tables, @past, @tokens, @starts_document())
    and if @is_at_end() {
      @frame.misses_nothing(@tables) and has_no_root(@tables, @frame, @past, @last, @tokens)
    } else {
      is_full(@tables, @past, @last, @tokens, @starts_document())
        and every item in @last { not expects(@tables, item.slot, @tokens[@past.size]) }
    }
}

// Any text may have come before this position.
spec fn Stuck.is_open(self, position: Int) -> Bool { position == 0 and not @starts_document() }

spec fn Stuck.items(self, position: Int) -> [Progress] {
  if 0 <= position < @past.size { @past[position].items } else { @last }
}

// The chart has this item, or left it out on purpose.
spec fn Stuck.covers(self, position: Int, item: Progress) -> Bool {
  0 <= item.slot < @tables.slots.size
    and 0 <= item.origin <= position < @count()
    and (item.origin < position
      or @is_open(position)
      or shortest.are_empty(behind(@tables, item.slot), @tables.texts))
    and (@is_open(position)
      or @items(position).has(item)
      or is_dead_end(@tables, item.slot, @tokens[position])
      or (next_of(@tables, item.slot) is none
        and item.origin < position
        and has_completed(
          @tables,
          @items(position),
          @past[item.origin].waits,
          head_of(@tables, item.slot),
          false,
        )))
}

// `outer` has the rules that `item` is inside, from the innermost out. Each needs the one before.
spec fn Stuck.covers_outer(self, item: Progress, outer: [Progress]) -> Bool {
  if outer.size == 0 {
    return item.origin == 0 and head_of(@tables, item.slot) == @tables.grammar.start
  }

  next_of(@tables, outer[0].slot) is some(:construct(construct))
    and construct == head_of(@tables, item.slot)
    and @covers(item.origin, outer[0])
    and @covers_outer(outer[0], outer[1..])
}

// A rule's symbols on each side of a slot.
spec fn behind(tables: Tables, slot: Int) -> [Part] {
  dotted = tables.slots.get(slot)?.dotted else return []
  body = tables.grammar.productions.get(dotted.rule)?.body else return []
  body[..min(dotted.dot, body.size)]
}

spec fn ahead(tables: Tables, slot: Int) -> [Part] {
  dotted = tables.slots.get(slot)?.dotted else return []
  body = tables.grammar.productions.get(dotted.rule)?.body else return []
  body[min(dotted.dot, body.size)..]
}

spec fn ahead_of_all(tables: Tables, outer: [Progress]) -> [Part] {
  if outer.size == 0 {
    []
  } else {
    ahead(tables, outer[0].slot + 1) + ahead_of_all(tables, outer[1..])
  }
}

proof fn has_no_surroundings(stuck: Stuck) {
  spec grammar = stuck.tables.grammar
  spec tokens = stuck.tokens[..stuck.count()]

  require stuck.is_valid()

  claim every around: Surroundings {
    if stuck.leaves_room(around.prefix, around.suffix) {
      not grammar.derives(
        [:construct(grammar.start)],
        around.steps,
        around.prefix + tokens + around.suffix,
      )
    }
  } by {
    if stuck.leaves_room(around.prefix, around.suffix) {
      cannot_start(stuck, around.prefix, around.suffix, around.steps)
    }
  }
}

proof fn cannot_start(stuck: Stuck, prefix: [Size?], suffix: [Size?], steps: [Size]) {
  spec tables = stuck.tables
  spec document = prefix + stuck.tokens[..stuck.count()] + suffix

  require stuck.is_valid(), stuck.leaves_room(prefix, suffix)

  claim not tables.grammar.derives([:construct(tables.grammar.start)], steps, document)

  if not tables.grammar.derives([:construct(tables.grammar.start)], steps, document) { return }
  body = tables.grammar.productions[steps[0]].body
  shortest.derived_are_known(tables.grammar, tables.texts, body, steps[1..], document)
  slot = first_slot(tables, steps[0])
  cannot_derive(stuck, 0, Progress { slot, origin: 0 }, [], prefix, suffix, steps[1..])
}

// Follows a derivation a step at a time. The chart covers each state that it passes through, so it
// can't get past the token that no item expects, or end where there's no root.
proof fn cannot_derive(
  stuck: Stuck,
  position: Int,
  item: Progress,
  outer: [Progress],
  prefix: [Size?],
  suffix: [Size?],
  steps: [Size],
) {
  require stuck.is_valid(), stuck.covers(position, item), stuck.covers_outer(item, outer)
  require stuck.leaves_room(prefix, suffix), prefix.size == 0 or position == 0
  decreases (steps.size, prefix.size + stuck.past.size - position, outer.size)
  claim not stuck.tables.grammar.derives(
    ahead(stuck.tables, item.slot) + ahead_of_all(stuck.tables, outer),
    steps,
    prefix + stuck.tokens[position..stuck.count()] + suffix,
  )

  tables = stuck.tables
  parts = ahead(tables, item.slot) + ahead_of_all(tables, outer)
  tokens = prefix + stuck.tokens[position..stuck.count()] + suffix
  if not tables.grammar.derives(parts, steps, tokens) { return }

  steps_over(tables, item.slot)
  rest = ahead(tables, item.slot + 1) + ahead_of_all(tables, outer)

  // The rule is complete, so the derivation goes on in the one around it.
  if next_of(tables, item.slot) is none {
    completing(stuck, position, item, outer[0])
    cannot_derive(stuck, position, outer[0].advanced(), outer[1..], prefix, suffix, steps)
    return
  }

  // A token comes from the prefix, where every slot is covered, or else from the fragment.
  if parts[0] is :token(_) {
    if prefix.size > 0 {
      cannot_derive(stuck, 0, item.advanced(), outer, prefix[1..], suffix, steps)
    } else if stuck.is_at_end() and position + 1 == stuck.count() {
      shortest.vanished_are_empty(tables.grammar, tables.texts, rest, steps)
      scanning_last(stuck, item)
      cannot_end(stuck, item.advanced(), outer)
    } else {
      scanning(stuck, position, item)
      cannot_derive(stuck, position + 1, item.advanced(), outer, prefix, suffix, steps)
    }

    return
  }

  // The next step begins a rule for a construct. That rule can be finished, so it was predicted.
  body = tables.grammar.productions[steps[0]].body
  shortest.derived_are_known(tables.grammar, tables.texts, body + rest, steps[1..], tokens)
  inner = Progress { slot: first_slot(tables, steps[0]), origin: position }
  cannot_derive(stuck, position, inner, [item] + outer, prefix, suffix, steps[1..])
}

proof fn scanning(stuck: Stuck, position: Int, item: Progress) {
  require stuck.is_valid(), stuck.covers(position, item)
  require expects(stuck.tables, item.slot, stuck.tokens[position])
  require not stuck.is_at_end() or position + 1 < stuck.count()
  claim stuck.covers(position + 1, item.advanced())
}

proof fn completing(stuck: Stuck, position: Int, item: Progress, waiter: Progress) {
  spec tables = stuck.tables

  require stuck.is_valid(), stuck.covers(position, item), stuck.covers(item.origin, waiter)
  require next_of(tables, item.slot) is none
  require next_of(tables, waiter.slot) is some(:construct(construct))
    and construct == head_of(tables, item.slot)

  claim stuck.covers(position, waiter.advanced())

  if stuck.is_open(position) { return }
  prove stuck.items(item.origin).has(waiter)

  // The construct is empty, and its waiter has stepped over it.
  if item.origin == position {
    prove stuck.items(position).has(waiter.advanced())
    return
  }

  // Otherwise the waiter was advanced, or a safe shortcut went past it.
  waits = stuck.past[item.origin].waits
  prove has_completed(tables, stuck.items(position), waits, head_of(tables, item.slot), false)
  prove has_safe_shortcuts(tables, stuck.past[..item.origin + 1], waits)
}

// The last position has this item, or a shortcut went past it.
spec fn Stuck.covers_at_end(self, item: Progress) -> Bool {
  0 <= item.slot < @tables.slots.size and is_no_root(@tables, @frame, @past, @last, item)
}

proof fn scanning_last(stuck: Stuck, item: Progress) {
  spec position = stuck.count() - 1

  require stuck.is_valid(), stuck.is_at_end(), stuck.covers(position, item)
  require expects(stuck.tables, item.slot, stuck.tokens[position])
  require shortest.are_empty(ahead(stuck.tables, item.slot + 1), stuck.tables.texts)

  claim stuck.covers_at_end(item.advanced())

  prove stuck.items(position).has(item)
}

// If all the rules around the last token could end after it, then one of them would be a root.
proof fn cannot_end(stuck: Stuck, item: Progress, outer: [Progress]) {
  spec tables = stuck.tables

  require stuck.is_valid(),
    stuck.is_at_end(),
    stuck.covers_at_end(item),
    stuck.covers_outer(item, outer)
  decreases outer.size

  claim not shortest.are_empty(ahead_of_all(tables, outer), tables.texts)

  if not shortest.are_empty(ahead_of_all(tables, outer), tables.texts) { return }
  if item.origin == 0 {
    has_context(stuck, item, outer)
    return
  }

  completing_last(stuck, item, outer[0])
  cannot_end(stuck, outer[0].advanced(), outer[1..])
}

proof fn completing_last(stuck: Stuck, item: Progress, waiter: Progress) {
  spec tables = stuck.tables

  require stuck.is_valid(), stuck.is_at_end(), item.origin > 0
  require stuck.covers_at_end(item), stuck.covers(item.origin, waiter)
  require next_of(tables, waiter.slot) is some(:construct(construct))
    and construct == head_of(tables, item.slot)
  require shortest.are_empty(ahead(tables, waiter.slot + 1), tables.texts)

  claim stuck.covers_at_end(waiter.advanced())

  steps_over(tables, waiter.slot)
  has_margins(tables, waiter.slot + 1)
  prove stuck.items(item.origin).has(waiter)
  waits = stuck.past[item.origin].waits
  prove has_safe_shortcuts(tables, stuck.past[..item.origin + 1], waits)
}

// The rules around a construct that holds the fragment show that it has a context.
proof fn has_context(stuck: Stuck, item: Progress, outer: [Progress]) {
  spec tables = stuck.tables

  require stuck.is_valid(), stuck.is_at_end(), item.origin == 0, stuck.covers_outer(item, outer)
  require shortest.are_empty(ahead_of_all(tables, outer), tables.texts)
  decreases outer.size

  claim stuck.frame.has(tables, head_of(tables, item.slot))

  if outer.size == 0 { return }
  has_context(stuck, outer[0], outer[1..])
  steps_over(tables, outer[0].slot)
}

proof fn has_margins(tables: Tables, slot: Int) {
  require tables.misses_nothing(), 0 <= slot < tables.slots.size
  claim tables.slots[slot].margins.before.is_zero()
    == shortest.are_empty(behind(tables, slot), tables.texts)
  claim tables.slots[slot].margins.after.is_zero()
    == shortest.are_empty(ahead(tables, slot), tables.texts)
}

// What the tables say of a slot and the one after it.
proof fn steps_over(tables: Tables, slot: Int) {
  require tables.misses_nothing(), 0 <= slot < tables.slots.size
  claim if next_of(tables, slot) is some(part) {
    slot + 1 < tables.slots.size
      and head_of(tables, slot + 1) == head_of(tables, slot)
      and ahead(tables, slot) == [part] + ahead(tables, slot + 1)
      and behind(tables, slot + 1) == behind(tables, slot) + [part]
  }

  claim if next_of(tables, slot) is some(:construct(construct)) {
    contexts.is_reached(construct, tables.contexts)
  }

  claim if next_of(tables, slot) is none {
    ahead(tables, slot).size == 0
      and (not shortest.are_empty(behind(tables, slot), tables.texts)
        or shortest.is_empty(:construct(tables.slots[slot].head), tables.texts))
  }
}

spec fn first_slot(tables: Tables, rule: Size) -> Int {
  production = tables.grammar.productions.get(rule) else return -1
  listed = tables.first_slots.get(production.head) else return -1
  found = listed.first_where(
    first => first < tables.slots.size
      and tables.slots[first].dotted.rule == rule
      and tables.slots[first].dotted.dot == 0
  ) else return -1
  found
}
