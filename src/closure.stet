// Why Earley's algorithm misses nothing, apart from how a chart is stored. This is all proof code.
//
// A chart is closed if whatever follows from each of its items is in it too. If a closed chart has
// no item that expects the next token, then no document has the tokens so far followed by that one.
// If it has no root, then no document ends with its tokens.

part proofs/closure

import ./contexts
import ./frame { Frame }
import ./numbered { Part, Surroundings }
import ./placement { Placement }
import ./shortest
import ./tables { Tables }

// A rule that has been matched from `origin` as far as `slot`.
pub spec data Progress { slot: Int, origin: Int }

// An item that waits for a construct. `top` is where Leo's shortcut goes from there.
pub spec data Wait { construct: Int, item: Progress, top: Progress? }

// What a chart has at one position.
pub spec data Column { items: List<Progress>, waits: List<Wait> }

pub spec fn Progress.advanced(self) -> Progress { Progress { slot: @slot + 1, origin: @origin } }

pub spec fn Wait.target(self) -> Progress { @top else @item }

pub spec fn next_of(tables: Tables, slot: Int) -> Part? {
  if 0 <= slot < tables.slots.size { tables.slots[slot].next } else { none }
}

pub spec fn head_of(tables: Tables, slot: Int) -> Int {
  if 0 <= slot < tables.slots.size { tables.slots[slot].head } else { -1 }
}

pub spec fn expects(tables: Tables, slot: Int, token: Size?) -> Bool {
  next_of(tables, slot) is some(:token(expected)) and expected == token
}

// The slot needs some other token, so an item for it would lead nowhere.
pub spec fn is_dead_end(tables: Tables, slot: Int, token: Size?) -> Bool {
  next_of(tables, slot) is some(:token(expected)) and expected != token
}

pub spec fn has_begun_everywhere(tables: Tables, items: [Progress]) -> Bool {
  every slot in 0..tables.slots.size {
    next_of(tables, slot) is none or items.has(Progress { slot, origin: 0 })
  }
}

pub spec fn has_predicted(
  tables: Tables,
  items: [Progress],
  construct: Int,
  position: Int,
  token: Size?,
) -> Bool {
  0 <= construct < tables.first_slots.size and every slot in tables.first_slots[construct] {
    is_dead_end(tables, slot, token) or items.has(Progress { slot, origin: position })
  }
}

// At the last position, an item may be left out if the rest of its rule needs tokens.
pub spec fn has_kept(tables: Tables, items: [Progress], item: Progress, is_last: Bool) -> Bool {
  items.has(item)
    or (is_last
      and 0 <= item.slot < tables.slots.size
      and not tables.slots[item.slot].margins.after.is_zero())
}

pub spec fn has_completed(
  tables: Tables,
  items: [Progress],
  waits: [Wait],
  construct: Int,
  is_last: Bool,
) -> Bool {
  every wait in waits {
    if wait.construct == construct { has_kept(tables, items, wait.target().advanced(), is_last) }
  }
}

pub spec fn has_scanned(
  tables: Tables,
  items: [Progress],
  before: [Progress],
  token: Size?,
  is_last: Bool,
) -> Bool {
  every item in before {
    if expects(tables, item.slot, token) { has_kept(tables, items, item.advanced(), is_last) }
  }
}

// `items` has all that follows from `item` at the position after `past`, before `token` is read.
pub spec fn has_followed(
  tables: Tables,
  past: [Column],
  items: [Progress],
  item: Progress,
  token: Size?,
) -> Bool {
  match next_of(tables, item.slot) {
    some(:token(_)) => true
    some(:construct(construct)) => has_predicted(tables, items, construct, past.size, token)
      and (not shortest.is_empty(:construct(construct), tables.texts) or items.has(item.advanced()))
    none => not (0 <= item.origin < past.size)
      or has_completed(tables, items, past[item.origin].waits, head_of(tables, item.slot), false)
  }
}

// `items` is all that the position after `past` should have.
pub spec fn is_full(
  tables: Tables,
  past: [Column],
  items: [Progress],
  tokens: [Size?],
  starts_document: Bool,
) -> Bool {
  if past.size >= tokens.size { return false }
  if past.size == 0 and not starts_document { return has_begun_everywhere(tables, items) }

  has_first_items = if past.size == 0 {
    has_predicted(tables, items, tables.grammar.start, 0, tokens[0])
  } else {
    has_scanned(tables, items, past[past.size - 1].items, tokens[past.size - 1], false)
  }

  has_first_items
    and every item in items { has_followed(tables, past, items, item, tokens[past.size]) }
}

// This item, at the last position, isn't a root, and `items` has all that follows from it.
pub spec fn is_no_root(
  tables: Tables,
  frame: Frame,
  past: [Column],
  items: [Progress],
  item: Progress,
) -> Bool {
  head = head_of(tables, item.slot)
  if item.origin == 0 { return not frame.has(tables, head) }
  0 < item.origin < past.size and has_completed(tables, items, past[item.origin].waits, head, true)
}

// `items` is all that the last position should have, and none of them is a root.
pub spec fn has_no_root(
  tables: Tables,
  frame: Frame,
  past: [Column],
  items: [Progress],
  tokens: [Size?],
) -> Bool {
  0 < past.size == tokens.size
    and has_scanned(tables, items, past[past.size - 1].items, tokens[past.size - 1], true)
    and every item in items { is_no_root(tables, frame, past, items, item) }
}

// Each item that needs a construct is waiting for it.
pub spec fn has_waits(tables: Tables, column: Column) -> Bool {
  every item in column.items {
    if next_of(tables, item.slot) is some(:construct(construct)) {
      any wait in column.waits { wait.construct == construct and wait.item == item }
    }
  }
}

// A shortcut only skips a rule that would be complete, and then it goes where completing it would.
// It never skips one that began at the first position, which could be a root.
pub spec fn is_safe(tables: Tables, wait: Wait, waits_at_origin: [Wait]) -> Bool {
  wait.top is none
    or wait.top == wait.item
    or (next_of(tables, wait.item.slot + 1) is none
      and wait.item.origin > 0
      and every outer in waits_at_origin {
        if outer.construct == head_of(tables, wait.item.slot) { outer.top == wait.top }
      })
}

pub spec fn has_safe_shortcuts(tables: Tables, columns: [Column], waits: [Wait]) -> Bool {
  every wait in waits {
    if 0 <= wait.item.origin < columns.size {
      is_safe(tables, wait, columns[wait.item.origin].waits)
    }
  }
}

pub spec fn is_closed(
  tables: Tables,
  columns: [Column],
  tokens: [Size?],
  starts_document: Bool,
) -> Bool {
  every at, column in columns {
    is_full(tables, columns[..at], column.items, tokens, starts_document)
      and has_waits(tables, column)
      and has_safe_shortcuts(tables, columns[..at + 1], column.waits)
  }
}

pub proof fn one_more_column(
  tables: Tables,
  past: [Column],
  column: Column,
  tokens: [Size?],
  starts_document: Bool,
) {
  require is_closed(tables, past, tokens, starts_document),
    is_full(tables, past, column.items, tokens, starts_document)
  require has_waits(tables, column), has_safe_shortcuts(tables, past + [column], column.waits)
  claim is_closed(tables, past + [column], tokens, starts_document)
}

// No document has the tokens up to and including the one at which a closed chart got stuck.
pub proof fn stuck_is_in_no_document(
  tables: Tables,
  frame: Frame,
  past: [Column],
  last: [Progress],
  tokens: [Size?],
) {
  require tables.misses_nothing(),
    is_closed(tables, past, tokens, frame.placement.starts_document),
    is_full(tables, past, last, tokens, frame.placement.starts_document)
  require every item in last { not expects(tables, item.slot, tokens[past.size]) }

  claim tables.grammar.is_never_at(tokens[..past.size + 1], frame.placement.without_end())

  has_no_surroundings(Stuck { tables, frame, past, last, tokens })
}

// No document ends with the tokens of a closed chart that has no root.
pub proof fn rootless_is_in_no_document(
  tables: Tables,
  frame: Frame,
  past: [Column],
  last: [Progress],
  tokens: [Size?],
) {
  require tables.misses_nothing(), frame.misses_nothing(tables), frame.placement.ends_document
  require is_closed(tables, past, tokens, frame.placement.starts_document),
    has_no_root(tables, frame, past, last, tokens)

  claim tables.grammar.is_never_at(tokens, frame.placement)

  has_no_surroundings(Stuck { tables, frame, past, last, tokens })
}

// No document is empty unless the start symbol is known to be.
pub proof fn empty_is_no_document(tables: Tables) {
  require tables.misses_nothing(),
    not shortest.is_empty(:construct(tables.grammar.start), tables.texts)
  claim tables.grammar.is_never_at([], Placement { starts_document: true, ends_document: true })

  prove every around: Surroundings {
    not tables.grammar.derives([:construct(tables.grammar.start)], around.steps, [])
  } by {
    if tables.grammar.derives([:construct(tables.grammar.start)], around.steps, []) {
      shortest.vanished_are_empty(
        tables.grammar,
        tables.texts,
        [:construct(tables.grammar.start)],
        around.steps,
      )
    }
  }
}
