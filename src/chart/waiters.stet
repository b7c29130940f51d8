// Finds the items that wait for a construct, and the chains that they form.

part of chart

// An item whose next symbol is this construct.
//
// If it's the construct's only waiter, and needs nothing after it, then completing the construct
// can only complete it in turn, and so on up a chain. `chain_top` is that chain's last waiter.
// Going straight there is Leo's shortcut, without which a right-recursive list takes quadratic
// time.
pub data Waiter { construct: Size, item: Size, chain_top: Size? = none }

// Puts the newest position's waiters in order.
fn Chart.index_waiters(edit self) {
  spec first = (old self).open_waiters()

  claim @waiter_starts == old @waiter_starts + [@waiters.size]
    and @waiters.size == old @waiters.size
  claim every at in 0..first { @waiters[at] == (old @waiters)[at] }
  claim every at in first..@waiters.size {
    @waiters[at].chain_top is none
      and any moved in first..@waiters.size { @waiters[moved] == (old @waiters)[at] }
  }

  from = @waiter_starts[@waiter_starts.size - 1]
  @waiters[from..].sort_by(waiter => waiter.construct)
  @waiter_starts.push(@waiters.size)
}

// Sets `chain_top` for a position's waiters. An item always comes after the waiter that predicted
// its rule, so the rest of its chain is already known.
fn Chart.find_chains(edit self, tables: Tables, position: Size, first_item: Size, ban: Ban?) {
  proved require position > 0 and position + 2 == @waiter_starts.size
  proved require every at in @waiter_starts[position]..@waiters.size {
    @waiters[at].chain_top is none
  }

  proved require every id in first_item..@items.size {
    @has_waiter(tables, id, @waiter_starts[position], @waiter_starts[position + 1])
  }

  claim @differs_in_chains(old self, @waiter_starts[position])
  claim every at in @waiter_starts[position]..@waiters.size { @is_safe(tables, at) }

  for id in first_item..@items.size {
    invariant every at in @waiter_starts[position]..@waiters.size {
      @is_safe(tables, at) and (@waiters[at].item < id or @waiters[at].chain_top is none)
    }

    item = @items[id]
    slot = tables.slots[item.slot]
    some(:construct(construct)) = slot.next else continue
    if tables.slots[item.slot + 1].next is not none { continue }

    at = @only_waiter(construct, position) else continue

    // This item has a waiter, so it's the only one. Each `chain_top` is therefore set just once.
    prove @waiters[at].item == id

    // A chain ends at an item that may be banned, or the shortcut would skip the test for that.
    may_be_banned =
      ban?.stretch is some(banned) and (banned.construct, banned.origin) == (slot.head, item.origin)
    above = if may_be_banned { none } else { @only_waiter(slot.head, item.origin) }
    @waiters[at].chain_top =
      (if above is some(outer) { @waiters[outer].chain_top } else { none }) else id
  }
}

// Returns the waiter that's next above this item in a chain.
pub fn Chart.next_in_chain(self, tables: Tables, id: Size) -> Size {
  item = @items[id]
  at = @only_waiter(tables.slots[item.slot].head, item.origin) else panic("the item is in a chain")
  @waiters[at].item
}

pub fn Chart.waiting(self, construct: Size, position: Size) -> [Waiter] {
  (from, to) = @waiters_for(construct, position)
  @waiters[from..to]
}

fn Chart.only_waiter(self, construct: Size, position: Size) -> Size? {
  (from, to) = @waiters_for(construct, position)
  if to - from == 1 { from } else { none }
}

// Returns the range of `waiters` that wait for this construct at this position.
fn Chart.waiters_for(self, construct: Size, position: Size) -> (Size, Size) {
  claim position + 1 < @waiter_starts.size
  claim @waiter_starts[position] <= result.0 <= result.1 <= @waiter_starts[position + 1]
  claim every at in @waiter_starts[position]..@waiter_starts[position + 1] {
    (@waiters[at].construct == construct) == (result.0 <= at < result.1)
  }

  from = @waiter_starts[position]
  here = @waiters[from..@waiter_starts[position + 1]]
  first = here.partition_point(waiter => waiter.construct < construct)
  (from + first, from + here.partition_point(waiter => waiter.construct <= construct))
}
