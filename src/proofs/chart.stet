// Relates a chart, as it's stored, to the columns that closure.stet reasons about.

part of chart

spec fn Item.progress(self) -> Progress { Progress { slot: @slot, origin: @origin } }

spec fn Chart.progress(self, id: Int) -> Progress {
  if 0 <= id < @items.size { @items[id].progress() } else { Progress { slot: -1, origin: -1 } }
}

spec fn Chart.wait(self, at: Int) -> Wait {
  waiter = @waiters.get(at) else return Wait { construct: -1, item: @progress(-1), top: none }
  top: Progress? = if waiter.chain_top is some(id) { @progress(id) } else { none }
  Wait { construct: waiter.construct, item: @progress(waiter.item), top }
}

spec fn Chart.waits_at(self, position: Int) -> [Wait] {
  require 0 <= position < @waiter_starts.size - 1
  claim result.size == @waiter_starts[position + 1] - @waiter_starts[position]
  claim every i, wait in result { wait == @wait(@waiter_starts[position] + i) }

  range_list(@waiter_starts[position], @waiter_starts[position + 1]).map(at => @wait(at))
}

spec fn Chart.has_waits_of(self, columns: [Column]) -> Bool {
  @waiter_starts.size == columns.size + 1 and every p, column in columns {
    column.waits.size == @waiter_starts[p + 1] - @waiter_starts[p]
      and every i, wait in column.waits { wait == @wait(@waiter_starts[p] + i) }
  }
}

// Where the waiters of the position that's being filled begin.
spec fn Chart.open_waiters(self) -> Int { @waiter_starts[@waiter_starts.size - 1] }

// If the item needs a construct, it has a waiter in from..to.
spec fn Chart.has_waiter(self, tables: Tables, id: Int, from: Int, to: Int) -> Bool {
  if closure.next_of(tables, @progress(id).slot) is not some(:construct(_)) { return true }
  any at in from..to {
    0 <= at < @waiters.size
      and @waiters[at].item == id
      and closure.next_of(tables, @progress(id).slot) == Part.construct(@waiters[at].construct)
  }
}

// This is `closure.is_safe`, for a stored waiter.
spec fn Chart.is_safe(self, tables: Tables, at: Int) -> Bool {
  waiter = @waiters.get(at) else return false
  item = @progress(waiter.item)
  waiter.chain_top is none
    or waiter.chain_top == waiter.item
    or (closure.next_of(tables, item.slot + 1) is none
      and 0 < item.origin < @waiter_starts.size - 1
      and every outer in @waiter_starts[item.origin]..@waiter_starts[item.origin + 1] {
        if @waiters[outer].construct == closure.head_of(tables, item.slot) {
          @waiters[outer].chain_top == waiter.chain_top
        }
      })
}

proof fn safe_as_stored(chart: Chart, tables: Tables, columns: [Column]) {
  spec first = chart.waiter_starts[columns.size - 1]
  spec waits = columns[columns.size - 1].waits

  require columns.size > 0, chart.has_waits_of(columns)
  require every at in first..chart.waiters.size { chart.is_safe(tables, at) }

  claim closure.has_safe_shortcuts(tables, columns, waits)
}

// The waiters are the same, but for the `chain_top` of those from `first` on.
spec fn Chart.differs_in_chains(self, before: Chart, first: Int) -> Bool {
  @waiters.size == before.waiters.size and every at, waiter in @waiters {
    waiter.construct == before.waiters[at].construct
      and waiter.item == before.waiters[at].item
      and (at >= first or waiter.chain_top == before.waiters[at].chain_top)
  }
}

// The current position's items, with those that wait their turn.
spec fn Filler.offered(self) -> [Progress] {
  opaque

  claim every id in @first_item..@chart.items.size { result.has(@chart.items[id].progress()) }
  claim every item in @costly.items() { result.has(item.progress()) }
  claim every each in result {
    (any id in @first_item..@chart.items.size { @chart.items[id].progress() == each })
      or any item in @costly.items() { item.progress() == each }
  }

  (@chart.items[@first_item..] + @costly.items()).map(item => item.progress())
}

// No item or root has been lost.
spec fn Filler.extends(self, before: Filler) -> Bool {
  @chart.items.size >= before.chart.items.size
    and @chart.roots.size >= before.chart.roots.size
    and (every id, item in before.chart.items {
      @chart.items[id].slot == item.slot and @chart.items[id].origin == item.origin
    })
    and every item in before.offered() { @offered().has(item) }
}

spec fn Filler.is_plain(self) -> Bool {
  @chart.layout.start == 0 and @chart.layout.end == @chart.layout.last
}

spec fn Filler.is_new(self) -> Bool {
  @position == 0 and @chart.items.size == 0 and every last in @predicted_at { last < 0 }
}

spec fn Filler.has_kept(self, tables: Tables, item: Progress) -> Bool {
  closure.has_kept(tables, @offered(), item, @position == @chart.layout.last)
}

spec fn Filler.has_advanced(self, tables: Tables, before: Chart, ids: [Size]) -> Bool {
  every id in ids {
    id >= before.items.size or @has_kept(tables, before.progress(id).advanced())
  }
}

// Each of these items that expects the token is in `scanned`.
spec fn Filler.can_scan(self, tables: Tables, items: [Progress], token: Size?) -> Bool {
  every item in items {
    if closure.expects(tables, item.slot, token) {
      any id in @scanned { @chart.progress(id) == item }
    }
  }
}

// The current position's items before `done` are where the symbols that they need will find them.
spec fn Filler.has_filed(self, tables: Tables, done: Int) -> Bool {
  done <= @chart.items.size and every id in @first_item..done {
    @chart.has_waiter(tables, id, @chart.open_waiters(), @chart.waiters.size)
      and (not closure.expects(tables, @chart.items[id].slot, @next_token)
        or any scanned in @scanned { scanned == id })
  }
}

spec fn Filler.has_predicted(self, tables: Tables) -> Bool {
  every construct, last in @predicted_at {
    if last == @position {
      closure.has_predicted(tables, @offered(), construct, @position, @next_token)
    }
  }
}

// All that follows from the current position's items before `done` has been offered.
spec fn Filler.has_followed(self, tables: Tables, done: Int) -> Bool {
  @has_filed(tables, done) and @has_predicted(tables) and every id in @first_item..done {
    closure.has_followed(tables, @past, @offered(), @chart.items[id].progress(), @next_token)
  }
}

spec fn Filler.has_followed_all(self, tables: Tables) -> Bool {
  every item in @offered() {
    closure.has_followed(tables, @past, @offered(), item, @next_token)
  }
}

// Everything that waited for this concluded item has been offered one symbol further on.
spec fn Filler.has_completed(self, tables: Tables, item: Item) -> Bool {
  item.origin < @past.size
    and closure.has_completed(
      tables,
      @offered(),
      @past[item.origin].waits,
      closure.head_of(tables, item.slot),
      @position == @chart.layout.last,
    )
}

// A padded chart doesn't complete its roots or a banned node, and nothing follows the last
// position.
spec fn Filler.is_followed_in_full(self) -> Bool {
  @is_plain() and @position < @chart.layout.last and @position == @past.size
}

// This is the last position of a plain chart, where the document ends, and there's no
// root so far.
spec fn Filler.lacks_a_root(self) -> Bool {
  @is_plain()
    and @position == @chart.layout.last == @past.size
    and @chart.frame.placement.ends_document
    and @chart.roots.size == 0
}

// The last position's items before `done` have been completed, or can't be roots.
spec fn Filler.has_concluded(self, tables: Tables, done: Int) -> Bool {
  done <= @chart.items.size and every id in @first_item..done {
    closure.is_no_root(tables, @chart.frame, @past, @offered(), @chart.items[id].progress())
  }
}

spec fn Filler.has_concluded_all(self, tables: Tables) -> Bool {
  every item in @offered() {
    closure.is_no_root(tables, @chart.frame, @past, @offered(), item)
  }
}
