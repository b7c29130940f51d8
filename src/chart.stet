// Earley's algorithm, started in the middle of a document.
//
// An item says that a rule has been matched from its origin to some position in the fragment. An
// ordinary parser begins with the start symbol's rules. This one begins with every rule at every
// slot, as though whatever comes before that slot had just been read.

import ./tables { Tables }

data Item { slot: Size, origin: Size }

// An item whose next symbol is this construct.
data Waiter { construct: Size, item: Size }

pub type Chart {
  items: List<Item> = [],

  // The waiters at position p are from waiter_starts[p] to waiter_starts[p + 1], by construct.
  waiters: List<Waiter> = [],
  waiter_starts: List<Size> = [0],
}

// What's needed only while the chart is filled. All but `chart` is about the current position.
type Filler {
  chart: Chart = Chart {},
  position: Size = 0,
  next_token: Size? = none,  // This is none for a token that the grammar doesn't have.
  scanned: List<Size> = [],  // The items that next_token continues.
  known: Set<(Size, Size)> = Set(),  // Each item's slot and origin.
  predicted_at: List<Size>,  // For each construct, the last position where its rules were begun.
}

pub type Filled = accepted(Chart) | rejected(Size)

// Returns the chart, or the index of the first token that no surroundings could explain.
pub fn fill(tables: Tables, tokens: [Str]) -> Filled {
  var filler = Filler { predicted_at: List.filled(tables.texts.size, 0) }
  for at, token in tokens {
    filler.next_token = tables.grammar.token_numbers.get(token)
    if at == 0 { filler.begin_everywhere(tables) } else { filler.step(tables) }
    if filler.scanned.is_empty() { return :rejected(at) }
    filler.chart.index_waiters()
  }

  :accepted(take filler.chart)
}

// Every slot gets an item, so there's nothing to predict and no empty construct to step over.
fn Filler.begin_everywhere(edit self, tables: Tables) {
  for number, slot in tables.slots {
    if slot.next is none { continue }
    @chart.items.push(Item { slot: number, origin: 0 })
    @await_next(tables, @chart.items.size - 1)
  }
}

// Moves past a token, and adds all the items that follow from it.
fn Filler.step(edit self, tables: Tables) {
  var id = @chart.items.size
  @position += 1
  @known.clear()
  for previous in replace(edit @scanned, []) { @advance(previous) }

  while id < @chart.items.size {
    @follow(tables, id)
    id += 1
  }
}

fn Filler.follow(edit self, tables: Tables, id: Size) {
  item = @chart.items[id]
  slot = tables.slots[item.slot]
  @await_next(tables, id)
  match slot.next {
    some(:token(_)) => {}
    some(:construct(construct)) => {
      @predict(tables, construct)
      if tables.can_be_empty(construct) { @advance(id) }
    }

    // An empty construct isn't completed, since its waiters have stepped over it, just above.
    none => if item.origin < @position { @complete(slot.head, item.origin) }
  }
}

// Files an item where the symbol that it needs will find it.
fn Filler.await_next(edit self, tables: Tables, id: Size) {
  match tables.slots[@chart.items[id].slot].next {
    some(:token(token)) => if token == @next_token { @scanned.push(id) }
    some(:construct(construct)) => @chart.waiters.push(Waiter { construct, item: id })
    none => {}
  }
}

fn Filler.predict(edit self, tables: Tables, construct: Size) {
  if @predicted_at[construct] == @position { return }
  @predicted_at[construct] = @position
  for slot in tables.first_slots[construct] { @chart.items.push(Item { slot, origin: @position }) }
}

fn Filler.complete(edit self, construct: Size, origin: Size) {
  (from, to) = @chart.waiters_for(construct, origin)
  for at in from..to { @advance(@chart.waiters[at].item) }
}

// Adds the item that's one symbol further on than `previous`.
fn Filler.advance(edit self, previous: Size) {
  item = Item { ..@chart.items[previous], slot: @chart.items[previous].slot + 1 }
  if @known.add((item.slot, item.origin)) { @chart.items.push(item) }
}

// Ends a position, by putting its waiters in order.
fn Chart.index_waiters(edit self) {
  from = @waiter_starts[@waiter_starts.size - 1]
  @waiters[from..].sort_by(waiter => waiter.construct)
  @waiter_starts.push(@waiters.size)
}

// Returns the range of `waiters` that wait for this construct at this position.
fn Chart.waiters_for(self, construct: Size, position: Size) -> (Size, Size) {
  from = @waiter_starts[position]
  here = @waiters[from..@waiter_starts[position + 1]]
  first = here.partition_point(waiter => waiter.construct < construct)
  (from + first, from + here.partition_point(waiter => waiter.construct <= construct))
}
