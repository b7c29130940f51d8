// Earley's algorithm, started in the middle of a document.
//
// An item says that a rule has been matched from its origin to some position in the fragment. An
// ordinary parser begins with the start symbol's rules. This one begins with every rule at every
// slot, as though whatever comes before that slot had just been read. In the same way, every item
// counts as complete at the end of the fragment.
//
// Skipping symbols at either edge costs the tokens that an example needs for them. At each
// position, items are added in order of cost, so each one's link leads to its cheapest match.

import ./tables { Tables }

pub data Item {
  slot: Size,
  origin: Size,
  cost: Size,
  link: Link,

  // Only one link is kept. If no item in a match had a second, then that match is the only one.
  has_other_links: Bool = false,
}

// How an item came about. `previous` is the item for the same rule, one symbol earlier.
pub type Link =
  | begun
  | token(previous: Size)
  | empty(previous: Size)
  | construct(previous: Size, child: Size)
  | chain(previous: Size, innermost: Size)  // The items between these two were never made.

// An item whose next symbol is this construct.
//
// If it's the construct's only waiter, and needs nothing after it, then completing the construct
// can only complete it in turn, and so on up a chain. `chain_top` is that chain's last waiter.
// Going straight there is Leo's shortcut, without which a right-recursive list takes quadratic
// time.
data Waiter { construct: Size, item: Size, chain_top: Size? = none }

pub type Chart {
  pub readonly items: List<Item> = [],

  // The items that hold the whole fragment, and have no child that does.
  pub readonly roots: List<Size> = [],

  // The waiters at position p are from waiter_starts[p] to waiter_starts[p + 1], by construct.
  waiters: List<Waiter> = [],
  waiter_starts: List<Size> = [0],
}

// What's needed only while the chart is filled. All but `chart` is about the current position.
type Filler {
  chart: Chart = Chart {},
  position: Size = 0,
  end: Size,  // The fragment's last position.
  next_token: Size? = none,  // This is none for a token that the grammar doesn't have.
  scanned: List<Size> = [],  // The items that next_token continues.
  costly: Heap<Item> = Heap(),  // Items that wait their turn, in case a cheaper match turns up.
  known: Map<(Size, Size), Size> = Map(),  // The items, by slot and origin.
  predicted_at: List<Size>,  // For each construct, the last position where its rules were begun.
}

pub type Filled = accepted(Chart) | rejected(Size)

// Returns the chart, or the index of the first token that no surroundings could explain.
pub fn fill(tables: Tables, tokens: [Str]) -> Filled {
  var filler = Filler { end: tokens.size, predicted_at: List.filled(tables.texts.size, 0) }
  for at, token in tokens {
    filler.next_token = tables.grammar.token_numbers.get(token)
    first_item = filler.chart.items.size
    if at == 0 { filler.begin_everywhere(tables) } else { filler.step(tables) }
    if filler.scanned.is_empty() { return :rejected(at) }
    filler.chart.index_waiters()

    // Chains stop short of position 0. Its waiters weren't predicted, so they could form a cycle.
    if at > 0 { filler.chart.find_chains(tables, at, first_item) }
  }

  filler.step(tables)
  :accepted(take filler.chart)
}

// Every slot gets an item, so there's nothing to predict and no empty construct to step over.
fn Filler.begin_everywhere(edit self, tables: Tables) {
  for number, slot in tables.slots {
    if slot.next is none { continue }
    @chart.items.push(Item { slot: number, origin: 0, cost: slot.tokens_before, link: :begun })
    @await_next(tables, @chart.items.size - 1)
  }
}

// Moves past a token, and adds all the items that follow from it.
fn Filler.step(edit self, tables: Tables) {
  var id = @chart.items.size
  @position += 1
  @known.clear()
  for previous in replace(edit @scanned, []) { @advance(tables, previous, :token(previous), 0) }

  loop {
    while id < @chart.items.size {
      if @position == @end { @cut_off(tables, id) } else { @follow(tables, id) }
      id += 1
    }

    @add(@costly.pop(is_cheaper) else break)
  }
}

// Completes an item at the end of the fragment, however much of its rule is left.
fn Filler.cut_off(edit self, tables: Tables, id: Size) {
  if @chart.items[id].origin == 0 { @chart.roots.push(id) } else { @complete(tables, id) }
}

fn Filler.follow(edit self, tables: Tables, id: Size) {
  item = @chart.items[id]
  slot = tables.slots[item.slot]
  @await_next(tables, id)
  match slot.next {
    some(:token(_)) => {}
    some(:construct(construct)) => {
      @predict(tables, construct)
      if tables.can_be_empty(construct) { @advance(tables, id, :empty(id), 0) }
    }

    // An empty construct isn't completed, since its waiters have stepped over it, just above.
    none => if item.origin < @position { @complete(tables, id) }
  }
}

// Files an item where the symbol that it needs will find it.
fn Filler.await_next(edit self, tables: Tables, id: Size) {
  match tables.slots[@chart.items[id].slot].next {
    some(:token(token)) => if token == @next_token { @scanned.push(id) }
    some(:construct(construct)) => @chart.waiters.push(Waiter { construct, item: id })
    none => {}
  }
}

fn Filler.predict(edit self, tables: Tables, construct: Size) {
  if @predicted_at[construct] == @position { return }
  @predicted_at[construct] = @position
  for slot in tables.first_slots[construct] {
    // A construct may list thousands of words, and all but one would be stored for nothing.
    if tables.slots[slot].next is some(:token(token)) and token != @next_token { continue }
    @chart.items.push(Item { slot, origin: @position, cost: 0, link: :begun })
  }
}

fn Filler.complete(edit self, tables: Tables, child: Size) {
  item = @chart.items[child]
  (from, to) = @chart.waiters_for(tables.slots[item.slot].head, item.origin)
  for at in from..to {
    waiter = @chart.waiters[at]
    match waiter.chain_top {
      some(top) => @advance(tables, top, :chain(top, child), item.cost)
      none => @advance(tables, waiter.item, :construct(waiter.item, child), item.cost)
    }
  }
}

// Offers the item that's one symbol further on than `previous`.
fn Filler.advance(edit self, tables: Tables, previous: Size, link: Link, child_cost: Size) {
  before = @chart.items[previous]
  slot = before.slot + 1
  cut_cost = if @position == @end { tables.slots[slot].tokens_after } else { 0 }
  item = Item { slot, origin: before.origin, cost: before.cost + child_cost + cut_cost, link }
  if item.cost == 0 { @add(item) } else { @costly.push(item, is_cheaper) }
}

fn Filler.add(edit self, item: Item) {
  new_id = @chart.items.size
  id = @known.get_or_insert((item.slot, item.origin), new_id)
  if id == new_id { @chart.items.push(item) } else { @chart.items[id].has_other_links = true }
}

fn is_cheaper(a: Item, b: Item) -> Bool { a.cost < b.cost }

// Ends a position, by putting its waiters in order.
fn Chart.index_waiters(edit self) {
  from = @waiter_starts[@waiter_starts.size - 1]
  @waiters[from..].sort_by(waiter => waiter.construct)
  @waiter_starts.push(@waiters.size)
}

// Sets `chain_top` for a position's waiters. An item always comes after the waiter that predicted
// its rule, so the rest of its chain is already known.
fn Chart.find_chains(edit self, tables: Tables, position: Size, first_item: Size) {
  for id in first_item..@items.size {
    item = @items[id]
    slot = tables.slots[item.slot]
    some(:construct(construct)) = slot.next else continue
    if tables.slots[item.slot + 1].next is not none { continue }

    at = @only_waiter(construct, position) else continue
    above = @only_waiter(slot.head, item.origin)
    @waiters[at].chain_top =
      (if above is some(outer) { @waiters[outer].chain_top } else { none }) else id
  }
}

// Returns the waiter that's next above this item in a chain.
pub fn Chart.next_in_chain(self, tables: Tables, id: Size) -> Size {
  item = @items[id]
  at = @only_waiter(tables.slots[item.slot].head, item.origin) else panic("the item is in a chain")
  @waiters[at].item
}

fn Chart.only_waiter(self, construct: Size, position: Size) -> Size? {
  (from, to) = @waiters_for(construct, position)
  if to - from == 1 { from } else { none }
}

// Returns the range of `waiters` that wait for this construct at this position.
fn Chart.waiters_for(self, construct: Size, position: Size) -> (Size, Size) {
  from = @waiter_starts[position]
  here = @waiters[from..@waiter_starts[position + 1]]
  first = here.partition_point(waiter => waiter.construct < construct)
  (from + first, from + here.partition_point(waiter => waiter.construct <= construct))
}
