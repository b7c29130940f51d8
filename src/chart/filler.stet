// The steps of Earley's algorithm, which fill either kind of chart a position at a time.

part of chart

// What's needed only while the chart is filled. All but `chart` is about the current position.
type Filler {
  chart: Chart,
  position: Size = 0,
  first_item: Size = 0,
  next_token: Size? = none,  // This is none for a token that the grammar doesn't have.
  scanned: List<Size> = [],  // The items that next_token continues.
  costly: Heap<Item> = Heap(),  // Items that wait their turn, in case a cheaper match turns up.
  known: Map<(Size, Size), Size> = Map(),  // The items, by slot and origin.
  predicted_at: List<Int>,  // For each construct, where its rules were last begun, or else -1.
  past: ProofOnly<List<Column>> = proof_only([]),  // What each earlier position had.

  // Only a padded chart uses these.
  ban: Ban? = none,
  concluded: Set<(Size, Size)> = Set(),  // The constructs that end here, with their origins.
}
  claim @first_item <= @chart.items.size
  claim every key, id in @known {
    @first_item <= id < @chart.items.size
      and key == (@chart.items[id].slot, @chart.items[id].origin)
  }
  claim every last in @predicted_at { last <= @position }
  claim @chart.has_waits_of(@past)

fn Filler.new(tables: Tables, placement: Placement, layout: Layout) -> Filler {
  chart = Chart { frame: Frame.new(tables, placement), layout }
  Filler { chart, predicted_at: List.filled(tables.texts.size, -1) }
}

fn Filler.placement(self) -> Placement { @chart.frame.placement }

fn Filler.last(self) -> Size { @chart.layout.last }

// Every slot gets an item, so there's nothing to predict and no empty construct to step over.
fn Filler.begin_everywhere(edit self, tables: Tables) {
  proved require @chart.items.size == 0
  claim @has_filed(tables, @chart.items.size)
  claim closure.has_begun_everywhere(tables, @offered())

  for number, slot in tables.slots {
    invariant every earlier in 0..number {
      closure.next_of(tables, earlier) is none
        or @offered().has(Progress { slot: earlier, origin: 0 })
    }

    if slot.next is none { continue }
    @chart.items.push(Item { slot: number, origin: 0, cost: slot.margins.before, link: :begun })
    @await_next(tables, @chart.items.size - 1)
  }
}

// Moves past a token, and adds all the items that follow from it.
fn Filler.step(edit self, tables: Tables) {
  claim @position == old @position + 1 and @costly.size == 0
  claim @has_advanced(tables, (old self).chart, old @scanned)
  claim if @position < @last() { @has_filed(tables, @chart.items.size) }
  claim if @is_followed_in_full() { @has_followed_all(tables) }
  claim if @lacks_a_root() { @has_concluded_all(tables) }

  is_wildcard = @is_before_wildcard()
  @position += 1
  @first_item = @chart.items.size
  @known.clear()
  @concluded.clear()
  spec start = self
  for done, previous in replace(edit @scanned, []) {
    invariant @extends(start) and @has_advanced(tables, start.chart, (old @scanned)[..done])

    if is_wildcard {
      @advance(tables, previous, :wildcard(previous), Count(1))
    } else {
      @advance(tables, previous, :token(previous), Count(0))
    }
  }

  // Only a padded chart steps to the fragment's start. A root that's complete on the left begins
  // there, with nothing to predict it.
  if @position == @chart.layout.start {
    if @placement().starts_document {
      @predict(tables, tables.grammar.start)
    } else {
      for construct in 0..@predicted_at.size { @predict(tables, construct) }
    }
  }

  @close(tables)
}

// Adds all that follows from the current position's items. It's inline, since a call would add 1%
// to every parse.
inline fn Filler.close(edit self, tables: Tables) {
  proved require if @is_followed_in_full() { @has_predicted(tables) }
  claim @extends(old self) and @costly.size == 0
  claim if @position < @last() { @has_filed(tables, @chart.items.size) }
  claim if @is_followed_in_full() { @has_followed_all(tables) }
  claim if @lacks_a_root() { @has_concluded_all(tables) }

  var id = @first_item
  loop {
    invariant if @is_followed_in_full() { @has_followed(tables, id) }
    invariant if @lacks_a_root() { @has_concluded(tables, id) }

    while id < @chart.items.size {
      invariant @extends(old self) and @first_item <= id <= @chart.items.size
      invariant if @position < @last() { @has_filed(tables, id) }
      invariant if @is_followed_in_full() { @has_followed(tables, id) }
      invariant if @lacks_a_root() { @has_concluded(tables, id) }

      // At the end, an item counts as complete, however much of its rule is left.
      if @position == @last() { @conclude(tables, id) } else { @follow(tables, id) }
      id += 1
    }

    spec before = self
    @add(@costly.pop(is_cheaper) else break)
    prove @extends(before)
  }
}

// Completes an item, or makes it a root if it holds the whole fragment.
fn Filler.conclude(edit self, tables: Tables, id: Size) {
  claim @extends(old self)
  claim if @is_followed_in_full() { @has_completed(tables, (old self).chart.items[id]) }
  claim if @lacks_a_root() and (old self).has_concluded(tables, id) {
    @has_concluded(tables, id + 1)
  }

  item = @chart.items[id]
  slot = tables.slots[item.slot]
  stretch = Stretch { construct: slot.head, origin: item.origin, end: @position }
  if @chart.layout.is_padded() and not @admit(stretch, slot.dotted.rule) { return }

  match @chart.role_of(tables, stretch) {
    :inner => @complete(tables, id, slot.head)
    :root => @chart.roots.push(id)
    :misplaced => {}
  }
}

fn Filler.follow(edit self, tables: Tables, id: Size) {
  claim @extends(old self)
  claim if (old self).has_filed(tables, id) { @has_filed(tables, id + 1) }
  claim if @is_followed_in_full() and (old self).has_followed(tables, id) {
    @has_followed(tables, id + 1)
  }

  item = @chart.items[id]
  slot = tables.slots[item.slot]
  @await_next(tables, id)
  match slot.next {
    some(:token(_)) => {}
    some(:construct(construct)) => {
      @predict(tables, construct)
      if tables.can_be_empty(construct) { @advance(tables, id, :empty(id), Count(0)) }
    }

    // An empty construct isn't completed, since its waiters have stepped over it, just above.
    none => if item.origin < @position { @conclude(tables, id) }
  }
}

// Files an item where the symbol that it needs will find it.
fn Filler.await_next(edit self, tables: Tables, id: Size) {
  claim if (old self).has_filed(tables, id) { @has_filed(tables, id + 1) }

  match tables.slots[@chart.items[id].slot].next {
    some(:token(token)) => if token == @next_token or @is_before_wildcard() { @scanned.push(id) }
    some(:construct(construct)) => @chart.waiters.push(Waiter { construct, item: id })
    none => {}
  }
}

fn Filler.predict(edit self, tables: Tables, construct: Size) {
  claim @extends(old self)
    and construct < @predicted_at.size
    and @predicted_at[construct] == @position
  claim if (old self).has_predicted(tables) { @has_predicted(tables) }

  if @predicted_at[construct] == @position { return }
  @predicted_at[construct] = @position
  is_wildcard = @is_before_wildcard()
  for done, slot in tables.first_slots[construct] {
    invariant @extends(old self)
    invariant every first in tables.first_slots[construct][..done] {
      closure.is_dead_end(tables, first, @next_token)
        or @offered().has(Progress { slot: first, origin: @position })
    }

    // A construct may list thousands of words, and all but one would be stored for nothing.
    if not is_wildcard and tables.slots[slot].next is some(:token(token)) and token != @next_token {
      continue
    }

    @chart.items.push(Item { slot, origin: @position, cost: Count(0), link: :begun })
  }
}

// Advances each item that was waiting for the child's construct.
fn Filler.complete(edit self, tables: Tables, child: Size, construct: Size) {
  proved require construct == closure.head_of(tables, @chart.progress(child).slot)
  claim @extends(old self) and @has_completed(tables, (old self).chart.items[child])

  item = @chart.items[child]
  (from, to) = @chart.waiters_for(construct, item.origin)
  for at in from..to {
    invariant @extends(old self)
    invariant every done in from..at {
      @has_kept(tables, (old self).chart.wait(done).target().advanced())
    }

    waiter = @chart.waiters[at]
    match waiter.chain_top {
      some(top) => @advance(tables, top, :chain(top, child), item.cost)
      none => @advance(tables, waiter.item, :construct(waiter.item, child), item.cost)
    }
  }
}

// Offers the item that's one symbol further on than `previous`.
fn Filler.advance(edit self, tables: Tables, previous: Size, link: Link, child_cost: Count) {
  claim @extends(old self) and @has_kept(tables, (old self).chart.progress(previous).advanced())

  before = @chart.items[previous]
  slot = before.slot + 1
  cut_cost = if @position == @last() { tables.slots[slot].margins.after } else { Count(0) }
  if not cut_cost.is_zero() and @placement().ends_document { return }

  cost = before.cost.plus(child_cost).plus(cut_cost)
  item = Item { slot, origin: before.origin, cost, link }
  if cost.is_zero() { @add(item) } else { @costly.push(item, is_cheaper) }
}

fn Filler.add(edit self, item: Item) {
  claim @extends(old self) and @offered().has(item.progress())

  new_id = @chart.items.size
  id = @known.get_or_insert((item.slot, item.origin), new_id)
  if id == new_id { @chart.items.push(item) } else { @chart.items[id].has_other_links = true }
}

fn is_cheaper(a: Item, b: Item) -> Bool { a.cost < b.cost }

// Readies the current position's waiters for the constructs that later positions complete.
fn Filler.end_position(edit self, tables: Tables) {
  proved require @position == @past.size
    and @costly.size == 0
    and @has_filed(tables, @chart.items.size)
  claim @past.size == @position + 1 and @past == old @past + [@past[@position]]
  claim @past[@position].items == (old self).offered()
    and closure.has_waits(tables, @past[@position])
  claim closure.has_safe_shortcuts(tables, @past, @past[@position].waits)

  @chart.index_waiters()

  // Chains stop short of the fragment's start. Its waiters weren't predicted by other items, so
  // they could form a cycle.
  if @position > @chart.layout.start { @chart.find_chains(tables, @position, @first_item, @ban) }
  @past =
    proof_only(@past + [Column { items: (old self).offered(), waits: @chart.waits_at(@position) }])
  proof safe_as_stored(@chart, tables, @past)
}
