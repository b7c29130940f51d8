// Earley's algorithm, started in the middle of a document.
//
// An item says that a rule has been matched from its origin to some position in the fragment. An
// ordinary parser begins with the start symbol's rules. This one begins with every rule at every
// slot, as though whatever comes before that slot had just been read. In the same way, every item
// counts as complete at the end of the fragment.
//
// Neither applies at an edge that's the document's own. At its start, this begins as an ordinary
// parser does, and at its end, an item is kept only if the rest of its rule can be empty.
//
// Skipping symbols at either edge costs the tokens that an example needs for them. At each
// position, items are added in order of cost, so each one's link leads to its cheapest match.
//
// A chart is plain or padded, as layout.stet explains. Nothing gets past a padded chart's wildcard
// if that's beyond the document's start or end.
//
// The claims here show that a plain chart is closed, as closure.stet defines that, so a
// rejection is never wrong. They say nothing of costs or links.

part proofs/chart

import ./closure { Column, Progress, Wait }
import ./count { Count }
import ./frame { Frame }
import ./layout { Layout }
import ./numbered { Part }
import ./placement { Placement }
import ./reading { Node }
import ./tables { Tables }

pub data Item {
  slot: Size,
  origin: Size,
  cost: Count,
  link: Link,

  // Only one link is kept. If no item in a match had a second, then that match is the only one.
  has_other_links: Bool = false,
}

// How an item came about. `previous` is the item for the same rule, one symbol earlier.
pub type Link =
  | begun
  | token(previous: Size)
  | wildcard(previous: Size)
  | empty(previous: Size)
  | construct(previous: Size, child: Size)
  | chain(previous: Size, innermost: Size)  // The items between these two were never made.

// An item whose next symbol is this construct.
//
// If it's the construct's only waiter, and needs nothing after it, then completing the construct
// can only complete it in turn, and so on up a chain. `chain_top` is that chain's last waiter.
// Going straight there is Leo's shortcut, without which a right-recursive list takes quadratic
// time.
pub data Waiter { construct: Size, item: Size, chain_top: Size? = none }

// A construct between two positions. Two nodes match if they have the same one in a padded chart.
pub data Stretch { construct: Size, origin: Size, end: Size }

pub fn Stretch.of(tables: Tables, node: Node, padded: Layout) -> Stretch {
  Stretch {
    construct: tables.grammar.productions[node.rule].head,
    origin: if node.is_open_left { 0 } else { padded.start + node.start },
    end: if node.is_open_right { padded.last } else { padded.start + node.end },
  }
}

// Keeps a node out of every reading in a padded chart. With a rule, it only applies to that rule.
pub data Ban { stretch: Stretch, rule: Size? }

pub type Chart {
  pub readonly frame: Frame,
  pub readonly layout: Layout,
  pub readonly items: List<Item> = [],

  // Where each position's items begin. Only a padded chart keeps this.
  pub readonly item_starts: List<Size> = [],

  // The items that hold the whole fragment, and have no child that does. Each has a context.
  pub readonly roots: List<Size> = [],

  // The waiters at position p are from waiter_starts[p] to waiter_starts[p + 1], by construct.
  waiters: List<Waiter> = [],
  waiter_starts: List<Size> = [0],
}
  // The positions' ranges are in order, and the waiters' indexes are in range.
  claim @waiter_starts.size > 0
  claim every p, start in @waiter_starts {
    start <= @waiters.size and every earlier in 0..p { @waiter_starts[earlier] <= start }
  }
  claim every waiter in @waiters {
    waiter.item < @items.size and (waiter.chain_top else 0) < @items.size
  }

  // Each past position's waiters are sorted, and only those after the first have chains.
  claim every p in 1..@waiter_starts.size {
    every j in @waiter_starts[p - 1]..@waiter_starts[p] {
      every i in @waiter_starts[p - 1]..j { @waiters[i].construct <= @waiters[j].construct }
    }
  }
  claim every at in @waiter_starts[@waiter_starts.size - 1]..@waiters.size {
    @waiters[at].chain_top is none
  }
  claim @waiter_starts.size == 1
    or every at in @waiter_starts[0]..@waiter_starts[1] { @waiters[at].chain_top is none }

// What a construct that has been matched can be in a reading.
pub type Role =
  | inner  // It holds only some of the fragment, so it's the child of an item that waits for it.
  | root  // It holds all of the fragment, so nothing is above it.
  | misplaced  // It holds all of the fragment, but no document has it where the caller said.

pub fn Chart.role_of(self, tables: Tables, stretch: Stretch) -> Role {
  if not @layout.is_spanned(stretch.origin, stretch.end) { return :inner }
  if @frame.contexts(tables)[stretch.construct] is none { :misplaced } else { :root }
}

// What's needed only while the chart is filled. All but `chart` is about the current position.
type Filler {
  chart: Chart,
  position: Size = 0,
  first_item: Size = 0,
  next_token: Size? = none,  // This is none for a token that the grammar doesn't have.
  scanned: List<Size> = [],  // The items that next_token continues.
  costly: Heap<Item> = Heap(),  // Items that wait their turn, in case a cheaper match turns up.
  known: Map<(Size, Size), Size> = Map(),  // The items, by slot and origin.
  predicted_at: List<Int>,  // For each construct, where its rules were last begun, or else -1.
  past: ProofOnly<List<Column>> = proof_only([]),  // What each earlier position had.

  // Only a padded chart uses these.
  ban: Ban? = none,
  concluded: Set<(Size, Size)> = Set(),  // The constructs that end here, with their origins.
}
  claim @first_item <= @chart.items.size
  claim every key, id in @known {
    @first_item <= id < @chart.items.size
      and key == (@chart.items[id].slot, @chart.items[id].origin)
  }
  claim every last in @predicted_at { last <= @position }
  claim @chart.has_waits_of(@past)

pub type Filled = accepted(Chart) | rejected(Size)

// Returns the chart, or the index of the first token that no surroundings could explain. That's
// the fragment's size if every token could be explained, but the document can't end after them.
pub fn fill(tables: Tables, tokens: [Str], placement: Placement) -> Filled {
  spec numbers = tables.grammar.numbers_of(tokens)

  claim match result {
    :accepted(chart) => chart.frame.placement == placement
    :rejected(at) => at < tokens.size or (at == tokens.size and placement.ends_document)
  }

  claim if result is :rejected(at) and tables.misses_nothing() {
    if at < tokens.size {
      tables.grammar.is_never_at(numbers[..at + 1], placement.without_end())
    } else {
      tables.grammar.is_never_at(numbers, placement)
    }
  }

  var filler = Filler.new(tables, placement, Layout.plain(tokens.size))
  for at, token in tokens {
    invariant filler.past.size == at and filler.costly.size == 0
    invariant closure.is_closed(tables, filler.past, numbers, placement.starts_document)
    invariant if at == 0 {
      filler.is_new()
    } else {
      filler.position == at - 1
        and filler.can_scan(tables, filler.past[at - 1].items, numbers[at - 1])
    }

    filler.next_token = tables.grammar.token_numbers.get(token)
    if at == 0 { filler.begin(tables) } else { filler.step(tables) }
    prove closure.is_full(tables, filler.past, filler.offered(), numbers, placement.starts_document)
    prove filler.can_scan(tables, filler.offered(), numbers[at])
    if filler.scanned.is_empty() {
      proof if tables.misses_nothing() {
        closure.stuck_is_in_no_document(
          tables,
          filler.chart.frame,
          filler.past,
          filler.offered(),
          numbers,
        )
      }

      return :rejected(at)
    }

    spec past = filler.past
    filler.end_position(tables)
    proof closure.one_more_column(tables, past, filler.past[at], numbers, placement.starts_document)
  }

  filler.step(tables)

  // A document can end here if the chart has a root. But the empty fragment has no nodes, and so
  // never has one. It's at the end of every document, so it only falls short of being a whole one.
  falls_short = if tokens.is_empty() {
    placement.starts_document and not tables.can_be_empty(tables.grammar.start)
  } else {
    filler.chart.roots.is_empty()
  }

  if placement.ends_document and falls_short {
    proof if tables.misses_nothing() {
      if tokens.is_empty() {
        closure.empty_is_no_document(tables)
      } else {
        closure.rootless_is_in_no_document(
          tables,
          filler.chart.frame,
          filler.past,
          filler.offered(),
          numbers,
        )
      }
    }

    return :rejected(tokens.size)
  }

  :accepted(take filler.chart)
}

// Returns the padded chart of a fragment that's acceptable and isn't empty.
pub fn fill_padded(tables: Tables, tokens: [Str], placement: Placement, ban: Ban? = none) -> Chart {
  claim result.frame.placement == placement

  padded = Layout.padded(tokens.size)
  var filler = Filler { ..Filler.new(tables, placement, padded), ban }
  filler.chart.item_starts.push(0)
  if not placement.starts_document { filler.begin_everywhere(tables) }
  while filler.position < padded.last {
    filler.end_position(tables)
    filler.chart.item_starts.push(filler.chart.items.size)

    // This is the token after the position that the step leads to.
    filler.next_token = if tokens.get(filler.position + 1 - padded.start) is some(token) {
      tables.grammar.token_numbers.get(token)
    } else {
      none
    }

    filler.step(tables)
  }

  take filler.chart
}

fn Filler.new(tables: Tables, placement: Placement, layout: Layout) -> Filler {
  chart = Chart { frame: Frame.new(tables, placement), layout }
  Filler { chart, predicted_at: List.filled(tables.texts.size, -1) }
}

fn Filler.placement(self) -> Placement { @chart.frame.placement }

fn Filler.last(self) -> Size { @chart.layout.last }

// Adds the first position's items.
fn Filler.begin(edit self, tables: Tables) {
  proved require @is_new() and @is_followed_in_full() and @costly.size == 0
  claim @costly.size == 0 and @has_filed(tables, @chart.items.size)
  claim if @placement().starts_document {
    closure.has_predicted(tables, @offered(), tables.grammar.start, 0, @next_token)
      and @has_followed_all(tables)
  } else {
    closure.has_begun_everywhere(tables, @offered())
  }

  if @placement().starts_document {
    @predict(tables, tables.grammar.start)
    @close(tables)
  } else {
    @begin_everywhere(tables)
  }
}

// Every slot gets an item, so there's nothing to predict and no empty construct to step over.
fn Filler.begin_everywhere(edit self, tables: Tables) {
  proved require @chart.items.size == 0
  claim @has_filed(tables, @chart.items.size)
  claim closure.has_begun_everywhere(tables, @offered())

  for number, slot in tables.slots {
    invariant every earlier in 0..number {
      closure.next_of(tables, earlier) is none
        or @offered().has(Progress { slot: earlier, origin: 0 })
    }

    if slot.next is none { continue }
    @chart.items.push(Item { slot: number, origin: 0, cost: slot.margins.before, link: :begun })
    @await_next(tables, @chart.items.size - 1)
  }
}

// Moves past a token, and adds all the items that follow from it.
fn Filler.step(edit self, tables: Tables) {
  claim @position == old @position + 1 and @costly.size == 0
  claim @has_advanced(tables, (old self).chart, old @scanned)
  claim if @position < @last() { @has_filed(tables, @chart.items.size) }
  claim if @is_followed_in_full() { @has_followed_all(tables) }
  claim if @lacks_a_root() { @has_concluded_all(tables) }

  is_wildcard = @is_before_wildcard()
  @position += 1
  @first_item = @chart.items.size
  @known.clear()
  @concluded.clear()
  spec start = self
  for done, previous in replace(edit @scanned, []) {
    invariant @extends(start) and @has_advanced(tables, start.chart, (old @scanned)[..done])

    if is_wildcard {
      @advance(tables, previous, :wildcard(previous), Count(1))
    } else {
      @advance(tables, previous, :token(previous), Count(0))
    }
  }

  // Only a padded chart steps to the fragment's start. A root that's complete on the left begins
  // there, with nothing to predict it.
  if @position == @chart.layout.start {
    if @placement().starts_document {
      @predict(tables, tables.grammar.start)
    } else {
      for construct in 0..@predicted_at.size { @predict(tables, construct) }
    }
  }

  @close(tables)
}

// Adds all that follows from the current position's items. It's inline, since a call would add 1%
// to every parse.
inline fn Filler.close(edit self, tables: Tables) {
  proved require if @is_followed_in_full() { @has_predicted(tables) }
  claim @extends(old self) and @costly.size == 0
  claim if @position < @last() { @has_filed(tables, @chart.items.size) }
  claim if @is_followed_in_full() { @has_followed_all(tables) }
  claim if @lacks_a_root() { @has_concluded_all(tables) }

  var id = @first_item
  loop {
    invariant if @is_followed_in_full() { @has_followed(tables, id) }
    invariant if @lacks_a_root() { @has_concluded(tables, id) }

    while id < @chart.items.size {
      invariant @extends(old self) and @first_item <= id <= @chart.items.size
      invariant if @position < @last() { @has_filed(tables, id) }
      invariant if @is_followed_in_full() { @has_followed(tables, id) }
      invariant if @lacks_a_root() { @has_concluded(tables, id) }

      // At the end, an item counts as complete, however much of its rule is left.
      if @position == @last() { @conclude(tables, id) } else { @follow(tables, id) }
      id += 1
    }

    spec before = self
    @add(@costly.pop(is_cheaper) else break)
    prove @extends(before)
  }
}

fn Filler.is_before_wildcard(self) -> Bool {
  Layout { start, end, .. } = @chart.layout
  @chart.layout.is_padded()
    and (@position < start or (@position == end and not @placement().ends_document))
}

// Completes an item, or makes it a root if it holds the whole fragment.
fn Filler.conclude(edit self, tables: Tables, id: Size) {
  claim @extends(old self)
  claim if @is_followed_in_full() { @has_completed(tables, (old self).chart.items[id]) }
  claim if @lacks_a_root() and (old self).has_concluded(tables, id) {
    @has_concluded(tables, id + 1)
  }

  item = @chart.items[id]
  slot = tables.slots[item.slot]
  stretch = Stretch { construct: slot.head, origin: item.origin, end: @position }
  if @chart.layout.is_padded() and not @admit(stretch, slot.dotted.rule) { return }

  match @chart.role_of(tables, stretch) {
    :inner => @complete(tables, id)
    :root => @chart.roots.push(id)
    :misplaced => {}
  }
}

// Returns whether a padded chart has a use for this match of a rule.
fn Filler.admit(edit self, stretch: Stretch, rule: Size) -> Bool {
  if @ban is some(ban) and ban.applies_to(stretch, rule) { return false }

  // A wildcard can conclude thousands of a construct's rules, and the first is the cheapest.
  @concluded.add((stretch.construct, stretch.origin))
}

fn Ban.applies_to(self, stretch: Stretch, rule: Size) -> Bool {
  stretch == @stretch and (@rule is none or @rule == rule)
}

fn Filler.follow(edit self, tables: Tables, id: Size) {
  claim @extends(old self)
  claim if (old self).has_filed(tables, id) { @has_filed(tables, id + 1) }
  claim if @is_followed_in_full() and (old self).has_followed(tables, id) {
    @has_followed(tables, id + 1)
  }

  item = @chart.items[id]
  slot = tables.slots[item.slot]
  @await_next(tables, id)
  match slot.next {
    some(:token(_)) => {}
    some(:construct(construct)) => {
      @predict(tables, construct)
      if tables.can_be_empty(construct) { @advance(tables, id, :empty(id), Count(0)) }
    }

    // An empty construct isn't completed, since its waiters have stepped over it, just above.
    none => if item.origin < @position { @conclude(tables, id) }
  }
}

// Files an item where the symbol that it needs will find it.
fn Filler.await_next(edit self, tables: Tables, id: Size) {
  claim if (old self).has_filed(tables, id) { @has_filed(tables, id + 1) }

  match tables.slots[@chart.items[id].slot].next {
    some(:token(token)) => if token == @next_token or @is_before_wildcard() { @scanned.push(id) }
    some(:construct(construct)) => @chart.waiters.push(Waiter { construct, item: id })
    none => {}
  }
}

fn Filler.predict(edit self, tables: Tables, construct: Size) {
  claim @extends(old self)
    and construct < @predicted_at.size
    and @predicted_at[construct] == @position
  claim if (old self).has_predicted(tables) { @has_predicted(tables) }

  if @predicted_at[construct] == @position { return }
  @predicted_at[construct] = @position
  is_wildcard = @is_before_wildcard()
  for done, slot in tables.first_slots[construct] {
    invariant @extends(old self)
    invariant every first in tables.first_slots[construct][..done] {
      closure.is_dead_end(tables, first, @next_token)
        or @offered().has(Progress { slot: first, origin: @position })
    }

    // A construct may list thousands of words, and all but one would be stored for nothing.
    if not is_wildcard and tables.slots[slot].next is some(:token(token)) and token != @next_token {
      continue
    }

    @chart.items.push(Item { slot, origin: @position, cost: Count(0), link: :begun })
  }
}

fn Filler.complete(edit self, tables: Tables, child: Size) {
  claim @extends(old self) and @has_completed(tables, (old self).chart.items[child])

  item = @chart.items[child]
  (from, to) = @chart.waiters_for(tables.slots[item.slot].head, item.origin)
  for at in from..to {
    invariant @extends(old self)
    invariant every done in from..at {
      @has_kept(tables, (old self).chart.wait(done).target().advanced())
    }

    waiter = @chart.waiters[at]
    match waiter.chain_top {
      some(top) => @advance(tables, top, :chain(top, child), item.cost)
      none => @advance(tables, waiter.item, :construct(waiter.item, child), item.cost)
    }
  }
}

// Offers the item that's one symbol further on than `previous`.
fn Filler.advance(edit self, tables: Tables, previous: Size, link: Link, child_cost: Count) {
  claim @extends(old self) and @has_kept(tables, (old self).chart.progress(previous).advanced())

  before = @chart.items[previous]
  slot = before.slot + 1
  cut_cost = if @position == @last() { tables.slots[slot].margins.after } else { Count(0) }
  if not cut_cost.is_zero() and @placement().ends_document { return }

  cost = before.cost.plus(child_cost).plus(cut_cost)
  item = Item { slot, origin: before.origin, cost, link }
  if cost.is_zero() { @add(item) } else { @costly.push(item, is_cheaper) }
}

fn Filler.add(edit self, item: Item) {
  claim @extends(old self) and @offered().has(item.progress())

  new_id = @chart.items.size
  id = @known.get_or_insert((item.slot, item.origin), new_id)
  if id == new_id { @chart.items.push(item) } else { @chart.items[id].has_other_links = true }
}

fn is_cheaper(a: Item, b: Item) -> Bool { a.cost < b.cost }

// Readies the current position's waiters for the constructs that later positions complete.
fn Filler.end_position(edit self, tables: Tables) {
  proved require @position == @past.size
    and @costly.size == 0
    and @has_filed(tables, @chart.items.size)
  claim @past.size == @position + 1 and @past == old @past + [@past[@position]]
  claim @past[@position].items == (old self).offered()
    and closure.has_waits(tables, @past[@position])
  claim closure.has_safe_shortcuts(tables, @past, @past[@position].waits)

  @chart.index_waiters()

  // Chains stop short of the fragment's start. Its waiters weren't predicted by other items, so
  // they could form a cycle.
  if @position > @chart.layout.start { @chart.find_chains(tables, @position, @first_item, @ban) }
  @past =
    proof_only(@past + [Column { items: (old self).offered(), waits: @chart.waits_at(@position) }])
  proof safe_as_stored(@chart, tables, @past)
}

// Puts the newest position's waiters in order.
fn Chart.index_waiters(edit self) {
  spec first = (old self).open_waiters()

  claim @waiter_starts == old @waiter_starts + [@waiters.size]
    and @waiters.size == old @waiters.size
  claim every at in 0..first { @waiters[at] == (old @waiters)[at] }
  claim every at in first..@waiters.size {
    @waiters[at].chain_top is none
      and any moved in first..@waiters.size { @waiters[moved] == (old @waiters)[at] }
  }

  from = @waiter_starts[@waiter_starts.size - 1]
  @waiters[from..].sort_by(waiter => waiter.construct)
  @waiter_starts.push(@waiters.size)
}

// Sets `chain_top` for a position's waiters. An item always comes after the waiter that predicted
// its rule, so the rest of its chain is already known.
fn Chart.find_chains(edit self, tables: Tables, position: Size, first_item: Size, ban: Ban?) {
  proved require position > 0 and position + 2 == @waiter_starts.size
  proved require every at in @waiter_starts[position]..@waiters.size {
    @waiters[at].chain_top is none
  }

  proved require every id in first_item..@items.size {
    @has_waiter(tables, id, @waiter_starts[position], @waiter_starts[position + 1])
  }

  claim @differs_in_chains(old self, @waiter_starts[position])
  claim every at in @waiter_starts[position]..@waiters.size { @is_safe(tables, at) }

  for id in first_item..@items.size {
    invariant every at in @waiter_starts[position]..@waiters.size {
      @is_safe(tables, at) and (@waiters[at].item < id or @waiters[at].chain_top is none)
    }

    item = @items[id]
    slot = tables.slots[item.slot]
    some(:construct(construct)) = slot.next else continue
    if tables.slots[item.slot + 1].next is not none { continue }

    at = @only_waiter(construct, position) else continue

    // This item has a waiter, so it's the only one. Each `chain_top` is therefore set just once.
    prove @waiters[at].item == id

    // A chain ends at an item that may be banned, or the shortcut would skip the test for that.
    may_be_banned =
      ban?.stretch is some(banned) and (banned.construct, banned.origin) == (slot.head, item.origin)
    above = if may_be_banned { none } else { @only_waiter(slot.head, item.origin) }
    @waiters[at].chain_top =
      (if above is some(outer) { @waiters[outer].chain_top } else { none }) else id
  }
}

// Returns the waiter that's next above this item in a chain.
pub fn Chart.next_in_chain(self, tables: Tables, id: Size) -> Size {
  item = @items[id]
  at = @only_waiter(tables.slots[item.slot].head, item.origin) else panic("the item is in a chain")
  @waiters[at].item
}

pub fn Chart.waiting(self, construct: Size, position: Size) -> [Waiter] {
  (from, to) = @waiters_for(construct, position)
  @waiters[from..to]
}

fn Chart.only_waiter(self, construct: Size, position: Size) -> Size? {
  (from, to) = @waiters_for(construct, position)
  if to - from == 1 { from } else { none }
}

// Returns the range of `waiters` that wait for this construct at this position.
fn Chart.waiters_for(self, construct: Size, position: Size) -> (Size, Size) {
  claim position + 1 < @waiter_starts.size
  claim @waiter_starts[position] <= result.0 <= result.1 <= @waiter_starts[position + 1]
  claim every at in @waiter_starts[position]..@waiter_starts[position + 1] {
    (@waiters[at].construct == construct) == (result.0 <= at < result.1)
  }

  from = @waiter_starts[position]
  here = @waiters[from..@waiter_starts[position + 1]]
  first = here.partition_point(waiter => waiter.construct < construct)
  (from + first, from + here.partition_point(waiter => waiter.construct <= construct))
}
