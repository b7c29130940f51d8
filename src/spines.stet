// Finds the nodes that are in every reading, without listing the readings.
//
// Take one reading, and one position in the padded chart. The items and constructs that end there
// lie on a single path, its spine, from the largest of them down to the token before that position.
// All the readings' spines at that position make up a graph, and each path through the graph is
// some reading's. So a construct is in every reading just if it's on every path.
//
// A spine begins at a root, or at an item that a later spine continues. So this goes backward, from
// the last position to the first. It keeps only one position's graph at a time, since an ambiguous
// grammar's would take cubic memory in all.

import graph { Graph }
import ./chart { Chart, Waiter }
import ./placement { Placement }
import ./stretch { Stretch }
import ./tables { Tables }

// The stretches that are in every reading. Each has its rule, if that's in every reading too. There
// can't be two such rules, since a construct inside its own match could take that one's place.
pub type Unavoidable = Map<Stretch, Size?>

// Every spine is given the same first vertex and the same last one, and these are their numbers.
const entry: Size = 0
const exit: Size = 1

type Vertex =
  | entry_or_exit
  | construct(construct: Size, origin: Size)
  | concluded(rule: Size, origin: Size)
  | partial(slot: Size, origin: Size)

// `previous` is the item at an earlier position that `upper` continues, if it does. If that has a
// `chain_top`, then `upper` is the top of its chain, and the vertices between are left out.
data Edge { upper: Size, lower: Size, previous: Size? = none, chain_top: Size? = none }

type Spines {
  tables: read Tables,
  chart: read Chart,
  is_continued: List<Bool>,  // For each item, whether some reading continues it further on.

  // These are about the current position.
  position: Size = 0,
  numbers: Map<Vertex, Size> = Map(),
  vertices: List<Vertex> = [],
  edges: List<Edge> = [],
}

// The fragment has to be acceptable with this placement.
pub fn find_unavoidable(tables: Tables, tokens: [Str], placement: Placement) -> Unavoidable {
  var found: Unavoidable = Map()
  if tokens.is_empty() { return found }

  padded = chart.fill_padded(tables, tokens, placement)
  var spines = Spines { tables, chart: padded, is_continued: List.filled(padded.items.size, false) }
  for end in reverse padded.layout.start + 1..padded.layout.last + 1 {
    spines.connect(end)
    spines.keep_used()

    // A rule comes just after its construct.
    for vertex in spines.on_every_path() {
      match vertex {
        :construct(construct, origin) => found[Stretch { construct, origin, end }] = none
        :concluded(rule, origin) => {
          found[Stretch { construct: tables.grammar.productions[rule].head, origin, end }] = rule
        }
        :entry_or_exit | :partial(_, _) => {}
      }
    }
  }

  found
}

// Makes the graph of all that ends at a position, whether or not a reading uses it.
fn Spines.connect(edit self, position: Size) {
  @position = position
  @numbers.clear()
  @vertices.clear()
  @vertices.grow_by(2, :entry_or_exit)
  @edges.clear()

  // A reading that's complete on the right has nothing that ends after the last wildcard.
  first_item = @chart.item_starts[position]
  if position == @chart.layout.last and @chart.roots.any(root => root < first_item) {
    @edges.push(Edge { upper: entry, lower: exit })
  }

  for id in first_item..(@chart.item_starts.get(position + 1) else @chart.items.size) {
    item = @chart.items[id]
    if item.origin == position { continue }

    own = @item_number(item.slot, item.origin)
    if @is_continued[id] { @edges.push(Edge { upper: entry, lower: own }) }
    if item.link is :token(previous) | :wildcard(previous) {
      @edges.push(Edge { upper: own, lower: exit, previous })
    }

    slot = @tables.slots[item.slot]
    if @is_concluded(item.slot) {
      if @add_construct(slot.head, item.origin, own) is some(construct) {
        @connect_upward(construct, slot.head, item.origin)
      }
    } else if slot.next is some(:construct(next)) and @tables.can_be_empty(next) {
      @edges.push(Edge { upper: @item_number(item.slot + 1, item.origin), lower: own })
    }
  }
}

// Puts a construct above one of its rules. Returns the construct's number if it's new.
fn Spines.add_construct(edit self, construct: Size, origin: Size, rule_number: Size) -> Size? {
  count = @vertices.size
  upper = @number(:construct(construct, origin))
  @edges.push(Edge { upper, lower: rule_number })
  if upper == count { upper } else { none }
}

fn Spines.connect_upward(edit self, lower: Size, construct: Size, origin: Size) {
  match @chart.role_of(@tables, Stretch { construct, origin, end: @position }) {
    :inner => for Waiter { item, chain_top, .. } in @chart.waiting(construct, origin) {
      @edges.push(Edge { upper: @advanced(chain_top else item), lower, previous: item, chain_top })
    }
    :root => @edges.push(Edge { upper: entry, lower })
    :misplaced => {}
  }
}

// Drops the edges that no reading uses, and notes the items that the others continue.
fn Spines.keep_used(edit self) {
  is_used = @graph().reached([entry])  // allow(slow-guard): the list has one item.
  for edge in replace(edit @edges, []) {
    if is_used[edge.upper] { @keep(edge) }
  }
}

// Keeps an edge. If it stands for a chain, this fills in the vertices that were left out.
fn Spines.keep(edit self, edge: Edge) {
  var rest = edge
  while rest.previous is some(waiter) and rest.chain_top is some(top) and waiter != top {
    item = @chart.items[waiter]
    :construct(_, origin) = @vertices[rest.lower] else panic("a chain is made of constructs")

    // If a later position has been this way, then in some reading `lower` goes on past here. That
    // reading has nothing that begins before `lower` and ends here, so the rest of the chain can be
    // avoided, and needs no vertices. Making them at every position would take quadratic time.
    if @is_continued[waiter] and item.origin < origin { break }

    @is_continued[waiter] = true
    upper = @advanced(waiter)
    @edges.push(Edge { upper, lower: rest.lower })

    // A construct that's already in the graph has its own way up.
    rest.lower = @add_construct(@tables.slots[item.slot].head, item.origin, upper) else return
    rest.previous = @chart.next_in_chain(@tables, waiter)
  }

  if rest.previous is some(previous) { @is_continued[previous] = true }
  @edges.push(rest)
}

// Returns the vertices that every spine passes through, from the top down.
fn Spines.on_every_path(self) -> List<Vertex> {
  dominators = @graph().dominators(entry)
  var found = List<Vertex>(), lower = exit
  while dominators.immediate_dominator(lower) is some(upper) {
    found.push(@vertices[upper])
    lower = upper
  }

  found.reversed()
}

fn Spines.graph(self) -> Graph {
  Graph.from_edges(@vertices.size, @edges.map(edge => (Int(edge.upper), Int(edge.lower))))
    else panic("one position has under 2^30 vertices and edges")
}

fn Spines.is_concluded(self, slot: Size) -> Bool {
  @tables.slots[slot].next is none or @position == @chart.layout.last
}

// Returns the number of the item that's one symbol further on than this one.
fn Spines.advanced(edit self, id: Size) -> Size {
  @item_number(@chart.items[id].slot + 1, @chart.items[id].origin)
}

// A rule's concluded items share a vertex, wherever the fragment's end cuts them off.
fn Spines.item_number(edit self, slot: Size, origin: Size) -> Size {
  rule = @tables.slots[slot].dotted.rule
  @number(if @is_concluded(slot) { :concluded(rule, origin) } else { :partial(slot, origin) })
}

fn Spines.number(edit self, vertex: Vertex) -> Size {
  number = @numbers.get_or_insert(vertex, @vertices.size)
  if number == @vertices.size { @vertices.push(vertex) }
  number
}
