// What a fragment was understood to be.

import ./placement { Placement }
import ./rules { Symbol }
import ./subtrees

// One way to understand a fragment.
pub data Reading {
  // A tree whose root, at 0, is the smallest construct that holds the whole fragment. A parent
  // comes before its children. The empty fragment has no nodes.
  nodes: List<Node>,

  // Whether any document, or another parse of this one, would give the fragment different nodes.
  // Here and below, a document counts only if it has the fragment where the caller said.
  has_others: Bool,

  // These three form a valid document. Unless this is a rival, no document has fewer tokens around
  // the fragment.
  prefix: List<Text>,
  tokens: List<Text>,
  suffix: List<Text>,
}

// A construct that's wholly or partly in the fragment.
pub data Node {
  name: Text,
  rule: Size,  // An index into the grammar's rules.

  // The fragment's tokens that it covers, not counting `end`.
  start: Size,
  end: Size,

  // It's open on a side if it has tokens beyond that edge of the fragment.
  is_open_left: Bool,
  is_open_right: Bool,

  // These three line up with the rule's body. An open node may have no missing symbols, since its
  // first or last child can be what's cut off.
  missing_before: List<Symbol>,
  children: List<Child>,
  missing_after: List<Symbol>,
}

// An index into a reading's `tokens` or its `nodes`.
pub type Child = token(Size) | node(Size)

pub fn Node.is_complete(self) -> Bool { not @is_open_left and not @is_open_right }

// Returns the nodes that the fragment's start cuts through, from the outermost in.
pub fn Reading.open_left(self) -> List<Size> {
  claim result == range_list(0, @nodes.size).filter(id => @nodes[id].is_open_left)

  @nodes_where(node => node.is_open_left)
}

// Returns the nodes that the fragment's end cuts through, from the outermost in.
pub fn Reading.open_right(self) -> List<Size> {
  claim result == range_list(0, @nodes.size).filter(id => @nodes[id].is_open_right)

  @nodes_where(node => node.is_open_right)
}

// Returns the complete nodes that aren't inside another complete one, from left to right.
pub fn Reading.complete_subtrees(self) -> List<Size> {
  claim every id in result {
    id < @nodes.size and not @nodes[id].is_open_left and not @nodes[id].is_open_right
  }

  claim if @has_parents_first() {
    result == subtrees.largest(@nodes, which_are_complete(@nodes))
  }

  subtrees.find_largest(
    self,
    proof_only(which_are_complete(@nodes)),
    (_, node) => node.is_complete(),
  )
}

Reading is Shown {
  fn text(self) -> Text { outline(self, _ => "") }
}

// Writes the tree on one line, with dots on each open side, as in `sum(... "+" product("n"))`.
// `mark_of` is given each node's index, and says what goes after its name.
pub fn outline(found: Reading, mark_of: fn(Size) -> Text) -> Text {
  var out = "", pending = root_as_list(found).map(root => Piece.child(root))

  // What goes before the next word. Looking at the end of `out` would copy it all in JavaScript.
  var gap: Str = ""
  while pending.pop() is some(piece) {
    match piece {
      :child(:token(at)) => {
        out.add("{gap}{Symbol.token(found.tokens[at])}")
        gap = " "
      }
      :child(:node(id)) => {
        node = found.nodes[id]
        out.add("{gap}{node.name}{mark_of(id)}(")
        if node.is_open_left { out.add("...") }
        gap = if node.is_open_left { " " } else { "" }
        pending.push(:end_of(id))
        for child in reverse node.children { pending.push(:child(child)) }
      }
      :end_of(id) => {
        if found.nodes[id].is_open_right { out.add("{gap}...") }
        out.add(")")
        gap = " "
      }
    }
  }

  out
}

type Piece = child(Child) | end_of(Size)

pub fn root_as_list(found: Reading) -> List<Child> {
  if found.nodes.is_empty() { [] } else { [:node(0)] }
}

fn Reading.nodes_where(self, is_wanted: fn(Node) -> Bool) -> List<Size> {
  var found = List<Size>()
  for id, node in @nodes {
    if is_wanted(node) { found.push(id) }
  }

  found
}

// The example has no token, and the tree no open node, beyond the document's start or end.
pub spec fn Reading.is_at(self, placement: Placement) -> Bool {
  placement.leaves_room(@prefix.size, @suffix.size) and every node in @nodes {
    not (placement.starts_document and node.is_open_left)
      and not (placement.ends_document and node.is_open_right)
  }
}

// The numbers of the nodes among its children.
pub spec fn Node.inner_nodes(self) -> [Int] {
  @children.flat_map(child => if child is :node(id) { [Int(id)] } else { [] })
}

// Each node's number, once for each time that it's a child.
pub spec fn listed_nodes(nodes: [Node]) -> [Int] { nodes.flat_map(node => node.inner_nodes()) }

// Every node but the root is a child exactly once.
pub spec fn is_one_tree(nodes: [Node]) -> Bool {
  is_permutation(listed_nodes(nodes), range_list(1, max(nodes.size, 1)))
}

pub spec fn Reading.has_parents_first(self) -> Bool {
  every id, node in @nodes {
    every child in node.children {
      if child is :node(inner) { id < inner }
    }
  }
}

spec fn which_are_complete(nodes: [Node]) -> [Bool] {
  nodes.map(node => not node.is_open_left and not node.is_open_right)
}

// The largest complete nodes in these children of `parent`, from left to right. For the whole tree,
// give it the root as `[:node(0)]`, and -1 to mean no parent. Only callers' claims use this. Their
// proofs by induction follow its recursion, so it can't just call `largest_among`.
pub spec fn Reading.complete_among(self, children: [Child], parent: Int) -> [Size] {
  decreases (max(@nodes.size - parent, 0), children.size)
  claim result == subtrees.largest_among(@nodes, which_are_complete(@nodes), children, parent)

  first = children.first() else return []
  later = @complete_among(children[1..], parent)
  :node(id) = first else return later
  if not (parent < id < @nodes.size) { return later }

  node = @nodes[id]
  if node.is_open_left or node.is_open_right {
    @complete_among(node.children, id) + later
  } else {
    [id] + later
  }
}
