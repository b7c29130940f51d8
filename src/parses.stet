// Says what a parse tree is, and what it means for a reading's nodes to be cut from one. This is
// all proof code, and shares nothing with the code that cuts them.

import ./reading { Child, Node, Reading }
import ./rules { Rule, Symbol }

// A subtree of a whole document. Its positions count from the fragment's first token, so those in
// the prefix are negative. A token has no use for `rule`.
pub spec data Branch { symbol: Symbol, rule: Size, start: Int, end: Int, children: List<Branch> }

// The branch is a parse of its stretch of the document, whose first `offset` tokens are the prefix.
pub spec fn Branch.is_parse(self, rules: [Rule], document: [Text], offset: Int) -> Bool {
  if not (0 <= offset + @start <= offset + @end <= document.size) { return false }
  match @symbol {
    :token(name) => @children.size == 0 and @end == @start + 1 and document[offset + @start] == name
    :construct(name) => @rule < rules.size
      and rules[@rule].name == name
      and @children.size == rules[@rule].body.size
      and (every at, child in @children { child.symbol == rules[@rule].body[at] })
      and @is_tiled()
      and every child in @children { child.is_parse(rules, document, offset) }
  }
}

// The children cover the branch's tokens from left to right, with no gap or overlap.
pub spec fn Branch.is_tiled(self) -> Bool {
  @boundary(@children.size) == @end and every at, child in @children {
    child.start == @boundary(at) and @start <= child.start <= child.end <= @end
  }
}

// Where the first `count` children end.
pub spec fn Branch.boundary(self, count: Int) -> Int {
  if 0 < count <= @children.size { @children[count - 1].end } else { @start }
}

pub spec fn Branch.holds_fragment(self, size: Int) -> Bool {
  @symbol is :construct(_) and @start <= 0 and @end >= size
}

// `inner` is the smallest construct in this branch that holds the fragment.
pub spec fn Branch.narrows_to(self, inner: Branch, size: Int) -> Bool {
  @holds_fragment(size)
    and ((self == inner and every child in @children { not child.holds_fragment(size) })
      or any child in @children { child.narrows_to(inner, size) })
}

// A tree of a whole document, and the branch of it that each node stands for.
pub spec data Cut { whole: Branch, branches: List<Branch> }

// The reading's nodes are the fragment's part of some parse of its example.
pub spec fn is_from_a_parse(found: Reading, rules: [Rule], start: Text) -> Bool {
  any cut: Cut {
    cut.whole.symbol == :construct(start)
      and cut.whole.start == -found.prefix.size
      and cut.whole.end == found.tokens.size + found.suffix.size
      and cut.has_parses(rules, found.prefix + found.tokens + found.suffix, found.prefix.size)
      and cut.fits(found.nodes, found.tokens.size)
  }
}

pub spec fn Cut.has_parses(self, rules: [Rule], document: [Text], offset: Int) -> Bool {
  @whole.is_parse(rules, document, offset)
    and every branch in @branches { branch.is_parse(rules, document, offset) }
}

pub spec fn Cut.fits(self, nodes: [Node], size: Int) -> Bool {
  @branches.size == nodes.size > 0
    and @whole.narrows_to(@branches[0], size)
    and every id, node in nodes { shows(node, @branches[id], id, @branches, size) }
}

// The node, whose number is `id`, is what the fragment sees of the branch.
pub spec fn shows(node: Node, branch: Branch, id: Int, branches: [Branch], size: Int) -> Bool {
  branch.start <= size
    and branch.end >= 0
    and branch.symbol == :construct(node.name)
    and branch.rule == node.rule
    and node.start == max(branch.start, 0)
    and node.end == min(branch.end, size)
    and node.is_open_left == (branch.start < 0)
    and node.is_open_right == (branch.end > size)
    and shows_children(node, branch.children, id, branches, size)
}

// A child is missing just if it lies beyond an edge at which the node is open.
pub spec fn shows_children(
  node: Node,
  children: [Branch],
  id: Int,
  branches: [Branch],
  size: Int,
) -> Bool {
  first = node.missing_before.size
  end = first + node.children.size

  children.size == end + node.missing_after.size and every at, inner in children {
    (at < first) == (node.is_open_left and inner.end <= 0)
      and (at >= end) == (node.is_open_right and inner.start >= size)
      and if at < first {
        node.missing_before[at] == inner.symbol
      } else if at >= end {
        node.missing_after[at - end] == inner.symbol
      } else {
        points_to(node.children[at - first], inner, id, branches)
      }
  }
}

pub spec fn points_to(child: Child, branch: Branch, parent: Int, branches: [Branch]) -> Bool {
  match child {
    :token(at) => branch.symbol is :token(_) and branch.start == at
    :node(id) =>
      branch.symbol is :construct(_) and parent < id < branches.size and branches[id] == branch
  }
}
