// What a caller can rely on when it walks a reading's nodes, said with no mention of a parse. This
// is all proof code.

part proofs/shape

import ./parses { Branch, Cut }
import ./reading { Child, Node, Reading }
import ./rules { Rule, Symbol }

pub spec fn is_well_formed(found: Reading, rules: [Rule]) -> Bool {
  (found.nodes.is_empty()
      or (found.nodes[0].start == 0 and found.nodes[0].end == found.tokens.size))
    and every id, node in found.nodes {
      is_in_range(found, id)
        and lines_up(found, node, rules)
        and is_covered(found, node)
        and is_open_at_edges(found, node)
    }
}

// The node's indexes are in range, and its children come after it.
spec fn is_in_range(found: Reading, id: Int) -> Bool {
  node = found.nodes.get(id) else return false
  node.start <= node.end <= found.tokens.size and every child in node.children {
    match child {
      :token(at) => at < found.tokens.size
      :node(inner) => id < inner < found.nodes.size
    }
  }
}

// The missing symbols and the children spell out the node's rule.
spec fn lines_up(found: Reading, node: Node, rules: [Rule]) -> Bool {
  rule = rules.get(node.rule) else return false
  rule.name == node.name
    and rule.body
      == node.missing_before
        + node.children.map(child => symbol_of(found, child))
        + node.missing_after
}

// The children cover the node's tokens from left to right, with no gap or overlap.
spec fn is_covered(found: Reading, node: Node) -> Bool {
  boundary(found, node, node.children.size) == node.end
    and every at, child in node.children { extent_of(found, child).0 == boundary(found, node, at) }
}

// Symbols are missing only on an open side, which is at the fragment's edge. A child is open only
// if it's at that end of an open parent, so the open nodes on each side form one chain.
spec fn is_open_at_edges(found: Reading, node: Node) -> Bool {
  (if node.is_open_left { node.start == 0 } else { node.missing_before.is_empty() })
    and (if node.is_open_right {
      node.end == found.tokens.size
    } else {
      node.missing_after.is_empty()
    })
    and every at, child in node.children {
      if child is :node(id) and found.nodes.get(id) is some(inner) {
        (not inner.is_open_left or (node.is_open_left and at == 0))
          and (not inner.is_open_right or (node.is_open_right and at == node.children.size - 1))
      }
    }
}

spec fn symbol_of(found: Reading, child: Child) -> Symbol {
  match child {
    :token(at) => :token(found.tokens.get(at) else "")
    :node(id) => :construct(found.nodes.get(id)?.name else "")
  }
}

spec fn extent_of(found: Reading, child: Child) -> (Int, Int) {
  match child {
    :token(at) => (at, at + 1)
    :node(id) => (found.nodes.get(id)?.start else 0, found.nodes.get(id)?.end else 0)
  }
}

// Where a node's first `count` children end.
spec fn boundary(found: Reading, node: Node, count: Int) -> Int {
  if 0 < count <= node.children.size {
    extent_of(found, node.children[count - 1]).1
  } else {
    node.start
  }
}

pub proof fn follows_from_a_parse(found: Reading, rules: [Rule], start: Text) {
  require found.tokens.size > 0, parses.is_from_a_parse(found, rules, start)
  claim is_well_formed(found, rules)

  prove every cut: Cut {
    if is_cut(found, rules, cut) { is_well_formed(found, rules) }
  } by {
    follows_from_a_cut(found, rules, cut)
  }
}
