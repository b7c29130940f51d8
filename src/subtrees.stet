// Finds the largest nodes of a reading that pass some test.

part proofs/subtrees

import ./reading { Child, Node, Reading }

// Returns the wanted nodes that aren't inside another wanted one, from left to right. Only the
// proof reads `wanted`, which has the answer of `is_wanted` for each node.
pub fn find_largest(
  tree: Reading,
  wanted: ProofOnly<List<Bool>>,
  is_wanted: pure fn(Size, Node) -> Bool,
) -> List<Size> {
  proved require wanted.size == tree.nodes.size
    and every id, node in tree.nodes { is_wanted(id, node) == wanted[id] }
  claim every id in result { id < tree.nodes.size and wanted[id] }
  claim if tree.has_parents_first() { result == largest(tree.nodes, wanted) }

  var found = List<Size>(), pending = reading.root_as_list(tree)
  while pending.pop() is some(child) {
    invariant if tree.has_parents_first() {
      found + largest_among(tree.nodes, wanted, pending.reversed(), no_parent)
        == largest(tree.nodes, wanted)
    }

    spec rest = pending.reversed()
    proof joined(tree.nodes, wanted, [child], rest, no_parent)
    :node(id) = child else continue
    node = tree.nodes[id]
    if is_wanted(id, node) {
      found.push(id)
    } else {
      pending.append(node.children.reversed())
      prove pending.reversed() == node.children + rest
      proof if tree.has_parents_first() { joined(tree.nodes, wanted, node.children, rest, id) }
    }
  }

  found
}

// A child's number is larger than its parent's, and this is smaller than any node's.
const no_parent = -1

// The largest wanted nodes in the whole tree, whose root is node 0.
pub spec fn largest(nodes: [Node], wanted: [Bool]) -> [Size] {
  largest_among(nodes, wanted, [:node(0)], no_parent)
}

// The largest wanted nodes in these children of `parent`, from left to right. A child that doesn't
// come after `parent` is skipped, so that this ends even if the nodes aren't a tree.
pub spec fn largest_among(nodes: [Node], wanted: [Bool], children: [Child], parent: Int) -> [Size] {
  decreases (max(nodes.size - parent, 0), children.size)

  first = children.first() else return []
  later = largest_among(nodes, wanted, children[1..], parent)
  :node(id) = first else return later
  if not (parent < id < nodes.size) { return later }

  if wanted.get(id) == true {
    [id] + later
  } else {
    largest_among(nodes, wanted, nodes[id].children, id) + later
  }
}
