// A plain model of the lists of nodes that a reading gives. It walks down from the root by
// recursion, and calls none of a reading's methods.

import midparse { Graded, Node, Reading }

// Expects the lists that SPEC.md promises to be those of the reading's tree.
pub fn expect_right_lists(reading: Reading) {
  roots: List<Size> = if reading.nodes.is_empty() { [] } else { [0] }
  in_order = roots.flat_map(root => descendants(reading.nodes, root))

  // Every node is in the tree, once.
  expect in_order.sorted() == List.filled_by(reading.nodes.size, id => id)

  expect reading.complete_subtrees() == roots.flat_map(root => complete(reading.nodes, root))
  expect reading.open_left() == roots.flat_map(root => left_edge(reading.nodes, root))
  expect reading.open_right() == roots.flat_map(root => right_edge(reading.nodes, root))
}

pub fn expect_right_certain_subtrees(found: Graded) {
  expect found.certain_subtrees() == if found.grades.is_empty() { [] } else { certain(found, 0) }
}

fn certain(found: Graded, id: Size) -> List<Size> {
  node = found.reading.nodes[id]
  inside = descendants(found.reading.nodes, id).filter_map(inner => found.grades[inner])
  qualifies = not node.is_open_left
    and not node.is_open_right
    and found.grades[id] == :certain
    and inside.all(grade => grade == :certain)
  if qualifies { [id] } else { inner_nodes(node).flat_map(inner => certain(found, inner)) }
}

fn descendants(nodes: [Node], id: Size) -> List<Size> {
  [id] + inner_nodes(nodes[id]).flat_map(inner => descendants(nodes, inner))
}

fn complete(nodes: [Node], id: Size) -> List<Size> {
  if not nodes[id].is_open_left and not nodes[id].is_open_right { return [id] }
  inner_nodes(nodes[id]).flat_map(inner => complete(nodes, inner))
}

// The fragment's start can only cut through a node's first child, and its end through the last.
fn left_edge(nodes: [Node], id: Size) -> List<Size> {
  if not nodes[id].is_open_left { return [] }
  some(:node(first)) = nodes[id].children.first() else return [id]
  [id] + left_edge(nodes, first)
}

fn right_edge(nodes: [Node], id: Size) -> List<Size> {
  if not nodes[id].is_open_right { return [] }
  some(:node(last)) = nodes[id].children.last() else return [id]
  [id] + right_edge(nodes, last)
}

fn inner_nodes(node: Node) -> List<Size> {
  node.children.filter_map(child => if child is :node(id) { id } else { none })
}
