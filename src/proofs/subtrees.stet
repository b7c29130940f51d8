// A step for the loop in `find_largest`.

part of subtrees

proof fn joined(nodes: [Node], wanted: [Bool], children: [Child], rest: [Child], parent: Int) {
  require every child in children {
    if child is :node(id) { parent < id }
  }

  decreases children.size
  claim largest_among(nodes, wanted, children + rest, no_parent)
    == largest_among(nodes, wanted, children, parent)
      + largest_among(nodes, wanted, rest, no_parent)

  if children.size == 0 { return }
  joined(nodes, wanted, children[1..], rest, parent)
}
