// Steps for the loop in `complete_subtrees`.

part of reading

proof fn one_child(found: Reading, child: Child, rest: [Child]) {
  claim found.complete_among([child] + rest, -1)
    == found.complete_among([child], -1) + found.complete_among(rest, -1)
}

proof fn joined(found: Reading, children: [Child], rest: [Child], parent: Size) {
  require every child in children {
    if child is :node(id) { parent < id }
  }

  decreases children.size
  claim found.complete_among(children + rest, -1)
    == found.complete_among(children, parent) + found.complete_among(rest, -1)

  if children.size == 0 { return }
  joined(found, children[1..], rest, parent)
}
