// What a grade means, and what follows from a reading's grades. grader.stet works them out.

import ./reading { Node, Reading }
import ./subtrees

// Two nodes match if they have the same name, cover the same tokens and are open on the same sides.
// `mark` is printed after a node's name.
pub table Grade | mark: Str {
  certain       | ""   // Every reading has a matching node with the same rule.
  name_certain  | "~"  // Every reading has a matching node, but some have none with that rule.
  guessed       | "?"  // Some reading has no matching node.
}

// Returns the largest complete nodes that are certain all the way down, from left to right.
pub fn certain_subtrees(tree: Reading, grades: [Grade?]) -> List<Size> {
  proved require are_for(grades, tree.nodes) and tree.has_parents_first()
  claim result == subtrees.largest(tree.nodes, which_are_certain(tree.nodes, grades))

  is_firm = find_firm(tree, grades)
  subtrees.find_largest(
    tree,
    proof_only(which_are_certain(tree.nodes, grades)),
    (id, node) => node.is_complete() and grades[id] == :certain and is_firm[id],
  )
}

// A node is firm if neither it nor any node inside it is in doubt. Children come after their
// parent, so this goes backward.
fn find_firm(tree: Reading, grades: [Grade?]) -> List<Bool> {
  proved require are_for(grades, tree.nodes) and tree.has_parents_first()
  claim result.size == tree.nodes.size
    and every id, is_firm in result { is_firm != has_doubt(tree.nodes, grades, id) }

  var is_firm = List.filled(tree.nodes.size, false)
  for id, node in reverse tree.nodes {
    is_firm[id] = not is_in_doubt(grades[id])
      and not node.children.any(child => child is :node(inner) and not is_firm[inner])
  }

  is_firm
}

fn is_in_doubt(grade: Grade?) -> Bool { grade is some(:guessed | :name_certain) }

// Returns whether these nodes lack what the grade says that some reading lacks.
pub fn shows_why(nodes: [Node], doubted: Node, grade: Grade) -> Bool {
  not nodes.any(node => matches(node, doubted) and (grade == :guessed or node.rule == doubted.rule))
}

fn matches(a: Node, b: Node) -> Bool {
  (a.start, a.end, a.is_open_left, a.is_open_right)
      == (b.start, b.end, b.is_open_left, b.is_open_right)
    and a.name == b.name
}

// There's a grade for each node that covers some tokens, and for no other.
pub spec fn are_for(grades: [Grade?], nodes: [Node]) -> Bool {
  grades.size == nodes.size
    and every id, node in nodes { (grades[id] is none) == (node.start == node.end) }
}

pub spec fn is_match(a: Node, b: Node) -> Bool {
  a.name == b.name
    and a.start == b.start
    and a.end == b.end
    and a.is_open_left == b.is_open_left
    and a.is_open_right == b.is_open_right
}

// The node, or one inside it, is guessed or name-certain.
spec fn has_doubt(nodes: [Node], grades: [Grade?], id: Int) -> Bool {
  decreases max(nodes.size - id, 0)

  node = nodes.get(id) else return false
  grades.get(id) is some(some(:guessed | :name_certain)) or any child in node.children {
    child is :node(inner) and id < inner and has_doubt(nodes, grades, inner)
  }
}

// Whether each node is complete, and certain all the way down.
pub spec fn which_are_certain(nodes: [Node], grades: [Grade?]) -> [Bool] {
  range_list(0, nodes.size).map(id => {
    not nodes[id].is_open_left
      and not nodes[id].is_open_right
      and grades.get(id) is some(some(:certain))
      and not has_doubt(nodes, grades, id)
  })
}
