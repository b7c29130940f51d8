// Says how far each node of a reading can be trusted.

import ./chart { Stretch }
import ./reading { Child, Node }
import ./spines { Unavoidable }
import ./tables { Tables }

// Two nodes match if they have the same name, cover the same tokens and are open on the same sides.
// `mark` is printed after a node's name.
pub table Grade | mark: Str {
  certain       | ""   // Every reading has a matching node with the same rule.
  name_certain  | "~"  // Every reading has a matching node, but some have none with that rule.
  guessed       | "?"  // Some reading has no matching node.
}

pub fn grade_of(node: Node, tables: Tables, unavoidable: Unavoidable) -> Grade? {
  if node.start == node.end { return none }
  rule = unavoidable.get(Stretch.of(tables, node)) else return :guessed
  if rule == node.rule { :certain } else { :name_certain }
}

// Returns the largest complete nodes that are certain all the way down, from left to right.
pub fn certain_subtrees(nodes: [Node], grades: [Grade?]) -> List<Size> {
  is_firm = find_firm(nodes, grades)
  var found = List<Size>(), pending: List<Child> = if nodes.is_empty() { [] } else { [:node(0)] }
  while pending.pop() is some(child) {
    :node(id) = child else continue
    if nodes[id].is_complete() and grades[id] == :certain and is_firm[id] {
      found.push(id)
    } else {
      pending.append(nodes[id].children.reversed())
    }
  }

  found
}

// A node is firm if neither it nor any node inside it is in doubt. Children come after their
// parent, so this goes backward.
fn find_firm(nodes: [Node], grades: [Grade?]) -> List<Bool> {
  var is_firm = List.filled(nodes.size, false)
  for id, node in reverse nodes {
    is_firm[id] = not is_in_doubt(grades[id])
      and not node.children.any(child => child is :node(inner) and not is_firm[inner])
  }

  is_firm
}

pub fn is_in_doubt(grade: Grade?) -> Bool { grade is some(:guessed | :name_certain) }

// Returns whether these nodes lack what the grade says that some reading lacks.
pub fn shows_why(nodes: [Node], doubted: Node, grade: Grade) -> Bool {
  not nodes.any(node => matches(node, doubted) and (grade == :guessed or node.rule == doubted.rule))
}

fn matches(a: Node, b: Node) -> Bool {
  (a.start, a.end, a.is_open_left, a.is_open_right)
      == (b.start, b.end, b.is_open_left, b.is_open_right)
    and a.name == b.name
}
