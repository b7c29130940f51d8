// Says how far each node of a reading can be trusted.

import ./chart { Stretch }
import ./reading { Node }
import ./spines { Unavoidable }
import ./tables { Tables }

// Two nodes match if they have the same name, cover the same tokens and are open on the same sides.
// `mark` is printed after a node's name.
pub table Grade | mark: Str {
  certain       | ""   // Every reading has a matching node with the same rule.
  name_certain  | "~"  // Every reading has a matching node, but some have none with that rule.
  guessed       | "?"  // Some reading has no matching node.
}

pub fn grade_of(node: Node, tables: Tables, unavoidable: Unavoidable) -> Grade? {
  if node.start == node.end { return none }
  rule = unavoidable.get(Stretch.of(tables, node)) else return :guessed
  if rule == node.rule { :certain } else { :name_certain }
}
