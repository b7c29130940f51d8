// A plain model of how a reading prints. It walks down from the root by recursion.

import midparse { Grade, Graded, Reading }

// The tokens can't have quotes in them.
pub fn expect_right_text(reading: Reading) {
  expect "{reading}" == if reading.nodes.is_empty() { "" } else { outline(reading, [], 0) }
}

pub fn expect_right_marks(found: Graded) {
  expect "{found}"
    == if found.grades.is_empty() { "" } else { outline(found.reading, found.grades, 0) }
}

// `grades` is empty for a reading that has none.
fn outline(reading: Reading, grades: [Grade?], id: Size) -> Text {
  node = reading.nodes[id]
  var words = node.children.map(child => match child {
    :token(at) => "\"{reading.tokens[at]}\""
    :node(inner) => outline(reading, grades, inner)
  })

  if node.is_open_left { words.insert(0, "...") }
  if node.is_open_right { words.push("...") }
  mark = match grades.get(id) {
    some(some(:guessed)) => "?"
    some(some(:name_certain)) => "~"
    else => ""
  }

  "{node.name}{mark}({words.join(" ")})"
}
