// What every reading has to pass, even a rival.

import midparse { Grammar, Placement, Reading }
import ../models/readings_model

pub fn expect_in_place(reading: Reading, placement: Placement) {
  if placement.starts_document {
    expect reading.prefix.is_empty() and reading.open_left().is_empty()
  }

  if placement.ends_document {
    expect reading.suffix.is_empty() and reading.open_right().is_empty()
  }
}

pub fn expect_true_of_example(grammar: Grammar, reading: Reading) {
  document = reading.prefix + reading.tokens + reading.suffix
  (from, to) = (reading.prefix.size, reading.prefix.size + reading.tokens.size)
  expect readings_model.is_reading(
    grammar.rules,
    grammar.start,
    document,
    from,
    to,
    written(reading, 0),
  )
}

// Writes everything about a node, in the model's notation.
fn written(reading: Reading, id: Size) -> Text {
  node = reading.nodes[id]
  children = node.children.map(child => match child {
    :token(at) => "{reading.tokens[at]}@{at}"
    :node(inner) => written(reading, inner)
  })

  words =
    node.missing_before.map(each => "{each}") + children + node.missing_after.map(each => "{each}")
  open = (node.is_open_left, node.is_open_right)
  readings_model.notation(node.name, node.rule, (node.start, node.end), open, words)
}
