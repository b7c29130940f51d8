// Checks a reading against the parser's answers to related questions. That needs no model, so it
// works on a fragment of any length.

import midparse { Graded, Grammar, Placement, Reading }
import ./answers { count_around }
import ./samples

// Writing the rules and the fragment backward changes neither the size of the shortest example nor
// whether there are other readings. The parser treats the two edges, and the two kinds of
// recursion, in quite different ways, so a mistake is unlikely to be its own mirror image.
pub fn expect_same_in_a_mirror(grammar: Grammar, reading: Reading, placement: Placement) {
  expect backward(grammar).parse(reading.tokens.reversed(), mirrored(placement))
      is :accepted(mirror)
    and (count_around(mirror), mirror.has_others) == (count_around(reading), reading.has_others)
}

fn backward(grammar: Grammar) -> Grammar {
  Grammar.new(samples.backward(grammar.rules), grammar.start)
}

fn mirrored(placement: Placement) -> Placement {
  Placement { starts_document: placement.ends_document, ends_document: placement.starts_document }
}

// Nor does it change what's in every reading, though it may change which reading is returned.
pub fn expect_same_grades_in_a_mirror(grammar: Grammar, found: Graded, placement: Placement) {
  expect backward(grammar).parse_graded(found.reading.tokens.reversed(), mirrored(placement))
      is :accepted(mirror)
    and sure_nodes(mirror, is_mirrored: true) == sure_nodes(found, is_mirrored: false)
}

// Describes each node that's certain or name-certain.
fn sure_nodes(found: Graded, is_mirrored: Bool) -> Set<Text> {
  size = found.reading.tokens.size
  var described = Set<Text>()
  for id, node in found.reading.nodes {
    extent = if is_mirrored {
      "{size - node.end} {node.is_open_right} {size - node.start} {node.is_open_left}"
    } else {
      "{node.start} {node.is_open_left} {node.end} {node.is_open_right}"
    }

    if found.grades[id] is some(:certain | :name_certain) { described.add("{node.name} {extent}") }
    if found.grades[id] == :certain { described.add("rule {node.rule} {extent}") }
  }

  described
}

// A shortest example is still shortest if one of its tokens is moved into the fragment.
pub fn expect_no_shortcut(grammar: Grammar, reading: Reading, placement: Placement) {
  for longer in [
    reading.prefix.last_items(1) + reading.tokens,
    reading.tokens + reading.suffix.first_items(1),
  ] {
    expect grammar.parse(longer, placement) is :accepted(other)
      and longer.size + count_around(other) == reading.tokens.size + count_around(reading)
  }
}
