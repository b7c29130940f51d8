// Names a node by where it lies in a chart, so that it can be looked for or banned.

import ./layout { Layout }
import ./reading { Node }
import ./tables { Tables }

// A construct between two positions. Two nodes match if they have the same one in a padded chart.
pub data Stretch { construct: Size, origin: Size, end: Size }

pub fn Stretch.of(tables: Tables, node: Node, padded: Layout) -> Stretch {
  Stretch {
    construct: tables.grammar.productions[node.rule].head,
    origin: if node.is_open_left { 0 } else { padded.start + node.start },
    end: if node.is_open_right { padded.last } else { padded.start + node.end },
  }
}

// Keeps a node out of every reading in a padded chart. With a rule, it only applies to that rule.
pub data Ban { stretch: Stretch, rule: Size? }

pub fn Ban.applies_to(self, stretch: Stretch, rule: Size) -> Bool {
  stretch == @stretch and (@rule is none or @rule == rule)
}
