// Grades the nodes of a fragment's readings, and finds their rivals.

import ./chart
import ./grades { Grade }
import ./layout { Layout }
import ./parser { Parser }
import ./placement { Placement }
import ./reading { Node, Reading }
import ./spines { Unavoidable }
import ./stretch { Ban, Stretch }
import ./validity

// What all the graded readings of one fragment share.
pub type Grader {
  pub readonly parser: Frozen<Parser>,
  pub readonly placement: Placement,
  unavoidable: Unavoidable,
}

// The fragment has to be acceptable with this placement.
pub fn Grader.new(parser: Frozen<Parser>, tokens: [Str], placement: Placement) -> Grader {
  claim identical(result.parser, parser) and result.placement == placement

  Grader {
    parser,
    placement,
    unavoidable: spines.find_unavoidable(parser.tables, tokens, placement),
  }
}

pub fn Grader.grades_of(self, found: Reading) -> List<Grade?> {
  claim grades.are_for(result, found.nodes)

  padded = Layout.padded(found.tokens.size)
  found.nodes.map(node => @grade_of(node, padded))
}

fn Grader.grade_of(self, node: Node, padded: Layout) -> Grade? {
  claim (result is none) == (node.start == node.end)

  if node.start == node.end { return none }
  rule = @unavoidable.get(Stretch.of(@parser.tables, node, padded)) else return :guessed
  if rule == node.rule { :certain } else { :name_certain }
}

// Parses the tokens again with the node banned. Its grade can't be certain, or no reading is left.
pub fn Grader.find_rival(self, tokens: [Str], node: Node, grade: Grade) -> Reading {
  claim @accepts(result) and result.tokens == tokens and result.has_others
  claim every other in result.nodes {
    not grades.is_match(other, node) or (grade != :guessed and other.rule != node.rule)
  }

  rule: Size? = if grade == :name_certain { node.rule } else { none }
  ban = Ban { stretch: Stretch.of(@parser.tables, node, Layout.padded(tokens.size)), rule }
  filled = chart.fill_padded(@parser.tables, tokens, @placement, ban)
  found = @parser.checked_reading(filled, tokens)
  if not grades.shows_why(found.nodes, node, grade) { panic("a rival lacks the banned node") }
  Reading { ..found, has_others: true }
}

// The reading is valid for this grammar and this placement.
pub spec fn Grader.accepts(self, found: Reading) -> Bool {
  validity.is_valid(found, @parser.rules, @parser.start) and found.is_at(@placement)
}
