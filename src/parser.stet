// Finds a fragment's reading, or the token at which it goes wrong.
//
// A rejection is proved right, from the claims on the chart. An acceptance isn't, so each example
// is checked as the program runs, and what's proved of a reading follows from that check.

import ./chart { Chart }
import ./cutting
import ./derivation
import ./example { Example }
import ./numbered { Numbered }
import ./placement { Placement }
import ./reading { Node, Reading }
import ./rules { GrammarError, Rule }
import ./shape
import ./tables { Tables }
import ./unfolding
import ./validity

// `tables` finds a reading, and `rules` and `start` are what it's checked against.
pub type Parser {
  pub readonly rules: List<Rule>,
  pub readonly start: Text,
  pub readonly tables: Tables,
}
  claim @tables.grammar.stands_for(@rules, @start) and @tables.misses_nothing()

pub type Verdict = accepted(Reading) | rejected(at: Size)

pub fn Parser.new(rules: [Rule], start: Str, max_tree_size: u32) -> Parser fails GrammarError {
  claim if succeeds { result.rules == rules and result.start == start }
  claim if fails :no_documents(_) { not derivation.is_piece(rules, start, [], Placement {}) }
  claim if fails :undefined(name) { numbered.is_undefined(rules, start, name) }

  grammar = Numbered.new(rules, start)
  proof if grammar.has_no_documents() {
    numbered.is_no_piece(grammar, rules, start, [], Placement {})
  }

  Parser { tables: Tables.new(grammar, max_tree_size), rules, start }
}

pub fn Parser.parse(self, tokens: [Str], placement: Placement) -> Verdict {
  claim if result is :accepted(found) {
    found.tokens == tokens and found.is_at(placement) and validity.is_valid(found, @rules, @start)
  }

  claim if result is :rejected(at) { @cannot_get_past(tokens, placement, at) }

  match chart.fill(@tables, tokens, placement) {
    :accepted(filled) => :accepted(@checked_reading(filled, tokens))
    :rejected(at) => {
      proof rejection_is_right(self, tokens, placement, at)
      :rejected(at)
    }
  }
}

// Takes the chart's cheapest example, checks it, and cuts the fragment's tree out of it. Every
// reading is made here, even a rival.
pub fn Parser.checked_reading(self, filled: Chart, fragment: [Str]) -> Reading {
  claim result.tokens == fragment and result.is_at(filled.frame.placement)
  claim validity.is_valid(result, @rules, @start)

  placement = filled.frame.placement
  cheapest = example.cheapest(@tables, filled)
  tokens = fragment.map(token => Text(token))
  @check(cheapest, tokens, placement)

  Example { steps, prefix, suffix, has_other_matches } = take cheapest
  spec document = prefix + tokens + suffix
  proof unfolding.is_a_parse(
    unfolding.Steps { rules: @rules, steps },
    @start,
    document,
    prefix.size,
  )
  nodes = cutting.cut(@rules, steps, prefix.size, tokens.size, proof_only(document))

  has_others = has_other_matches or @has_other_empties(nodes, tokens.size, placement)
  found = Reading { nodes, has_others, prefix, tokens, suffix }
  proof if found.tokens.size > 0 { shape.follows_from_a_parse(found, @rules, @start) }
  found
}

// Makes the checks that run on every call, which only a bug in the parser can fail. It's inline,
// since a call makes every parse a little slower.
inline fn Parser.check(self, found: Example, tokens: [Text], placement: Placement) {
  spec document = found.prefix + tokens + found.suffix

  claim derivation.derives(@rules, [:construct(@start)], found.steps, document)
  claim placement.leaves_room(found.prefix.size, found.suffix.size)

  Example { steps, prefix, suffix, .. } = found
  if not derivation.is_derivation(@rules, @start, steps, prefix + tokens + suffix) {
    panic("the parser's derivation is of its example")
  }

  if not placement.allows(not prefix.is_empty(), not suffix.is_empty()) {
    panic("the example has nothing beyond the document's start or end")
  }
}

// The chart knows of every other reading, except those that differ only in an empty construct.
fn Parser.has_other_empties(
  self,
  nodes: [Node],
  fragment_size: Size,
  placement: Placement,
) -> Bool {
  nodes.any(
    node => @tables.empties.has_alternative(@tables.grammar, node, fragment_size, placement)
  )
}

// No document has these tokens where they're said to be. No text could follow the one at `at`, or
// else that's past the last, and the document was said to end there.
spec fn Parser.cannot_get_past(self, tokens: [Str], placement: Placement, at: Size) -> Bool {
  not derivation.is_piece(@rules, @start, tokens, placement)
    and if at < tokens.size {
      not derivation.is_piece(@rules, @start, tokens[..at + 1], placement.without_end())
    } else {
      at == tokens.size and placement.ends_document
    }
}

// What `chart.fill` claims of the numbered grammar is true of the rules as they were written.
proof fn rejection_is_right(parser: Parser, tokens: [Str], placement: Placement, at: Size) {
  spec grammar = parser.tables.grammar
  spec numbers = grammar.numbers_of(tokens)

  require if at < tokens.size {
    grammar.is_never_at(numbers[..at + 1], placement.without_end())
  } else {
    at == tokens.size and placement.ends_document and grammar.is_never_at(numbers, placement)
  }

  claim parser.cannot_get_past(tokens, placement, at)

  if at < tokens.size {
    // The tokens up to the bad one are numbered as they are in the whole fragment.
    prove numbers[..at + 1] == grammar.numbers_of(tokens[..at + 1])

    // So no document has those, and none has the fragment that begins with them.
    numbered.is_no_piece(
      grammar,
      parser.rules,
      parser.start,
      tokens[..at + 1],
      placement.without_end(),
    )
    numbered.longer_is_never_at(grammar, numbers, at + 1, placement)
  }

  numbered.is_no_piece(grammar, parser.rules, parser.start, tokens, placement)
}
