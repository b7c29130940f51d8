// Parses a fragment of a document as though any valid text could come before and after it.
//
// This file is what a caller reads. It has the types, then the calls with their claims, and then
// the terms that those claims use. The work is done in src/parser.stet and src/grader.stet.

pub module

import scan
import ./src/derivation
import ./src/grader { Grader }
import ./src/grades
import ./src/notation
import ./src/numbered
import ./src/parser { Parser }
import ./src/placement
import ./src/reading
import ./src/rules
import ./src/shape
import ./src/subtrees
import ./src/validity

pub type Symbol = rules.Symbol
pub type Rule = rules.Rule
pub type GrammarError = rules.GrammarError
pub type Placement = placement.Placement
pub type Reading = reading.Reading
pub type Node = reading.Node
pub type Child = reading.Child
pub type Grade = grades.Grade

// Says what's wrong with a grammar's text, and at which line and column.
pub type NotationError = scan.ParseError

pub const default_max_tree_size: u32 = 1_000_000

// A grammar that's ready to parse with. Make it once, and use it for many fragments.
pub type Grammar {
  pub readonly rules: List<Rule>,
  pub readonly start: Text,

  // Graded readings share this, and may outlive the grammar. It has its own copy of `rules`, since
  // callers couldn't use `==` or `+` on a Frozen one.
  parser: Frozen<Parser>,
}
  claim @parser.rules == @rules and @parser.start == @start

pub type Outcome = accepted(Reading) | rejected(Rejection)

// `at` is the index of the first token that no surroundings could explain, and `before` is a
// reading of the tokens before it. If the fragment is said to end the document, and only stops too
// soon, then `at` is its size. Either way, `before` is read as text that may go on.
pub data Rejection { at: Size, before: Reading }

// A reading with a grade for each of its nodes, which is none if the node covers no tokens. Only
// this module can make or change one, so it's always a reading that its grammar gave.
pub type Graded {
  pub readonly reading: Reading,
  pub readonly grades: List<Grade?>,
  grader: Frozen<Grader>,
}
  claim @grader.accepts(@reading) and grades.are_for(@grades, @reading.nodes)

pub type GradedOutcome = accepted(Graded) | rejected(GradedRejection)

// `before` is graded as a fragment in its own right.
pub data GradedRejection { at: Size, before: Graded }

// Reads rules such as `sum = sum "+" "n" | "n"`, and returns one for each alternative.
pub fn read_rules(text: Str) -> List<Rule> fails NotationError { notation.read_rules(text) }

// Takes any context-free grammar that has a document, even an ambiguous or a cyclic one.
//
// Examples are built from each construct's shortest text, which a few rules can make exponentially
// long. So a grammar is refused if a construct that's in some document has a shortest text whose
// tree has more than `max_tree_size` nodes. An example can still have many such texts.
pub fn Grammar.new(
  take rules: List<Rule>,
  start: Str,
  max_tree_size: u32 = default_max_tree_size,
) -> Grammar fails GrammarError {
  claim if succeeds { result.rules == old rules and result.start == start }

  // Unless it's too large, a grammar is refused only for a reason that's true of it.
  claim if fails :no_documents(_) { not derivation.is_piece(old rules, start, [], Placement {}) }
  claim if fails :undefined(name) { numbered.is_undefined(old rules, start, name) }

  shared = Frozen.of(Parser.new(rules, start, max_tree_size))
  Grammar { rules, start, parser: shared }
}

// Reads a grammar as `read_rules` does. The first construct that it defines is the start symbol.
pub fn Grammar.from_text(text: Str, max_tree_size: u32 = default_max_tree_size) -> Grammar
    fails NotationError | GrammarError {
  claim if succeeds {
    result.rules == read_rules(text) and result.start == result.rules[0].name
  }

  written = read_rules(text)
  Grammar.new(written, written[0].name, max_tree_size)
}

// Decides whether the tokens could appear, in a row, somewhere in a valid document. If `placement`
// says that they start or end it, then only the documents that have them there count.
pub fn Grammar.parse(self, tokens: [Str], placement: Placement = Placement {}) -> Outcome {
  // A fragment is accepted exactly when some valid document has it where the caller said.
  claim (result is :accepted(_)) == @has_piece_at(tokens, placement)

  // The reported token is the first that no surroundings could explain. If there's no such token,
  // it's the document's end that can't be explained.
  claim if result is :rejected(rejection) {
    rejection.at <= tokens.size
      and @has_piece_at(tokens[..rejection.at], placement.without_end())
      and if rejection.at < tokens.size {
        not @has_piece_at(tokens[..rejection.at + 1], placement.without_end())
      } else {
        placement.ends_document
      }
  }

  // The example is a valid document, which has the tokens where the caller said.
  claim match result {
    :accepted(found) => @surrounds(found, tokens) and found.is_at(placement)
    :rejected(rejection) => @surrounds(rejection.before, tokens[..rejection.at])
      and rejection.before.is_at(placement.without_end())
  }

  // The reading's tree is part of a parse of that document.
  claim @is_true_of_example(result.reading())

  // Its indexes are in range, and each node lines up with its rule and with the tokens.
  claim shape.is_well_formed(result.reading(), @rules) and result.reading().has_parents_first()

  match take @parser.parse(tokens, placement) {
    :accepted(found) => :accepted(found)
    :rejected(at) => {
      :accepted(before) = @parser.parse(tokens[..at], placement.without_end()) else {
        panic("the tokens before the first bad one are acceptable")
      }

      :rejected(Rejection { at, before })
    }
  }
}

// Returns what `parse` does, with a grade for each node.
pub fn Grammar.parse_graded(
  self,
  tokens: [Str],
  placement: Placement = Placement {},
) -> GradedOutcome {
  claim result.graded().is_from(self)
    and result.graded().reading == @parse(tokens, placement).reading()
  claim match result {
    :accepted(found) => @parse(tokens, placement) is :accepted(_) and found.placement() == placement
    :rejected(rejection) => @parse(tokens, placement) is :rejected(plain)
      and plain.at == rejection.at
      and rejection.before.placement() == placement.without_end()
  }

  match take @parse(tokens, placement) {
    :accepted(found) => :accepted(@grade(found, placement))
    :rejected(Rejection { at, before }) => {
      :rejected(GradedRejection { at, before: @grade(before, placement.without_end()) })
    }
  }
}

// Returns the largest complete nodes that are certain and have no guessed or name-certain node
// inside them, from left to right, as indexes into the reading's nodes.
pub fn Graded.certain_subtrees(self) -> List<Size> {
  claim result
    == subtrees.largest(@reading.nodes, grades.which_are_certain(@reading.nodes, @grades))

  grades.certain_subtrees(@reading, @grades)
}

// Returns a reading that shows why a node isn't certain, or none if it's certain or has no grade.
// A guessed node's rival has no matching node, and a name-certain one's has none with its rule. Of
// such readings, this is one that needs the fewest tokens around it.
pub fn Graded.rival(self, id: Size) -> Graded? {
  require id < @reading.nodes.size
  claim (result is not none) == (@grades[id] is some(:guessed | :name_certain))

  // The rival is a reading of the same tokens, with the same placement and by the same grammar, and
  // it lacks the node.
  claim if result is some(rival) {
    identical(rival.grader.parser, @grader.parser)
      and rival.placement() == @placement()
      and rival.reading.is_at(@placement())
      and rival.reading.tokens == @reading.tokens
      and rival.reading.has_others
      and every other in rival.reading.nodes {
        not grades.is_match(other, @reading.nodes[id])
          or (@grades[id] == :name_certain and other.rule != @reading.nodes[id].rule)
      }
  }

  grade = try @grades[id]
  if grade == :certain { return none }
  Graded.of(@grader.find_rival(@reading.tokens, @reading.nodes[id], grade), @grader)
}

// Writes the tree as a Reading does, with `?` after a guessed node's name and `~` after a
// name-certain one's.
Graded is Shown {
  fn text(self) -> Text { reading.outline(@reading, id => @grades[id]?.mark else "") }
}

// No contiguous piece of a valid document is rejected.
pub proof fn pieces_are_accepted(grammar: Grammar, document: List<Str>, from: Size, to: Size) {
  require from <= to <= document.size,
    derivation.is_document(grammar.rules, grammar.start, document)
  claim if grammar.parse(document[from..to]) returns outcome { outcome is :accepted(_) }

  prove document[..from] + document[from..to] + document[to..] == document
}

// Nor is one that's truly said to start or end its document.
pub proof fn placed_pieces_are_accepted(
  grammar: Grammar,
  document: List<Str>,
  from: Size,
  to: Size,
  placement: Placement,
) {
  require from <= to <= document.size,
    derivation.is_document(grammar.rules, grammar.start, document)
  require from == 0 or not placement.starts_document,
    to == document.size or not placement.ends_document
  claim if grammar.parse(document[from..to], placement) returns outcome { outcome is :accepted(_) }

  prove document[..from] + document[from..to] + document[to..] == document
}

// Some valid document has these tokens in a row, where `placement` says.
pub spec fn Grammar.has_piece_at(self, tokens: [Str], placement: Placement) -> Bool {
  derivation.is_piece(@rules, @start, tokens, placement)
}

// Some valid document has these tokens in a row, anywhere.
pub spec fn Grammar.has_piece(self, tokens: [Str]) -> Bool { @has_piece_at(tokens, Placement {}) }

// The reading is of these tokens, and its prefix and suffix make them a valid document.
pub spec fn Grammar.surrounds(self, found: Reading, tokens: [Str]) -> Bool {
  found.tokens == tokens
    and derivation.is_document(@rules, @start, found.prefix + found.tokens + found.suffix)
}

// The reading's nodes form one tree, which is what its tokens see of some parse of its example.
pub spec fn Grammar.is_true_of_example(self, found: Reading) -> Bool {
  validity.is_true_of_example(found, @rules, @start)
}

// The reading's example is a valid document, and its tree is true of that document.
pub spec fn Grammar.allows(self, found: Reading) -> Bool {
  validity.is_valid(found, @rules, @start)
}

// The reading is true of this grammar, and so are its rivals.
pub spec fn Graded.is_from(self, grammar: Grammar) -> Bool {
  identical(@grader.parser, grammar.parser) and grammar.allows(@reading)
}

// Where the fragment is taken to be, for its grades and its rivals.
pub spec fn Graded.placement(self) -> Placement { @grader.placement }

// The reading of the whole fragment, or else of the tokens before the rejected one.
pub spec fn Outcome.reading(self) -> Reading {
  match self {
    :accepted(found) => found
    :rejected(rejection) => rejection.before
  }
}

pub spec fn GradedOutcome.graded(self) -> Graded {
  match self {
    :accepted(found) => found
    :rejected(rejection) => rejection.before
  }
}

fn Grammar.grade(self, take found: Reading, placement: Placement) -> Graded {
  proved require @allows(found) and found.is_at(placement)
  claim result.is_from(self) and result.reading == old found and result.placement() == placement

  shared = Frozen.of(Grader.new(@parser, found.tokens, placement))
  Graded.of(found, shared)
}

fn Graded.of(take found: Reading, take shared: Frozen<Grader>) -> Graded {
  proved require shared.accepts(found)
  claim result.reading == old found and identical(result.grader, old shared)

  Graded { grades: shared.grades_of(found), reading: found, grader: shared }
}
