// Parses a fragment of a document as though any valid text could come before and after it.

pub module

import scan
import ./src/notation
import ./src/rules

pub type Symbol = rules.Symbol
pub type Rule = rules.Rule

// Says what's wrong with a grammar's text, and at which line and column.
pub type NotationError = scan.ParseError

// Reads rules such as `sum = sum "+" "n" | "n"`, and returns one for each alternative.
pub fn read_rules(text: Str) -> List<Rule> fails NotationError { notation.read_rules(text) }
