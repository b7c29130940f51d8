// Builds what the tests in src/ need from a grammar whose start symbol is s.

import /src/count { Count }
import /src/notation
import /src/numbered { Numbered }
import /src/rules { Rule }
import /src/tables { Tables }

pub const nested = """
  s = "(" s ")" | "[" pair "]" | "x" endless
  pair = item "," item | "a" "b" "c" "d"
  item = pair | "n" | maybe "n" "n"
  maybe = maybe maybe |
  endless = "e" endless
  unused = "u"
  """

pub fn grammar_of(text: Str) -> Numbered { Numbered.new(notation.read_rules(text), "s") }

pub fn tables_of(rules: [Rule]) -> Tables { Tables.new(Numbered.new(rules, "s"), 1000) }

pub fn tables_from(text: Str) -> Tables { tables_of(notation.read_rules(text)) }

pub fn counts(sizes: [Size?]) -> List<Count?> { sizes.map(size => size.map(each => Count(each))) }
