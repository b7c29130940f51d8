// Builds what the tests in src/ need from a grammar whose start symbol is s.

import /src/notation
import /src/numbered { Numbered }
import /src/rules { Rule }
import /src/tables { Tables }

pub fn tables_of(rules: [Rule]) -> Tables { Tables.new(Numbered.new(rules, "s"), 1000) }

pub fn tables_from(text: Str) -> Tables { tables_of(notation.read_rules(text)) }
