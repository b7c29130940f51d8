// Says what makes a reading right for a grammar's rules. This is all proof code.

import ./derivation
import ./parses
import ./reading { Reading }
import ./rules { Rule }
import ./shape

// The reading's example is a valid document, and its tree is true of that and safe to walk.
pub spec fn is_valid(found: Reading, rules: [Rule], start: Text) -> Bool {
  derivation.is_document(rules, start, found.prefix + found.tokens + found.suffix)
    and is_true_of_example(found, rules, start)
    and shape.is_well_formed(found, rules)
    and found.has_parents_first()
}

// The reading's nodes form one tree, which is what its tokens see of some parse of its example.
pub spec fn is_true_of_example(found: Reading, rules: [Rule], start: Text) -> Bool {
  if found.tokens.is_empty() { return found.nodes.is_empty() }
  reading.is_one_tree(found.nodes) and parses.is_from_a_parse(found, rules, start)
}
