// Where a caller knows a fragment to be.

// Nothing comes before a fragment that starts its document, or after one that ends it. A fragment
// that does both is a whole document, and one that's said to do neither could be anywhere.
pub data Placement { starts_document: Bool = false, ends_document: Bool = false }

pub fn Placement.is_anywhere(self) -> Bool { not @starts_document and not @ends_document }

// Returns whether there can be tokens on the sides that have them.
pub fn Placement.allows(self, has_before: Bool, has_after: Bool) -> Bool {
  not (@starts_document and has_before) and not (@ends_document and has_after)
}

// The placement of some tokens at the fragment's start, when more are to come after them.
pub fn Placement.without_end(self) -> Placement { Placement { ..self, ends_document: false } }

// A document with this many tokens on each side of the fragment has it where the caller said.
pub spec fn Placement.leaves_room(self, before: Int, after: Int) -> Bool {
  (before == 0 or not @starts_document) and (after == 0 or not @ends_document)
}
