// Says where a fragment lies among a chart's positions, which are the gaps around its tokens.
//
// In a plain chart, one item stands for a construct that's open at an edge and for one that's
// complete there. To tell those apart, a padded chart puts a wildcard, which matches any token, on
// each side of the fragment. A construct is then open on a side just if it covers that wildcard.
// These are the positions for the fragment `a b`, with * for a wildcard:
//
//     plain       0 a 1 b 2
//     padded  0 * 1 a 2 b 3 * 4

// The fragment lies from `start` to `end`, and the chart from 0 to `last`.
pub type Layout { pub readonly start: Size, pub readonly end: Size, pub readonly last: Size }

pub fn Layout.plain(size: Size) -> Layout { Layout { start: 0, end: size, last: size } }

pub fn Layout.padded(size: Size) -> Layout { Layout { start: 1, end: size + 1, last: size + 2 } }

pub fn Layout.is_padded(self) -> Bool { @start > 0 }

// Returns whether all of the fragment is between these two positions.
pub fn Layout.is_spanned(self, origin: Size, end: Size) -> Bool { end >= @end and origin <= @start }
