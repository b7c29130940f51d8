// Counts the tokens or nodes of text that may never be written out.
//
// A few rules can describe more of those than any integer holds, even if the example that's
// returned is short. So a Count has no `+`, and can't overflow.

pub type Count { size: Size }

Count is Equal
Count is Ordered

pub fn Count.new(size: Size) -> Count { Count { size } }

pub fn Count.is_zero(self) -> Bool { @size == 0 }

// A sum stops at the largest Size. No text that large fits in memory, so it doesn't matter which of
// two such counts is the smaller.
pub fn Count.plus(self, other: Count) -> Count {
  claim never panics
  claim result.size == min(@size + other.size, Size.largest())

  Count { size: @size.plus_capped(other.size) }
}

pub fn Count.minus(self, other: Count) -> Count {
  require other <= self

  Count { size: @size - other.size }
}
