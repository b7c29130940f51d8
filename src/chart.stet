// Earley's algorithm, started in the middle of a document.
//
// An item says that a rule has been matched from its origin to some position in the fragment. An
// ordinary parser begins with the start symbol's rules. This one begins with every rule at every
// slot, as though whatever comes before that slot had just been read. In the same way, every item
// counts as complete at the end of the fragment.
//
// Neither applies at an edge that's the document's own. At its start, this begins as an ordinary
// parser does, and at its end, an item is kept only if the rest of its rule can be empty.
//
// Skipping symbols at either edge costs the tokens that an example needs for them. At each
// position, items are added in order of cost, so each one's link leads to its cheapest match.
//
// This file says what a chart holds, and its parts fill one. A chart is plain or padded, as
// layout.stet explains.

part chart/filler, chart/padded, chart/plain, chart/waiters, proofs/chart

import ./closure { Column, Progress, Wait }
import ./count { Count }
import ./frame { Frame }
import ./layout { Layout }
import ./numbered { Part }
import ./placement { Placement }
import ./stretch { Ban, Stretch }
import ./tables { Tables }

pub data Item {
  slot: Size,
  origin: Size,
  cost: Count,
  link: Link,

  // Only one link is kept. If no item in a match had a second, then that match is the only one.
  has_other_links: Bool = false,
}

// How an item came about. `previous` is the item for the same rule, one symbol earlier.
pub type Link =
  | begun
  | token(previous: Size)
  | wildcard(previous: Size)
  | empty(previous: Size)
  | construct(previous: Size, child: Size)
  | chain(previous: Size, innermost: Size)  // The items between these two were never made.

pub type Chart {
  pub readonly frame: Frame,
  pub readonly layout: Layout,
  pub readonly items: List<Item> = [],

  // Where each position's items begin. Only a padded chart keeps this.
  pub readonly item_starts: List<Size> = [],

  // The items that hold the whole fragment, and have no child that does. Each has a context.
  pub readonly roots: List<Size> = [],

  // The waiters at position p are from waiter_starts[p] to waiter_starts[p + 1], by construct.
  waiters: List<Waiter> = [],
  waiter_starts: List<Size> = [0],
}
  // The positions' ranges are in order, and the waiters' indexes are in range.
  claim @waiter_starts.size > 0
  claim every p, start in @waiter_starts {
    start <= @waiters.size and every earlier in 0..p { @waiter_starts[earlier] <= start }
  }
  claim every waiter in @waiters {
    waiter.item < @items.size and (waiter.chain_top else 0) < @items.size
  }

  // Each past position's waiters are sorted, and only those after the first have chains.
  claim every p in 1..@waiter_starts.size {
    every j in @waiter_starts[p - 1]..@waiter_starts[p] {
      every i in @waiter_starts[p - 1]..j { @waiters[i].construct <= @waiters[j].construct }
    }
  }
  claim every at in @waiter_starts[@waiter_starts.size - 1]..@waiters.size {
    @waiters[at].chain_top is none
  }
  claim @waiter_starts.size == 1
    or every at in @waiter_starts[0]..@waiter_starts[1] { @waiters[at].chain_top is none }

// What a construct that has been matched can be in a reading.
pub type Role =
  | inner  // It holds only some of the fragment, so it's the child of an item that waits for it.
  | root  // It holds all of the fragment, so nothing is above it.
  | misplaced  // It holds all of the fragment, but no document has it where the caller said.

pub fn Chart.role_of(self, tables: Tables, stretch: Stretch) -> Role {
  if not @layout.is_spanned(stretch.origin, stretch.end) { return :inner }
  if @frame.contexts(tables)[stretch.construct] is none { :misplaced } else { :root }
}
