// All that threads share: a fixed list of slots, each behind its own lock.
//
// Each method runs with its slot's lock held. Its first argument only picks the slot. The routing
// tree is in the same list as the leaves, so that one `atomic` block can hold both.

import ./entries { Piece, Request }
import ./keys { Key, Span }
import ./leaves { Leaf }
import ./routes { Routes, first_leaf_slot, root_slot }
import ./tuning { Tuning }

pub locked port Slots = Slot { routes, serve, span, scan }

// The root slot has only `routes`. Any other has a leaf, or nothing once its leaf has retired.
pub type Slot { routes: Frozen<Routes>? = none, leaf: Leaf? = none }

// `retry` means that the leaf which the caller was routed to has retired or given up the key.
pub type Reply = retry | served(Int?)

// Returns the slots of an empty map.
pub fn new(tuning: Tuning) -> List<Slot> {
  var slots = List.filled_by(first_leaf_slot + tuning.max_leaves, _ => Slot {})
  slots[root_slot].routes = Frozen.of(Routes.new())
  slots[first_leaf_slot].leaf = Leaf.new(tuning)
  slots
}

fn Slot.routes(self, _slot: Int) -> Frozen<Routes> {
  @routes else panic("only the root slot is asked for the routes")
}

fn Slot.serve(edit self, _slot: Int, key: Key, request: Request) -> Reply {
  edit leaf = @leaf else return :retry
  if not leaf.span.has(key) { return :retry }
  :served(leaf.serve(key, request))
}

// Returns the keys that this slot's leaf is for, or none if it has retired.
fn Slot.span(self, _slot: Int) -> Span? { @leaf?.span }

fn Slot.scan(self, _slot: Int, span: Span) -> List<Piece> {
  leaf = @leaf else panic("a scan checks its leaves, under the same locks")
  leaf.entries.pieces(span)
}
