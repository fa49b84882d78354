// The routing tree, which leads from a key to the slot that holds its leaf.
//
// It's a balanced search tree with no pointers: a node is a few evenly spaced fences, and its
// subtrees are the fences between them. A tree is never edited once it's published, so each thread
// searches the last one that it saw, with no lock. That one may be out of date, so it only says
// where to look, and the leaf decides whether the call has come to the right place.

import ./fences { Fences }
import ./keys { Key, Probe, Span }

// Slot 0 holds the current tree, and leaves take the slots after it.
pub const root_slot = 0
pub const first_leaf_slot = 1

// `slots` lists the leaves in key order, and the leaf in `slots[i]` has part `i` of `fences`.
pub type Routes {
  fences: Fences = Fences.new(),
  pub readonly slots: List<Int> = [first_leaf_slot],
  pub readonly splits: Int = 0,
  pub readonly joins: Int = 0,
}
  claim @slots.size == @fences.parts()

pub spec fn Routes.slot_for(self, key: [u8]) -> Int { @slots[@fences.part_for(key)] }

// Returns the tree of a map that has one leaf.
pub fn Routes.new() -> Routes { Routes {} }

pub inline fn Routes.slot_of(self, key: Probe) -> Int {
  claim result == @slot_for(key.bytes())

  @slots[@fences.part_of(key)]
}

// Returns the slots of the leaves that `span` touches, in key order.
pub fn Routes.slots_of(self, span: Span) -> [Int] {
  require not span.is_empty()

  (first, last) = @fences.parts_touched(span)
  @slots[first..last + 1]
}

// Returns the slots of the leaves next to the one in `slot`, or no slots if it holds no leaf.
pub fn Routes.neighbors_of(self, slot: Int) -> List<Int> {
  at = @slots.find(slot) else return []
  [at - 1, at + 1].filter_map(beside => @slots.get(beside))
}

// Returns a slot that holds no leaf, or none if there are `max_leaves` leaves already.
pub fn Routes.spare_slot(self, max_leaves: Size) -> Int? {
  var is_used = List.filled(max_leaves, false)
  for slot in @slots { is_used[slot - first_leaf_slot] = true }
  first_leaf_slot + try is_used.find(false)
}

// Returns the tree in which the keys of one leaf from `fence` on have moved to `spare`.
pub fn Routes.after_split(self, fence: Key, spare: Int) -> Routes {
  claim every key: [u8] {
    has_moved = key >= fence.bytes() and @fences.part_for(key) == @fences.part_for(fence.bytes())
    result.slot_for(key) == if has_moved { spare } else { @slot_for(key) }
  }

  at = @fences.part_of(fence.probe())
  var next = Routes { ..self, splits: @splits + 1 }
  next.fences.cut(at, fence)
  next.slots.insert(at + 1, spare)
  next
}

// Returns the tree in which the keys of `retired` have moved to its neighbor `heir`.
pub fn Routes.after_join(self, retired: Int, heir: Int) -> Routes {
  require @neighbors_of(retired).has(heir)
  claim if @slots.all_distinct(slot => slot) {
    every key: [u8] {
      result.slot_for(key) == if @slot_for(key) == retired { heir } else { @slot_for(key) }
    }
  }

  at = @slots.find(retired) else panic("a slot that has a neighbor is in the tree")
  var next = Routes { ..self, joins: @joins + 1 }
  next.fences.merge(if @slots.get(at + 1) == heir { at } else { at - 1 })
  _ = next.slots.remove(at)
  next
}
