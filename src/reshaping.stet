// Splitting and joining leaves.
//
// A call reshapes the map after it has let go of its leaf. It picks the slots that it needs, locks
// them along with the root, and checks that its choice still holds. So no thread ever sees entries
// on their way between leaves, or a tree that disagrees with them. If the choice is out of date, it
// does nothing, and the leaf's next timed caller tries again.

import ../splitmap { Slots }
import ./keys { Probe }
import ./routes { Routes, root_slot }
import ./tuning { Pressure }

// Acts on the pressure that a call for `key` found at the leaf in `slot`.
pub inline fn relieve(slot: Int, key: Probe, pressure: Pressure) {
  match pressure {
    :crowded => split(slot, key)
    :steady => {}
    :quiet => join(slot)
  }
}

// Splits a crowded leaf at the key of the call that found it so. That key is a sample of the leaf's
// traffic, so it divides the traffic better than the middle key would, and one busy key has a leaf
// to itself after two splits.
fn split(slot: Int, key: Probe) {
  claim before Slots.install { Slots.split returned some(_) }
  claim after Slots.split returned some(_) { Slots.install called }
  claim Slots.split.calls.size <= 1 and Slots.install.calls.size <= 1

  // The half that's cut off is the one that's put in, and the new tree leads to it.
  claim before Slots.install(into, leaf) {
    last Slots.split(slot, _) returned some(upper)
      and identical(upper, leaf)
      and last Routes.after_split(_, leaf.span.low, into) returned tree
      and last Slots.publish(root_slot, published) returned _
      and identical(published, tree)
  }

  spare = Slots.spare_slot(root_slot) else return make_room(slot)
  atomic Slots[root_slot, slot, spare] {
    if Slots.span(spare) is not none { return }
    upper = Slots.split(slot, key) else return
    Slots.publish(root_slot, Slots.routes(root_slot).after_split(upper.span.low, spare))
    Slots.install(spare, upper)
  }
}

// Nobody visits the leaves that the traffic has left, so nothing else would ever lower their scores
// and free their locks. Busy leaves soon win their points back. The crowded leaf starts again from
// 0, so that this happens once for each crossing and not on every call.
fn make_room(crowded_slot: Int) {
  Slots.reset_score(crowded_slot)
  for slot in Slots.routes(root_slot).slots {
    if slot != crowded_slot and Slots.age(slot) is :quiet { join(slot) }
  }
}

// Retires a quiet leaf, and gives its keys to the neighbor with the lower score. That's the quieter
// one, or the one that it's been scanned with.
fn join(slot: Int) {
  claim before Slots.absorb { Slots.retire returned some(_) }
  claim after Slots.retire returned some(_) { Slots.absorb called }
  claim Slots.retire.calls.size <= 1 and Slots.absorb.calls.size <= 1

  // The leaf that retires is the one that's merged, and the new tree leads to its heir.
  claim before Slots.absorb(_, leaf) {
    last Slots.retire(slot) returned some(retired) and identical(retired, leaf)
  }

  claim after Slots.absorb(heir, _) returned _ {
    last Routes.after_join(_, slot, heir) returned tree
      and last Slots.publish(root_slot, published) returned _
      and identical(published, tree)
  }

  neighbors = Slots.routes(root_slot).neighbors_of(slot)
  atomic Slots[root_slot, slot, ..neighbors] {
    routes = Slots.routes(root_slot)
    if routes.neighbors_of(slot) != neighbors { return }
    heir = neighbors.min_by(neighbor => score_in(neighbor)) else return
    retired = Slots.retire(slot) else return
    Slots.absorb(heir, retired)
    Slots.publish(root_slot, routes.after_join(slot, heir))
  }
}

inline fn score_in(slot: Int) -> Int {
  Slots.score(slot) else panic("the current tree leads only to leaves")
}
