// All that threads share: a fixed list of slots, each behind its own lock.
//
// Each method is an operation of the `Slots` port (port.stet), and runs with its slot's lock held.
// Its first argument only picks the slot. The routing tree is in the same list as the leaves, so
// that one `atomic` block can hold both.

part pacing/operations

import tasks
import ./keys { Probe, Span }
import ./leaves { Excerpt, Leaf, are_halves_of }
import ./pacing/breaks { Breaks, Holder }
import ./pacing/holds { Caller, Holds, Look }
import ./pacing/turns { Pause, TurnNumber, Turns }
import ./routes { Routes, first_leaf_slot, root_slot }
import ./sections { Outcome, Request, Spot, Stretch, value_after }
import ./snapshots { Reading }
import ./tuning { Event, Pressure, SampleGap, Tuning }

// Tells a map from every other. Nothing waits on one: it's just the key that std never repeats.
pub type MapId = tasks.Notify

// The root slot uses `tree` and `turns`, and the others use `breaks`, `holds` and `leaf`.
pub type Slot {
  tuning: Tuning,
  // The current routing tree.
  tree: Frozen<Routes>? = none,
  // The wide reads that are pausing anywhere in the map, and the snapshots that they offer.
  turns: Turns = Turns.new(),
  // Whether this slot's callers have asked its short holds for breaks.
  breaks: Breaks = Breaks.new(),
  // Its last wide hold, and how many more have to take turns. Like `breaks`, this stays with the
  // slot when its leaf retires.
  holds: Holds = Holds.new(),
  // Every slot has the map's id, from when its first handle is made.
  map: MapId? = none,
  // This is none while the slot is spare, as it is again once its leaf has retired.
  leaf: Leaf? = none,
}
  claim every method { old @map is none or @map == old @map }

  // Only a request, a split or a join changes a leaf's entries, and only the last two its span.
  claim every method except [serve, split, install, retire, absorb] {
    identical(@leaf?.entries, old @leaf?.entries)
  }

  claim every method except [split, install, retire, absorb] { @leaf?.span == old @leaf?.span }

// `retry` means that the leaf which the caller was routed to has retired or given up the key, or
// isn't in the caller's map. One that's served also learns when a wide read or batch last let go of
// the leaf, in the clock's microseconds.
pub type Reply = retry | served(outcome: Outcome, pressure: Pressure, wide_hold_ended: Int)

// Returns the slots of an empty map.
pub fn new(tuning: Tuning) -> List<Slot> {
  // One empty leaf has every key.
  claim every at, slot in result { (slot.leaf is not none) == (at == first_leaf_slot) }
  claim result[first_leaf_slot].leaf is some(only)
    and only.tuning == tuning
    and every key: [u8] { only.span.covers(key) and not only.entries.has(key) }

  var slots = List.filled_by(first_leaf_slot + tuning.max_leaves, _ => Slot { tuning })
  slots[root_slot].tree = Frozen.of(Routes.new())
  slots[first_leaf_slot].leaf = Leaf.new(tuning)
  slots
}

pub fn Slot.map_id(self, _slot: Int) -> MapId? {
  claim result == @map

  @map
}

// Returns the slot's id. If it had none, that's `given`, or else a new one.
pub fn Slot.identify(edit self, _slot: Int, given: MapId?) -> MapId {
  claim @map == result

  map = @map else given else MapId.new()
  @map = map
  map
}

pub fn Slot.routes(self, _slot: Int) -> Frozen<Routes> {
  @tree else panic("only the root slot is asked about routes")
}

pub fn Slot.publish(edit self, _slot: Int, take routes: Routes) { @tree = Frozen.of(routes) }

pub fn Slot.spare_slot(self, slot: Int) -> Int? { @routes(slot).spare_slot(@tuning.max_leaves) }

// Returns the keys that this slot's leaf is for, or none if it has retired.
pub fn Slot.span(self, _slot: Int) -> Span? {
  claim result == @leaf?.span

  @leaf?.span
}

pub fn Slot.size(self, _slot: Int) -> Int? { @leaf?.entries.size() }

// Returns how many blocks a scan of `span` would copy.
pub fn Slot.width(self, _slot: Int, span: Span) -> Int { @leaf?.entries.width_of(span) else 0 }

// Counts some of the leaf's keys from the start of `span`, as far as the block that makes `wanted`.
// Returns none if the leaf has retired or given up that start, or isn't in the caller's map.
pub fn Slot.measure(self, _slot: Int, map: MapId, span: Span, wanted: Int) -> Stretch? {
  claim (result is not none)
    == (@map == map and @leaf is some(reached) and reached.span.covers(span.low.bytes()))

  leaf = @leaf else return none
  if @map != map or not leaf.span.has(span.low.probe()) { return none }
  stretch = leaf.entries.measure(span, wanted)
  Stretch { ..stretch, end: stretch.end else leaf.span.high }
}

pub fn Slot.prefetch(self, _slot: Int, span: Span) {
  if @leaf is some(leaf) { leaf.entries.prefetch_for(span) }
}

// A call that wasn't timed has no event, and so doesn't write to the score's cache line.
pub inline fn Slot.serve(
  edit self,
  _slot: Int,
  map: MapId,
  event: Event?,
  key: Probe,
  guess: Spot,
  request: Request,
) -> Reply {
  claim (result is not :retry)
    == (old @map == map and old @leaf is some(reached) and reached.span.covers(key.bytes()))
  claim if result is :retry { identical(self, old self) }

  // Whatever the guess is, it answers from the key's own entry, and changes no other.
  claim if result is :served(outcome, _, _) {
    old @leaf is some(was)
      and @leaf is some(now)
      and outcome.previous == was.entries.value_of(key.bytes())
      and now.entries.is_update_of(was.entries, key.bytes(), value_after(request, outcome.previous))
  }

  // Only a key that isn't text, or a score that overflows, could end the process.
  claim never panics except [Probe.lend_text, Leaf.record]

  edit leaf = @leaf else return :retry
  if @map != map or not leaf.span.has(key) { return :retry }
  :served(leaf.serve(key, guess, request), leaf.record(event), wide_hold_ended: @holds.ended)
}

// Returns copies of the leaf's blocks that `span` touches.
pub fn Slot.scan(edit self, _slot: Int, event: Event?, span: Span) -> (Excerpt, Pressure) {
  claim old @leaf is some(was) and result.0.is_of(was, span)

  edit leaf = @leaf else panic("a scan checks its leaves, under the same locks")
  (leaf.excerpt(span), leaf.record(event))
}

pub fn Slot.score(self, _slot: Int) -> Int? { @leaf?.score() }

pub fn Slot.reset_score(edit self, _slot: Int) {
  if edit @leaf is some(leaf) { leaf.reset_score() }
}

pub fn Slot.age(edit self, _slot: Int) -> Pressure {
  edit leaf = @leaf else return :steady
  leaf.record(:aged)
}

pub fn Slot.split(edit self, _slot: Int, key: Probe) -> Leaf? {
  claim never panics
  claim if result is not none {
    old @leaf is some(was) and was.score() > was.tuning.threshold
  }

  claim if result is some(upper) {
    old @leaf is some(was) and @leaf is some(lower) and are_halves_of(lower, upper, was)
  }

  claim if result is none { identical(self, old self) }

  edit leaf = @leaf else return none
  leaf.split_if_crowded(key)
}

pub fn Slot.install(edit self, _slot: Int, take leaf: Leaf) {
  require @leaf is none
  claim identical(@leaf, some(leaf))

  @leaf = leaf
}

// If the leaf is quiet, takes it out of the slot and returns it.
pub fn Slot.retire(edit self, _slot: Int) -> Leaf? {
  claim never panics
  claim (result is not none)
    == (old @leaf is some(was) and was.score() < -Int(was.tuning.threshold))
  claim if result is none {
    identical(self, old self)
  } else {
    identical(result, old @leaf) and @leaf is none
  }

  if @leaf?.pressure() == :quiet { @leaf.take() } else { none }
}

pub fn Slot.absorb(edit self, _slot: Int, take retired: Leaf) {
  claim old @leaf is some(heir) and @leaf is some(joined) and are_halves_of(heir, retired, joined)

  edit leaf = @leaf else panic("a join checks its heir, under the same locks")
  leaf.absorb(retired)
}
