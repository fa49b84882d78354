// Applying a batch at one instant.
//
// With all of its leaves locked, a batch reads its keys, works out its steps on those values, and
// only then writes what has changed. So one that fails has nothing to undo.

import ../splitmap { Slots }
import ./batches { Batch, Verdict, keys_of }
import ./hints { Hint }
import ./keys { Probe }
import ./pacing { BatchHold, Pacer }
import ./pacing/turns { Pause }
import ./routes { root_slot }
import ./sections { Outcome, Request, Spot }
import ./slots { MapId }
import ./tuning { most_leaves }

// The slots that a batch locks, each once, and a stop for each of its keys.
data Path { slots: List<Int>, stops: List<Stop> }

// `leaf` is an index into the path's slots. Given the slot itself, the compiler couldn't prove that
// it's held, and each call under the locks would search that list.
data Stop { leaf: Size, spot: Spot }

fn Path.of(hints: [Hint]) -> Path {
  var leaves: [u8?; most_leaves + 1] = [none; most_leaves + 1], listed = List<Int>()
  stops = hints.map(hint => {
    leaf = leaves[hint.slot] else u8(listed.size)
    if leaf == listed.size { listed.push(hint.slot) }
    leaves[hint.slot] = leaf
    Stop { leaf, spot: hint.spot }
  })

  Path { slots: listed, stops }
}

// Applies a batch whose keys were last seen where `hints` say. If one has moved to another leaf,
// it takes every lock, since a large batch that just tried again might never be in time.
pub fn apply(map: MapId, batch: Batch, hints: [Hint], edit pacer: Pacer) -> Verdict {
  claim never uses Slots.serve except [serve]
  claim never uses serve except [read_and_write]
  claim never uses read_and_write except [apply_along, apply_anywhere]

  // Its steps are worked out once, however many times it takes locks.
  claim batches.run.calls.size == 1
  claim last batches.run returned worked_out and identical(worked_out, result)

  (verdict, pause) = apply_along(map, batch, Path.of(hints), edit pacer)
    else apply_anywhere(map, batch, hints, edit pacer)
  if pause is some(owed) { owed.sit_out() }
  verdict
}

// No claim can see an `atomic` block, so each of these two has a function to itself.
fn apply_along(map: MapId, batch: Batch, path: Path, edit pacer: Pacer) -> (Verdict, Pause?)? {
  held = path.slots[..]  // The proof that each slot is held needs this to be a local.
  atomic Slots[..held] { commit(map, batch, held, path.stops, edit pacer) }
}

fn apply_anywhere(map: MapId, batch: Batch, hints: [Hint], edit pacer: Pacer) -> (Verdict, Pause?) {
  atomic Slots {
    routes = Slots.routes(root_slot)
    path = Path.of(List.filled_by(hints.size, at => {
      Hint { ..hints[at], slot: routes.slot_of(key_at(batch, at)) }
    }))

    commit(map, batch, path.slots, path.stops, edit pacer)
      else panic("the current tree leads to each key's leaf")
  }
}

// Returns the verdict, and any pause that the batch owes to the calls that it's in the way of.
inline fn commit(
  map: MapId,
  batch: Batch,
  held: [Int],
  stops: [Stop],
  edit pacer: Pacer,
) -> (Verdict, Pause?)? {
  hold = BatchHold.begin(batches.width_of(batch))
  verdict = try read_and_write(map, batch, held, stops)
  (verdict, pacer.end_batch(hold, held))
}

// Returns none, and changes nothing, if a key isn't in the leaf that the path has for it.
inline fn read_and_write(map: MapId, batch: Batch, held: [Int], stops: [Stop]) -> Verdict? {
  // The steps start from what was just read of each key, and they decide the result.
  claim before batches.run(applied, start) {
    identical(applied, batch) and every at, value in start { was_read(at, value) }
  }

  claim batches.run.calls.size == if result is none { 0 } else { 1 }
  claim if result is some(returned) {
    last batches.run returned worked_out and identical(worked_out, returned)
  }

  // Nothing is written until every step has passed, and then only what the steps left.
  claim before serve(_, _, _, _, at, request) {
    request is :get
      or (last batches.run returned :succeeded(left)
        and at < left.values.size
        and sets(request, left.values[at]))
  }

  // No change is left out.
  claim if result is some(:succeeded(left)) {
    every at, value in left.values { was_read(at, value) or was_written(at, value) }
  }

  var found = List<Int?>()
  found.reserve(keys_of(batch).size)
  for at in 0..keys_of(batch).size {
    invariant found.size == at and every done, value in found { was_read(done, value) }

    found.push((try serve(map, batch, held, stops, at, :get)).previous)
  }

  verdict = batches.run(batch, found)
  :succeeded(effect) = verdict else return verdict
  for at, value in effect.values {
    invariant every done in 0..at {
      was_read(done, effect.values[done]) or was_written(done, effect.values[done])
    }

    if value == found[at] { continue }
    request: Request = if value is some(number) { :put(number) } else { :remove }
    if serve(map, batch, held, stops, at, request) is none {
      panic("a key can't move between its read and its write, under the same lock")
    }
  }

  verdict
}

spec fn was_read(key: Int, value: Int?) -> Bool {
  any serve(_, _, _, _, at, request) returned some(outcome) {
    at == key and request is :get and outcome.previous == value
  }
}

spec fn was_written(key: Int, value: Int?) -> Bool {
  any serve(_, _, _, _, at, request) returned some(_) { at == key and sets(request, value) }
}

spec fn sets(request: Request, value: Int?) -> Bool {
  if value is some(number) { request == :put(number) } else { request is :remove }
}

inline fn key_at(batch: Batch, at: Size) -> Probe { Probe.of(keys_of(batch).key_at(at)) }

// Makes a request for the key that's numbered `at`. It isn't scored, since the key's lookup was.
inline fn serve(
  map: MapId,
  batch: Batch,
  held: [Int],
  stops: [Stop],
  at: Size,
  request: Request,
) -> Outcome? {
  claim before Slots.serve(_, asked_map, _, probe, _, asked) {
    asked_map == map and probe.bytes() == keys_of(batch).key_at(at).bytes and asked == request
  }

  claim Slots.serve.calls.size == 1
  claim if result is some(outcome) {
    last Slots.serve returned :served(served, _, _) and served == outcome
  } else {
    last Slots.serve returned :retry
  }

  Stop { leaf, spot } = stops[at]
  match Slots.serve(held[leaf], map, none, key_at(batch, at), spot, request) {
    :served(outcome, _, _) => outcome
    :retry => none
  }
}
