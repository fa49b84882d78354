// Applying a batch at one instant.
//
// With all of its leaves locked, a batch reads its keys, works out its steps on those values, and
// only then writes what has changed. So one that fails has nothing to undo.

import ../splitmap { Slots }
import ./batches { Batch, Verdict, keys_of }
import ./entries { Outcome, Request, Spot }
import ./hints { Hint }
import ./holds { wide_batch }
import ./keys { Probe }
import ./routes { root_slot }
import ./slots { MapId }
import ./tuning { most_leaves }
import ./turns { Pause }

// The slots that a batch locks, each once, and a stop for each of its keys.
data Path { slots: List<Int>, stops: List<Stop> }

// `leaf` is an index into the path's slots. Given the slot itself, the compiler couldn't prove that
// it's held, and each call under the locks would search that list.
data Stop { leaf: Size, spot: Spot }

fn Path.of(hints: [Hint]) -> Path {
  var leaves: [u8?; most_leaves + 1] = [none; most_leaves + 1], listed = List<Int>()
  stops = hints.map(hint => {
    leaf = leaves[hint.slot] else u8(listed.size)
    if leaf == listed.size { listed.push(hint.slot) }
    leaves[hint.slot] = leaf
    Stop { leaf, spot: hint.spot }
  })

  Path { slots: listed, stops }
}

// Applies a batch whose keys were last seen where `hints` say. If one has moved to another leaf,
// it takes every lock, since a large batch that just tried again might never be in time.
pub fn apply(map: MapId, batch: Batch, hints: [Hint]) -> Verdict {
  (verdict, pause) = apply_along(map, batch, Path.of(hints)) else apply_anywhere(map, batch, hints)
  if pause is some(owed) { owed.sit_out() }
  verdict
}

// No claim can see an `atomic` block, so each of these two has a function to itself.
fn apply_along(map: MapId, batch: Batch, path: Path) -> (Verdict, Pause?)? {
  held = path.slots[..]  // The proof that each slot is held needs this to be a local.
  atomic Slots[..held] { commit(map, batch, held, path.stops) }
}

fn apply_anywhere(map: MapId, batch: Batch, hints: [Hint]) -> (Verdict, Pause?) {
  atomic Slots {
    routes = Slots.routes(root_slot)
    path = Path.of(List.filled_by(hints.size, at => {
      Hint { ..hints[at], slot: routes.slot_of(key_at(batch, at)) }
    }))

    commit(map, batch, path.slots, path.stops)
      else panic("the current tree leads to each key's leaf")
  }
}

// A wide batch has to pause afterwards if such batches have held up a call at one of its leaves.
inline fn commit(map: MapId, batch: Batch, held: [Int], stops: [Stop]) -> (Verdict, Pause?)? {
  width = batches.width_of(batch)
  began = if width >= wide_batch { some(Clock.monotonic_micros()) } else { none }
  verdict = try read_and_write(map, batch, held, stops)
  start = began else return (verdict, none)

  now = Clock.monotonic_micros()
  var pause: Pause? = none
  for slot in held {
    if Slots.note_batch(slot, width, now) { pause = Pause.after_batch(width, start, now) }
  }

  (verdict, pause)
}

// Returns none, and changes nothing, if a key isn't in the leaf that the path has for it.
inline fn read_and_write(map: MapId, batch: Batch, held: [Int], stops: [Stop]) -> Verdict? {
  var found = List<Int?>()
  found.reserve(keys_of(batch).size)
  for at in 0..keys_of(batch).size {
    found.push((try serve(map, batch, held, stops, at, :get)).previous)
  }

  verdict = batches.run(batch, found)
  :succeeded(effect) = verdict else return verdict
  for at, value in effect.values {
    if value == found[at] { continue }
    request: Request = if value is some(number) { :put(number) } else { :remove }
    if serve(map, batch, held, stops, at, request) is none {
      panic("a key can't move between its read and its write, under the same lock")
    }
  }

  verdict
}

inline fn key_at(batch: Batch, at: Size) -> Probe { Probe.of(keys_of(batch).key_at(at)) }

// Makes a request for the key that's numbered `at`. It isn't scored, since the key's lookup was.
inline fn serve(
  map: MapId,
  batch: Batch,
  held: [Int],
  stops: [Stop],
  at: Size,
  request: Request,
) -> Outcome? {
  Stop { leaf, spot } = stops[at]
  match Slots.serve(held[leaf], map, none, key_at(batch, at), spot, request) {
    :served(outcome, _, _) => outcome
    :retry => none
  }
}
