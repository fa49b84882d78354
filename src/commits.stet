// Applying a batch at one instant.
//
// With all of its leaves locked, a batch reads its keys, works out its steps on those values, and
// only then writes what has changed. So one that fails has nothing to undo.

import ../splitmap { Slots }
import ./batches { Batch, Verdict, keys_of }
import ./entries { Outcome, Request }
import ./hints { Hint }
import ./keys { Probe }
import ./routes { root_slot }
import ./slots { MapId }
import ./tuning { most_leaves }

// Applies a batch whose keys were last seen where `hints` say. If one has moved to another leaf,
// it takes every lock, since a large batch that just tried again might never be in time.
pub fn apply(map: MapId, batch: Batch, hints: [Hint]) -> Verdict {
  apply_at_hints(map, batch, hints) else apply_anywhere(map, batch, hints)
}

// No claim can see an `atomic` block, so each of these two has a function to itself.
fn apply_at_hints(map: MapId, batch: Batch, hints: [Hint]) -> Verdict? {
  held = slots_in(hints)
  atomic Slots[..held] { read_and_write(map, batch, hints) }
}

fn apply_anywhere(map: MapId, batch: Batch, hints: [Hint]) -> Verdict {
  atomic Slots {
    routes = Slots.routes(root_slot)
    current = List.filled_by(hints.size, at => {
      Hint { ..hints[at], slot: routes.slot_of(key_at(batch, at)) }
    })

    read_and_write(map, batch, current) else panic("the current tree leads to each key's leaf")
  }
}

// Returns each slot once.
fn slots_in(hints: [Hint]) -> List<Int> {
  var is_listed = [false; most_leaves + 1], listed = List<Int>()
  for hint in hints {
    if not replace(edit is_listed[hint.slot], true) { listed.push(hint.slot) }
  }

  listed
}

// Returns none, and changes nothing, if a key isn't in the leaf that its hint names.
fn read_and_write(map: MapId, batch: Batch, hints: [Hint]) -> Verdict? {
  var found = List<Int?>()
  found.reserve(hints.size)
  for at, hint in hints {
    found.push((try serve(map, key_at(batch, at), hint, :get)).previous)
  }

  verdict = batches.run(batch, found)
  :succeeded(effect) = verdict else return verdict
  for at, value in effect.values {
    if value == found[at] { continue }
    request: Request = if value is some(number) { :put(number) } else { :remove }
    if serve(map, key_at(batch, at), hints[at], request) is none {
      panic("a key can't move between its read and its write, under the same lock")
    }
  }

  verdict
}

inline fn key_at(batch: Batch, at: Size) -> Probe { Probe.of(keys_of(batch).key_at(at)) }

// This isn't scored, since the lookup that found the key was.
fn serve(map: MapId, key: Probe, hint: Hint, request: Request) -> Outcome? {
  match Slots.serve(hint.slot, map, none, key, hint.spot, request) {
    :served(outcome, _, _) => outcome
    :retry => none
  }
}
