// An ordered map from text to Int that many threads use at once. It divides its locks where threads
// collide, and joins them again where they're quiet or often scanned together.
//
//     with splitmap.SplitMap = splitmap.new() {
//       cores.each(4, _ => {
//         var words = splitmap.Handle.new()
//         _ = words.add("heron", 1)
//       })
//     }
//
// This file has the calls that a user makes. Its parts carry them out.

pub module

part src/handle/calls, src/handle/lookups, src/handle/reads, src/port

import ./src/batches
import ./src/commits
import ./src/hints { Hint, Hints }
import ./src/keys { Key, Probe, Span }
import ./src/pacing { Pacer }
import ./src/pacing/holds { Caller }
import ./src/prefixes
import ./src/reshaping
import ./src/routes { Routes, first_leaf_slot, root_slot }
import ./src/scans
import ./src/sections { Outcome, Request, Spot }
import ./src/slots { MapId, Slot }
import ./src/snapshots
import ./src/tuning { most_leaves }

pub type Batch = batches.Batch
pub type BatchFailure = batches.BatchFailure
pub type FailureReason = batches.FailureReason
pub type Entry = snapshots.Entry
pub type Snapshot = snapshots.Snapshot
pub type Tuning = tuning.Tuning

// An entry as the claims about a snapshot see it.
pub type Pair = snapshots.Pair

// The types of Tuning's fields.
pub type SampleGap = tuning.SampleGap
pub type LeafLimit = tuning.LeafLimit
pub type BlockCapacity = sections.BlockCapacity

// Provide this around the call that starts the threads. The map lasts until the `with` ends.
pub port SplitMap {}

// What `new` returns, for a `with` to make a map from.
pub type NewMap { tuning: Tuning }

pub NewMap is SplitMap { with Slots = slots.new(@tuning) }

// Returns a provider of `SplitMap` that starts out empty.
pub fn new(tuning: Tuning = Tuning {}) -> NewMap { NewMap { tuning } }

// One thread's way into a map. It remembers the routing tree and where it found its keys, so keep
// it for many calls. It holds no data and no lock, and is never too old to use. Any call on it
// panics if the nearest `with` is another map's.
pub type Handle {
  map: MapId,
  routes: Frozen<Routes>,
  hints: Hints = Hints.new(),
  pacer: Pacer = Pacer.new(),
}
  claim every method { @map == old @map }

// Returns a handle that belongs to the map of the nearest `with`.
pub fn Handle.new() -> Handle uses Slots {
  Handle { map: Slots.map_id(root_slot) else identify_map(), routes: Frozen.of(Routes.new()) }
}

// The sum of an `add` doesn't fit in an Int.
pub data Overflow {}

Overflow is Shown {
  fn text(self) -> Text { "the sum doesn't fit in an Int" }
}

// Returns the key's value, or none if it isn't in the map.
pub fn Handle.get(edit self, key: Str) -> Int? uses Slots, Clock {
  claim is_one_call(key, :get) and last Handle.call returned (previous, _) and previous == result

  @call(key, :get).0
}

// Sets the key's value, and returns the one that it replaces.
pub fn Handle.put(edit self, key: Str, value: Int) -> Int? uses Slots, Clock {
  claim is_one_call(key, :put(value))
    and last Handle.call returned (previous, _)
    and previous == result

  @call(key, :put(value)).0
}

// Adds to the key's value in one step, and returns the sum. A new key starts from 0. If the sum
// doesn't fit, the value stays as it was.
pub fn Handle.add(edit self, key: Str, amount: Int) -> Int fails Overflow uses Slots, Clock {
  claim is_one_call(key, :add(amount))
  claim any Handle.call returned (previous, _) {
    sum = (previous else 0) + amount
    if Int.min_value() <= sum <= Int.max_value() { succeeds and result == sum } else { fails }
  }

  previous = @call(key, :add(amount)).0 else 0
  previous.checked_add(amount) else fail Overflow {}
}

// Removes the key, and returns the value that it had.
pub fn Handle.remove(edit self, key: Str) -> Int? uses Slots, Clock {
  claim is_one_call(key, :remove) and last Handle.call returned (previous, _) and previous == result

  @call(key, :remove).0
}

// Carries out all of the batch's steps at one instant during the call, and returns an answer for
// each. If a check is wrong or a sum doesn't fit, it fails and changes nothing. A batch takes
// longer while such batches are holding up other calls.
pub fn Handle.apply(edit self, batch: Batch) -> List<Int?> fails BatchFailure uses Slots, Clock {
  claim before Handle.call(_, _, request) { request is :get }
  claim before commits.apply(map, applied, _, _) { map == old @map and identical(applied, batch) }
  claim commits.apply.calls.size == 1

  // Even a batch that's empty is only applied under the handle's own map.
  claim before commits.apply { Handle.call called or Handle.check_map called }
  claim if succeeds {
    last commits.apply returned :succeeded(effect) and effect.answers == result
  }

  claim if fails BatchFailure(failure) {
    last commits.apply returned :failed(found) and found == failure
  }

  hints = @look_up(batch)
  match commits.apply(@map, batch, hints, edit @pacer) {
    :succeeded(effect) => effect.answers
    :failed(failure) => fail failure
  }
}

// Returns the entries from `start` up to `end`, which is left out, as they stood at one instant
// during the call. With no `end` it reads to the last key, so `range("")` reads the whole map.
// With a `limit` it returns a page, which has just the first so many, and none if that's 0 or less.
// A read takes longer while such reads are holding up other calls.
pub fn Handle.range(edit self, start: Str, end: Str? = none, limit: Int? = none) -> Snapshot
    uses Slots, Clock {
  // Its keys are within the bounds, and it asks for all that are. Any snapshot is sorted.
  claim every pair in result.pairs() { is_between(pair.key, start, end) }
  claim if limit is some(most) { result.pairs().size <= max(most, 0) }
  claim last Handle.read_up_to(_, span, limit) returned snapshot
    and identical(snapshot, result)
    and every key: [u8] { span.covers(key) == is_between(key, start, end) }

  @read_up_to(Span { low: Key.of(start), high: end.map(text => Key.of(text)) }, limit)
}

spec fn is_between(key: [u8], start: Str, end: Str?) -> Bool {
  start.bytes <= key and (end is not some(limit) or key < limit.bytes)
}

// Like `range`, for the keys that start with `prefix`.
pub fn Handle.with_prefix(edit self, prefix: Str, limit: Int? = none) -> Snapshot
    uses Slots, Clock {
  claim every pair in result.pairs() { prefix.bytes.is_prefix_of(pair.key) }
  claim if limit is some(most) { result.pairs().size <= max(most, 0) }
  claim last Handle.read_up_to(_, span, limit) returned snapshot
    and identical(snapshot, result)
    and every key: Str {
      span.covers(key.bytes) == prefix.bytes.is_prefix_of(key.bytes)
    }

  @read_up_to(prefixes.span_of(prefix), limit)
}

// How the map is divided, and how many splits and joins brought it there.
pub data Shape { leaves: List<LeafShape>, splits: Int, joins: Int }

// A leaf has `size` keys, from `start` up to the start of the next.
pub data LeafShape { start: Text, size: Int }

// Returns the map's shape at one instant. It holds every lock meanwhile, and changes no score.
pub fn shape() -> Shape uses Slots {
  atomic Slots {
    routes = Slots.routes(root_slot)
    leaves = routes.slots.map(slot => {
      (some(span), some(size)) =
        (Slots.span(slot), Slots.size(slot)) else panic("the current tree leads only to leaves")
      LeafShape { start: span.low.text(), size }
    })

    Shape { leaves, splits: routes.splits, joins: routes.joins }
  }
}
