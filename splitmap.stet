// An ordered map from text to Int that many threads use at once. It divides its locks where threads
// collide, and joins them again where they're quiet or often scanned together.
//
//     with splitmap.SplitMap = splitmap.new() {
//       cores.each(4, _ => {
//         var words = splitmap.Handle.new()
//         _ = words.add("heron", 1)
//       })
//     }

pub module

import ./src/batches
import ./src/commits
import ./src/hints { Hint, Hints }
import ./src/holds { wide_batch }
import ./src/keys { Key, Probe, Span }
import ./src/prefixes
import ./src/reshaping
import ./src/routes { Routes, first_leaf_slot, root_slot }
import ./src/scans
import ./src/sections { Outcome, Request, Spot }
import ./src/slots { MapId, Slot }
import ./src/snapshots
import ./src/tuning { most_leaves }
import ./src/waits { Pace, Sampler }

pub type Batch = batches.Batch
pub type BatchFailure = batches.BatchFailure
pub type FailureReason = batches.FailureReason
pub type Entry = snapshots.Entry
pub type Snapshot = snapshots.Snapshot
pub type Tuning = tuning.Tuning

// An entry as the claims about a snapshot see it.
pub type Pair = snapshots.Pair

// The types of Tuning's fields.
pub type SampleGap = tuning.SampleGap
pub type LeafLimit = tuning.LeafLimit
pub type BlockCapacity = sections.BlockCapacity

// Provide this around the call that starts the threads. The map lasts until the `with` ends.
pub port SplitMap {}

// The map's locks. This is here so that a caller can write `uses splitmap.Slots, Clock`, though
// only this package can call it.
internal locked port Slots = Slot {
  map_id,
  identify,
  routes,
  publish,
  spare_slot,
  knock,
  serve,
  span,
  prefetch,
  scan,
  width,
  measure,
  note_call,
  are_reads_in_the_way,
  note_start,
  note_hold,
  note_batch,
  ask_for_breaks,
  are_breaks_asked_of,
  note_short_hold,
  queue,
  reading_since,
  offer,
  withdraw,
  size,
  score,
  reset_score,
  age,
  split,
  install,
  retire,
  absorb,
}

// Nothing else returns, changes or moves an entry, so the claims on these functions cover every
// call.
claim never uses Slots.serve except [Handle.call, commits.apply]
claim never uses Slots.scan except [scans.try_read]
claim never uses Slots.reading_since except [scans.try_read]
claim never uses Slots.offer except [scans.try_read]
claim never uses Slots.split except [reshaping.split]
claim never uses Slots.install except [reshaping.split]
claim never uses Slots.retire except [reshaping.join]
claim never uses Slots.absorb except [reshaping.join]

// What `new` returns, for a `with` to make a map from.
pub type NewMap { tuning: Tuning }

pub NewMap is SplitMap { with Slots = slots.new(@tuning) }

// Returns a provider of `SplitMap` that starts out empty.
pub fn new(tuning: Tuning = Tuning {}) -> NewMap { NewMap { tuning } }

// One thread's way into a map. It remembers the routing tree and where it found its keys, so keep
// it for many calls. It holds no data and no lock, and is never too old to use. Any call on it
// panics if the nearest `with` is another map's.
pub type Handle {
  map: MapId,
  routes: Frozen<Routes>,
  hints: Hints = Hints.new(),
  sampler: Sampler = Sampler.new(),
}
  claim every method { @map == old @map }

// Returns a handle that belongs to the map of the nearest `with`.
pub fn Handle.new() -> Handle uses Slots {
  Handle { map: Slots.map_id(root_slot) else identify_map(), routes: Frozen.of(Routes.new()) }
}

// The `with` can't make the id, since it may use no port. Nor can `new`, since one result of that
// may provide several maps.
fn identify_map() -> MapId {
  atomic Slots {
    map = Slots.identify(root_slot, none)
    for slot in first_leaf_slot..=most_leaves { _ = Slots.identify(slot, map) }
    map
  }
}

// The sum of an `add` doesn't fit in an Int.
pub data Overflow {}

Overflow is Shown {
  fn text(self) -> Text { "the sum doesn't fit in an Int" }
}

// Returns the key's value, or none if it isn't in the map.
pub fn Handle.get(edit self, key: Str) -> Int? uses Slots, Clock {
  claim is_one_call(key, :get) and last Handle.call returned (previous, _) and previous == result

  @call(key, :get).0
}

// Sets the key's value, and returns the one that it replaces.
pub fn Handle.put(edit self, key: Str, value: Int) -> Int? uses Slots, Clock {
  claim is_one_call(key, :put(value))
    and last Handle.call returned (previous, _)
    and previous == result

  @call(key, :put(value)).0
}

// Adds to the key's value in one step, and returns the sum. A new key starts from 0. If the sum
// doesn't fit, the value stays as it was.
pub fn Handle.add(edit self, key: Str, amount: Int) -> Int fails Overflow uses Slots, Clock {
  claim is_one_call(key, :add(amount))
  claim any Handle.call returned (previous, _) {
    sum = (previous else 0) + amount
    if Int.min_value() <= sum <= Int.max_value() { succeeds and result == sum } else { fails }
  }

  previous = @call(key, :add(amount)).0 else 0
  previous.checked_add(amount) else fail Overflow {}
}

// Removes the key, and returns the value that it had.
pub fn Handle.remove(edit self, key: Str) -> Int? uses Slots, Clock {
  claim is_one_call(key, :remove) and last Handle.call returned (previous, _) and previous == result

  @call(key, :remove).0
}

// Carries out all of the batch's steps at one instant during the call, and returns an answer for
// each. If a check is wrong or a sum doesn't fit, it fails and changes nothing. A batch takes
// longer while such batches are holding up other calls.
pub fn Handle.apply(edit self, batch: Batch) -> List<Int?> fails BatchFailure uses Slots, Clock {
  claim before Handle.call(_, _, request) { request is :get }
  claim before commits.apply(map, applied, _, _) { map == old @map and identical(applied, batch) }
  claim commits.apply.calls.size == 1

  // Even a batch that's empty is only applied under the handle's own map.
  claim before commits.apply { Handle.call called or Handle.check_map called }
  claim if succeeds {
    last commits.apply returned :succeeded(effect) and effect.answers == result
  }

  claim if fails BatchFailure(failure) {
    last commits.apply returned :failed(found) and found == failure
  }

  hints = @look_up(batch)
  match commits.apply(@map, batch, hints, edit @sampler) {
    :succeeded(effect) => effect.answers
    :failed(failure) => fail failure
  }
}

// Looks up each key as by `get`, before the batch holds any lock. That does the slow part of the
// work while others can still get in, and it scores the batch's waits.
inline fn Handle.look_up(edit self, batch: Batch) -> List<Hint> {
  keys = batches.keys_of(batch)
  width = batches.width_of(batch)
  var hints = List<Hint>(), pace = Pace.new()
  hints.reserve(keys.size)
  for key in keys {
    hints.push(@call(key, :get, width).1)
    if not pace.keeps_up(hints.size) { break }
  }

  if hints.is_empty() { @check_map() }

  // Every lookup may have to wait for someone's long hold, where the batch itself waits just once.
  // So if they've fallen behind, it leaves the other keys to be found under its locks.
  if hints.size < keys.size { @refresh_routes() }
  for at in hints.size..keys.size {
    hints.push(Hint { slot: @routes.slot_of(Probe.of(keys.key_at(at))), spot: Spot.unknown() })
  }

  hints
}

// Returns the entries from `start` up to `end`, which is left out, as they stood at one instant
// during the call. With no `end` it reads to the last key, so `range("")` reads the whole map.
// With a `limit` it returns a page, which has just the first so many, and none if that's 0 or less.
// A read takes longer while such reads are holding up other calls.
pub fn Handle.range(edit self, start: Str, end: Str? = none, limit: Int? = none) -> Snapshot
    uses Slots, Clock {
  // Its keys are within the bounds, and it asks for all that are. Any snapshot is sorted.
  claim every pair in result.pairs() { is_between(pair.key, start, end) }
  claim if limit is some(most) { result.pairs().size <= max(most, 0) }
  claim last Handle.read_up_to(_, span, limit) returned snapshot
    and identical(snapshot, result)
    and every key: [u8] { span.covers(key) == is_between(key, start, end) }

  @read_up_to(Span { low: Key.of(start), high: end.map(text => Key.of(text)) }, limit)
}

spec fn is_between(key: [u8], start: Str, end: Str?) -> Bool {
  start.bytes <= key and (end is not some(limit) or key < limit.bytes)
}

// Like `range`, for the keys that start with `prefix`.
pub fn Handle.with_prefix(edit self, prefix: Str, limit: Int? = none) -> Snapshot
    uses Slots, Clock {
  claim every pair in result.pairs() { prefix.bytes.is_prefix_of(pair.key) }
  claim if limit is some(most) { result.pairs().size <= max(most, 0) }
  claim last Handle.read_up_to(_, span, limit) returned snapshot
    and identical(snapshot, result)
    and every key: Str {
      span.covers(key.bytes) == prefix.bytes.is_prefix_of(key.bytes)
    }

  @read_up_to(prefixes.span_of(prefix), limit)
}

// How the map is divided, and how many splits and joins brought it there.
pub data Shape { leaves: List<LeafShape>, splits: Int, joins: Int }

// A leaf has `size` keys, from `start` up to the start of the next.
pub data LeafShape { start: Text, size: Int }

// Returns the map's shape at one instant. It holds every lock meanwhile, and changes no score.
pub fn shape() -> Shape uses Slots {
  atomic Slots {
    routes = Slots.routes(root_slot)
    leaves = routes.slots.map(slot => {
      (some(span), some(size)) =
        (Slots.span(slot), Slots.size(slot)) else panic("the current tree leads only to leaves")
      LeafShape { start: span.low.text(), size }
    })

    Shape { leaves, splits: routes.splits, joins: routes.joins }
  }
}

spec fn is_one_call(key: Str, request: Request) -> Bool {
  Handle.call.calls.size == 1 and Handle.call(_, key, request) called
}

// Takes a request to the key's leaf, and returns the value that the key had before, and where. A
// lookup for a batch comes with that batch's width.
inline fn Handle.call(
  edit self,
  text: Str,
  request: Request,
  batch_width: Size = 0,
) -> (Int?, Hint) {
  // It asks until a leaf serves it, and never again, so the request is carried out just once.
  claim before Slots.serve(_, map, _, probe, _, asked) {
    map == old @map
      and probe.bytes() == text.bytes
      and asked == request
      and Slots.serve never returned :served(_, _, _)
  }

  claim last Slots.serve returned :served(outcome, _, _) and outcome.previous == result.0

  key = Probe.of(text)
  hash = key.hash()
  var hint = @hints.get(hash) else Hint { slot: @routes.slot_of(key), spot: Spot.unknown() }
  loop {
    slot = hint.slot
    match Slots.serve(
      slot,
      @map,
      @sampler.observe_call(slot, batch_width > 0),
      key,
      hint.spot,
      request,
    ) {
      :served(Outcome { previous, found }, pressure, hold_ended) => {
        @sampler.watch(slot, key, hold_ended, batch_width >= wide_batch)
        if found is some(spot) { @hints.remember(hash, Hint { slot, spot }) }
        reshaping.relieve(slot, key, pressure)
        return (previous, Hint { slot, spot: found else hint.spot })
      }
      :retry => hint = Hint { slot: @reroute(key, slot), spot: Spot.unknown() }
    }
  }
}

// Returns another slot to try. If the tree leads to the one that was wrong, it's out of date.
fn Handle.reroute(edit self, key: Probe, wrong_slot: Int) -> Int {
  if @routes.slot_of(key) == wrong_slot { @refresh_routes() }
  @routes.slot_of(key)
}

// Another map's leaves turn every call away, so one that's made there ends up here. A panic at the
// leaf would end the whole process, since it would hold a lock.
fn Handle.refresh_routes(edit self) {
  @check_map()
  @routes = Slots.routes(root_slot)
}

fn Handle.check_map(self) {
  claim last Slots.map_id returned some(map) and map == @map

  if Slots.map_id(root_slot) != @map { panic("a handle was used under another map than its own") }
}

inline fn Handle.read_up_to(edit self, span: Span, limit: Int?) -> Snapshot {
  claim every pair in result.pairs() { span.covers(pair.key) }
  claim if limit is some(most) { result.pairs().size <= max(most, 0) }
  claim if limit is some(most) {
    last Handle.read_page(_, span, most) returned page and identical(page, result)
  } else {
    last Handle.read(_, span) returned snapshot and identical(snapshot, result)
  }

  if limit is some(most) { @read_page(span, most) } else { @read(span) }
}

// Finds out where the page will end, and then makes an ordinary read up to there. So it comes from
// one instant as any read does, and needn't lock the leaves that come after it.
fn Handle.read_page(edit self, span: Span, limit: Int) -> Snapshot {
  claim result.pairs().size <= max(limit, 0)
  claim every pair in result.pairs() { span.covers(pair.key) }

  // It has the first entries of one read, and as many of them as it may.
  claim if limit > 0 {
    last Handle.read returned snapshot
      and result.pairs() == snapshot.pairs()[..min(limit, snapshot.pairs().size)]
  }

  // That read leaves out no key of the span, unless the page is full before it gets to that key.
  claim if limit > 0 {
    last Handle.read(_, asked) returned _ and every key: [u8] {
      if span.covers(key) and not asked.covers(key) {
        result.pairs().size == limit and every pair in result.pairs() { pair.key < key }
      }
    }
  }

  // Even a page of no keys is only read under the handle's own map.
  claim Handle.read called or Handle.check_map called

  if limit <= 0 {
    @check_map()
    return snapshots.empty()
  }

  var spare = 0
  loop {
    front = @front_of(span, limit + spare)
    page = snapshots.first_of(@read(front), limit)
    size = page.size()
    if size == limit or front == span { return page }

    // Keys were removed after they'd been counted. It allows for over twice as many each time, so
    // that a thread which keeps removing them can't starve it.
    spare = 2 * (spare + limit - size)
  }
}

// Returns a first part of `span` that has `wanted` keys, or else all of it. That's only a guess,
// since it counts them a leaf at a time while other threads carry on.
fn Handle.front_of(edit self, span: Span, wanted: Int) -> Span {
  claim result == span
    or (result.low == span.low and result.high is some(end) and span.ends_after(end.bytes()))
  claim before Slots.measure(_, map, _, _) { map == old @map }

  var rest = span, missing = wanted
  while not rest.is_empty() {
    if missing <= 0 { return Span { low: span.low, high: rest.low } }
    stretch = Slots.measure(@routes.slot_of(rest.low.probe()), @map, rest, missing) else {
      @refresh_routes()
      continue
    }

    rest.low = stretch.end else break
    missing -= stretch.keys
  }

  span
}

fn Handle.read(edit self, span: Span) -> Snapshot {
  claim every pair in result.pairs() { span.covers(pair.key) }

  // It keeps nothing from an attempt that had to be made again.
  claim if span.ends_after(span.low.bytes()) {
    last scans.try_read(_, span, _, _) returned some(snapshot) and identical(snapshot, result)
  }

  // Even a range that's empty is only read under the handle's own map.
  claim before scans.try_read(map, _, _, _) { map == old @map }
  claim scans.try_read called or Handle.check_map called

  if span.is_empty() {
    @check_map()
    return snapshots.empty()
  }

  loop {
    if scans.try_read(@map, span, @routes.slots_of(span), edit @sampler) is some(snapshot) {
      return snapshot
    }

    @refresh_routes()
  }
}
