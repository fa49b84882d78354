// Reading a span of keys at one instant.

import ../splitmap { Slots }
import ./blocks { Block, any_holds, are_in_order, overhang_only_at_ends }
import ./keys { Span }
import ./pacing { Pacer }
import ./pacing/turns { Pause, TurnNumber }
import ./reshaping
import ./routes { root_slot }
import ./slots { MapId }
import ./snapshots { Pair, Reading, Snapshot }
import ./tuning { Event, Pressure }

// The blocks that were copied from some leaves, and the pressure at each of those leaves.
data Copies { blocks: List<Block>, pressures: List<Pressure> }

type Attempt = copied(Copies, Pause?) | moved | in_the_way

// A read that takes a turn either shares another's snapshot, or makes its own and has to pause.
type Turn = shared(Snapshot) | taken(Snapshot, List<Pressure>, TurnNumber, Pause)

// Reads `span` from the leaves in `path`, while holding all of their locks. Returns none, without
// reading any entry, if those aren't the span's leaves any more, or aren't in `map`.
pub fn try_read(map: MapId, span: Span, path: [Int], edit pacer: Pacer) -> Snapshot? {
  proved require span.ends_after(span.low.bytes())

  // Every entry is read in one call of `check_and_copy`, by one of the functions that hold the
  // locks.
  claim never uses Slots.scan except [copy_at_once, share_or_copy]
  claim check_and_copy.calls.size <= 1

  // It returns exactly what it copied, or else what another read of this span offered.
  claim if result is some(snapshot) {
    is_as_copied(snapshot, map, span, path) or is_shared(snapshot, map, span)
  }

  claim if result is some(snapshot) {
    every pair in snapshot.pairs() { span.covers(pair.key) }
  }

  event = if path is [only] { pacer.arrive_at(only) } else { some(Event.scanned_with_others) }
  match copy_at_once(map, span, path, event, edit pacer) {
    :copied(Copies { blocks, pressures }, pause) => {
      relieve(span, path, pressures)
      if pause is some(owed) { owed.sit_out() }
      snapshots.of(blocks, span)
    }
    :moved => none
    :in_the_way => read_in_turn(map, span, path, event)
  }
}

spec fn is_as_copied(snapshot: Snapshot, map: MapId, span: Span, path: [Int]) -> Bool {
  last check_and_copy(map, span, path, _) returned some(copies) and every pair: Pair {
    snapshot.pairs().has(pair)
      == (span.covers(pair.key) and any_holds(copies.blocks, pair.key, pair.value))
  }
}

// Whether this was read in the same map, in a turn that came after the call had queued.
spec fn is_shared(snapshot: Snapshot, map: MapId, span: Span) -> Bool {
  last Slots.map_id returned some(found)
    and found == map
    and last Slots.queue(root_slot, span) returned (arrived, _)
    and last Slots.reading_since(root_slot, arrived, span) returned some(reading)
    and identical(reading.snapshot, snapshot)
}

inline fn read_in_turn(map: MapId, span: Span, path: [Int], event: Event?) -> Snapshot? {
  proved require span.ends_after(span.low.bytes())

  (arrived, last_pause) = Slots.queue(root_slot, span)
  if last_pause is some(pause) { pause.sit_out() }
  match try share_or_copy(map, span, path, event, arrived) {
    :shared(snapshot) => snapshot
    :taken(snapshot, pressures, turn, pause) => {
      relieve(span, path, pressures)
      pause.sit_out()
      Slots.withdraw(root_slot, turn)
      snapshot
    }
  }
}

fn relieve(span: Span, path: [Int], pressures: [Pressure]) {
  for at, pressure in pressures { reshaping.relieve(path[at], span.low.probe(), pressure) }
}

// No claim can see an `atomic` block, so each of these two has a function to itself.
inline fn copy_at_once(
  map: MapId,
  span: Span,
  path: [Int],
  event: Event?,
  edit pacer: Pacer,
) -> Attempt {
  claim never uses Slots.scan except [check_and_copy]

  atomic Slots[..path] {
    if pacing.is_read_in_the_way(span, path) { return :in_the_way }
    copies = check_and_copy(map, span, path, event) else return :moved
    pause = pacer.end_read(span, copies.blocks.size, path)
    :copied(copies, pause)
  }
}

// This holds the root too, so a turn that's numbered after a call has queued also began after it.
inline fn share_or_copy(
  map: MapId,
  span: Span,
  path: [Int],
  event: Event?,
  arrived: TurnNumber,
) -> Turn? {
  proved require span.ends_after(span.low.bytes())
  claim never uses Slots.scan except [check_and_copy]

  // It only offers what it has just copied.
  claim before Slots.offer(_, reading, _, _, _) {
    reading.span == span and is_as_copied(reading.snapshot, map, span, path)
  }

  atomic Slots[root_slot, ..path] {
    if Slots.map_id(root_slot) != map { return none }
    if Slots.reading_since(root_slot, arrived, span) is some(reading) {
      if reading.span != span { panic("only a reading of the same span is shared") }
      return :shared(reading.snapshot)
    }

    began = Clock.monotonic_micros()
    Copies { blocks, pressures } = try check_and_copy(map, span, path, event)
    (width, now) = (blocks.size, Clock.monotonic_micros())
    for slot in path { Slots.note_wide_read(slot, span, width, now) }
    snapshot = snapshots.of(blocks, span)
    (turn, pause) = Slots.offer(root_slot, Reading.new(span, snapshot), width, began, now)
    :taken(snapshot, pressures, turn, pause)
  }
}

fn check_and_copy(map: MapId, span: Span, path: [Int], event: Event?) -> Copies? {
  claim before Slots.scan { last Slots.map_id returned some(found) and found == map }
  claim before Slots.scan {
    Span.is_tiled_by returned true and Slots.span never returned none
  }

  // The leaves that it reads are the ones that it checked, each once and in order.
  claim before Slots.scan(slot, _, wanted) {
    turn = Slots.scan.calls.size
    wanted == span
      and path.get(turn) == slot
      and last Span.is_tiled_by(span, spans) returned true
      and spans.size == path.size
      and any Slots.span(asked) returned seen { asked == slot and seen == spans[turn] }
  }

  claim Slots.scan.calls.size == if result is none { 0 } else { path.size }
  claim (result is none)
    == (last Slots.map_id returned found and found != map
      or Slots.span returned none
      or Span.is_tiled_by returned false)

  // It returns all that it read and nothing else, and that leaves out no key of the span.
  claim if result is some(copies) { identical(copies.blocks, scanned_blocks()) }
  claim if result is not none {
    every key: [u8] {
      if span.covers(key) {
        any Slots.scan returned scanned { scanned.0.source.covers(key) }
      }
    }
  }

  claim if result is some(copies) {
    are_in_order(copies.blocks) and overhang_only_at_ends(copies.blocks, span)
  }

  if Slots.map_id(path[0]) != map { return none }

  var spans = List<Span>()
  for at, slot in path {
    invariant spans.size == at and Slots.span never returned none
    invariant every done, seen in spans {
      any Slots.span(asked) returned answer { asked == path[done] and answer == seen }
    }

    spans.push(try Slots.span(slot))
  }

  if not span.is_tiled_by(spans) { return none }

  // Busy leaves are small, and their values are in other cores' caches, so all load together.
  for slot in path { Slots.prefetch(slot, span) }

  var blocks = List<Block>(), pressures = List<Pressure>()
  for at, slot in path {
    invariant Slots.scan.calls.size == at and identical(blocks, scanned_blocks())
    invariant every done in 0..at {
      any Slots.scan returned scanned { scanned.0.source == spans[done] }
    }

    invariant are_in_order(blocks) and blocks.is_empty() == (at == 0)
    invariant if at == spans.size {
      overhang_only_at_ends(blocks, span)
    } else {
      (at == 0 or span.low.bytes() < spans[at].low.bytes()) and every index, block in blocks {
        every key: [u8] {
          if block.has(key) {
            (index == 0 or span.low.bytes() <= key) and key < spans[at].low.bytes()
          }
        }
      }
    }

    (excerpt, pressure) = Slots.scan(slot, event, span)
    if excerpt.source != spans[at] or excerpt.wanted != span {
      panic("a leaf can't change between its check and its scan, under the same lock")
    }

    blocks.append(excerpt.into_blocks())
    pressures.push(pressure)
  }

  Copies { blocks, pressures }
}

spec fn scanned_blocks() -> [Block] {
  Slots.scan.calls.flat_map(call => if call.result is some((excerpt, _)) {
    excerpt.blocks
  } else {
    []
  })
}
