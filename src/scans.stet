// Reading a span of keys at one instant.

import ../splitmap { Slots }
import ./blocks { Block, any_holds, are_in_order, overhang_only_at_ends }
import ./keys { Span }
import ./reshaping
import ./slots { MapId }
import ./snapshots { Pair, Snapshot }
import ./tuning { Event, Pressure }
import ./waits { Sampler }

// The blocks that were copied from some leaves, and the pressure at each of those leaves.
data Copies { blocks: List<Block>, pressures: List<Pressure> }

// Reads `span` from the leaves in `path`, while holding all of their locks. Returns none, without
// reading any entry, if those aren't the span's leaves any more, or aren't in `map`.
pub fn try_read(map: MapId, span: Span, path: [Int], edit sampler: Sampler) -> Snapshot? {
  proved require span.ends_after(span.low.bytes())

  // Every entry is read in one call of the function that holds the locks.
  claim never uses Slots.scan except [copy_under_locks]
  claim copy_under_locks.calls.size <= 1
  claim before copy_under_locks(asked, _, _, _) { asked == map }

  claim if result is some(snapshot) {
    last copy_under_locks(map, span, path, _) returned some(copies) and every pair: Pair {
      snapshot.pairs().has(pair)
        == (span.covers(pair.key) and any_holds(copies.blocks, pair.key, pair.value))
    }
  }

  event = if path is [only] { sampler.observe(only) } else { some(Event.scanned_with_others) }
  Copies { blocks, pressures } = try copy_under_locks(map, span, path, event)
  for at, pressure in pressures { reshaping.relieve(path[at], span.low.probe(), pressure) }
  snapshots.of(blocks, span)
}

// No claim can see an `atomic` block, so this one has a function to itself.
inline fn copy_under_locks(map: MapId, span: Span, path: [Int], event: Event?) -> Copies? {
  claim never uses Slots.scan except [check_and_copy]
  claim check_and_copy.calls.size <= 1
  claim last check_and_copy(map, span, path, _) returned copied and identical(result, copied)

  atomic Slots[..path] { check_and_copy(map, span, path, event) }
}

fn check_and_copy(map: MapId, span: Span, path: [Int], event: Event?) -> Copies? {
  claim before Slots.scan { last Slots.map_id returned some(found) and found == map }
  claim before Slots.scan {
    Span.is_tiled_by returned true and Slots.span never returned none
  }

  // The leaves that it reads are the ones that it checked, each once and in order.
  claim before Slots.scan(slot, _, wanted) {
    turn = Slots.scan.calls.size
    wanted == span
      and path.get(turn) == slot
      and last Span.is_tiled_by(span, spans) returned true
      and spans.size == path.size
      and any Slots.span(asked) returned seen { asked == slot and seen == spans[turn] }
  }

  claim Slots.scan.calls.size == if result is none { 0 } else { path.size }
  claim (result is none)
    == (last Slots.map_id returned found and found != map
      or Slots.span returned none
      or Span.is_tiled_by returned false)

  // It returns all that it read and nothing else, and that leaves out no key of the span.
  claim if result is some(copies) { identical(copies.blocks, scanned_blocks()) }
  claim if result is not none {
    every key: [u8] {
      if span.covers(key) {
        any Slots.scan returned scanned { scanned.0.source.covers(key) }
      }
    }
  }

  claim if result is some(copies) {
    are_in_order(copies.blocks) and overhang_only_at_ends(copies.blocks, span)
  }

  if Slots.map_id(path[0]) != map { return none }

  var spans = List<Span>()
  for at, slot in path {
    invariant spans.size == at and Slots.span never returned none
    invariant every done, seen in spans {
      any Slots.span(asked) returned answer { asked == path[done] and answer == seen }
    }

    spans.push(try Slots.span(slot))
  }

  if not span.is_tiled_by(spans) { return none }

  // Busy leaves are small, and their values are in other cores' caches, so all load together.
  for slot in path { Slots.prefetch(slot, span) }

  var blocks = List<Block>(), pressures = List<Pressure>()
  for at, slot in path {
    invariant Slots.scan.calls.size == at and identical(blocks, scanned_blocks())
    invariant every done in 0..at {
      any Slots.scan returned scanned { scanned.0.source == spans[done] }
    }

    invariant are_in_order(blocks) and blocks.is_empty() == (at == 0)
    invariant if at == spans.size {
      overhang_only_at_ends(blocks, span)
    } else {
      (at == 0 or span.low.bytes() < spans[at].low.bytes()) and every index, block in blocks {
        every key: [u8] {
          if block.has(key) {
            (index == 0 or span.low.bytes() <= key) and key < spans[at].low.bytes()
          }
        }
      }
    }

    (excerpt, pressure) = Slots.scan(slot, event, span)
    if excerpt.source != spans[at] or excerpt.wanted != span {
      panic("a leaf can't change between its check and its scan, under the same lock")
    }

    blocks.append(excerpt.into_blocks())
    pressures.push(pressure)
  }

  Copies { blocks, pressures }
}

spec fn scanned_blocks() -> [Block] {
  Slots.scan.calls.flat_map(call => if call.result is some((excerpt, _)) {
    excerpt.blocks
  } else {
    []
  })
}
