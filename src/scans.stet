// Reading a span of keys at one instant.

import ./blocks { Block }
import ./keys { Span }
import ./reshaping
import ./slots { Slots }
import ./snapshots { Snapshot }
import ./tuning { Event, Pressure }
import ./waits { Sampler }

// Reads `span` from the leaves in `path`, while holding all of their locks. Returns none, without
// reading any entry, if those aren't the span's leaves any more.
pub fn try_read(span: Span, path: [Int], edit sampler: Sampler) -> Snapshot? {
  claim before Slots.scan {
    Span.is_tiled_by returned true and Slots.span never returned none
  }

  event = if path is [only] { sampler.observe(only) } else { some(Event.scanned_with_others) }
  var blocks = List<Block>(), pressures = List<Pressure>()
  atomic Slots[..path] {
    var spans = List<Span>()
    for slot in path { spans.push(try Slots.span(slot)) }
    if not span.is_tiled_by(spans) { return none }

    // Busy leaves are small, and their values are in other cores' caches, so all load together.
    for slot in path { Slots.prefetch(slot, span) }
    for slot in path {
      (found, pressure) = Slots.scan(slot, event, span)
      blocks.append(found)
      pressures.push(pressure)
    }
  }

  for at, pressure in pressures { reshaping.relieve(path[at], span.low.probe(), pressure) }
  snapshots.of(blocks, span)
}
