// Reading a span of keys at one instant.

import ./entries { Piece }
import ./keys { Span }
import ./slots { Slots }
import ./snapshots { Snapshot }

// Reads `span` from the leaves in `path`, while holding all of their locks. Returns none, without
// reading any entry, if those aren't the span's leaves any more.
pub fn try_read(span: Span, path: [Int]) -> Snapshot? {
  ticket = if path is [only] { some(Slots.ticket(only)) } else { none }
  atomic Slots[..path] {
    var spans = List<Span>()
    for slot in path { spans.push(try Slots.span(slot)) }
    if not span.is_tiled_by(spans) { return none }

    var pieces = List<Piece>()
    for slot in path { pieces.append(Slots.scan(slot, ticket, span).0) }
    snapshots.of(pieces)
  }
}
