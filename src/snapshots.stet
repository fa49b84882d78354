// The answer to a range read.

import ./blocks { Block }
import ./keys { Span }

pub data Entry { key: Text, value: Int }

// The entries of a range as they stood at one instant, in the order of their keys' bytes. It holds
// no lock, and later updates don't change it.
pub type Snapshot {
  blocks: List<Block> = [],
  // The rank where the range starts in the first block, and where it ends in the last.
  start: Size = 0,
  end: Size = 0,
}

pub fn empty() -> Snapshot { Snapshot {} }

// Returns the entries of `blocks` that are in `span`. Only the first and last may have others.
pub fn of(take blocks: List<Block>, span: Span) -> Snapshot {
  require not blocks.is_empty()

  last = blocks[blocks.size - 1].keys.value
  end = if span.high is some(high) { last.count_before(high.probe()) } else { last.size }
  Snapshot { start: blocks[0].keys.count_before(span.low.probe()), end, blocks }
}

inline fn Snapshot.ranks_in(self, index: Size) -> (Size, Size) {
  end = if index == @blocks.size - 1 { @end } else { @blocks[index].keys.size }
  (if index == 0 { @start } else { 0 }, end)
}

pub fn Snapshot.size(self) -> Int {
  var size = 0
  for index in 0..@blocks.size {
    (low, high) = @ranks_in(index)
    size += high - low
  }

  size
}

// Lends each entry to `visit`, without allocating. It stops if `visit` fails.
pub fn Snapshot.each<E>(self, visit: fn(Str, Int) fails E) fails E {
  for index, block in @blocks {
    // A block's text can't be fetched until the line that points to it has come.
    if @blocks.get(index + 2) is some(later) { later.keys.prefetch_offsets() }
    if @blocks.get(index + 1) is some(next) {
      next.keys.places.prefetch_text()
      next.values.prefetch()
    }

    (low, high) = @ranks_in(index)
    block.each(low, high, visit)
  }
}

// Returns a copy of the entries.
pub fn Snapshot.entries(self) -> List<Entry> {
  var entries = List<Entry>()
  @each((key, value) => entries.push(Entry { key, value }))
  entries
}
