// A leaf, which holds all of the map's entries in one span of keys.

import ./entries { Entries, Request }
import ./keys { Key, Span }
import ./tuning { Tuning }

pub type Leaf { pub readonly span: Span, pub readonly entries: Entries }

// Returns the only leaf of an empty map.
pub fn Leaf.new(tuning: Tuning) -> Leaf {
  Leaf { span: Span.everything(), entries: Entries.new(tuning.block_capacity) }
}

// Carries out the request, and returns the value that the key had before.
pub fn Leaf.serve(edit self, key: Key, request: Request) -> Int? {
  proved require @span.has(key)

  @entries.apply(key, request)
}
