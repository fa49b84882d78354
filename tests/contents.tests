// Helpers that fill a map and read it back.

import splitmap { Entry, Handle, Snapshot }

// Puts the entries in the nearest map, and returns the handle that did so.
pub fn filled(entries: List<(Text, Int)>) -> Handle {
  var words = Handle.new()
  for (key, value) in entries { _ = words.put(key, value) }
  words
}

// Returns a snapshot's entries, once its size and a walk through it have agreed with them.
pub fn listed(snapshot: Snapshot) -> List<(Text, Int)> {
  var walked = List<(Text, Int)>()
  snapshot.each((key, value) => walked.push((key, value)))
  expect snapshot.size() == walked.size
  expect snapshot.entries() == walked.map(((key, value)) => Entry { key, value })
  walked
}

pub fn keys_of(snapshot: Snapshot) -> List<Text> { listed(snapshot).map(((key, _)) => key) }

// Returns all that's in the nearest map, which it reads with a new handle.
pub fn contents() -> List<(Text, Int)> {
  var words = Handle.new()
  listed(words.range(""))
}
