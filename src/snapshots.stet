// The answer to a range read.

import ./entries { Piece }

pub data Entry { key: Text, value: Int }

// The entries of a range as they stood at one instant, in the order of their keys' bytes. It holds
// no lock, and later updates don't change it.
pub type Snapshot { pieces: List<Piece> }

pub fn of(take pieces: List<Piece>) -> Snapshot { Snapshot { pieces } }

pub fn Snapshot.size(self) -> Int { @pieces.sum(piece => piece.size()) }

// Lends each entry to `visit`, without allocating. It stops if `visit` fails.
pub fn Snapshot.each<E>(self, visit: fn(Str, Int) fails E) fails E {
  for piece in @pieces { piece.each(visit) }
}

// Returns a copy of the entries.
pub fn Snapshot.entries(self) -> List<Entry> {
  var entries = List<Entry>()
  @each((key, value) => entries.push(Entry { key, value }))
  entries
}
