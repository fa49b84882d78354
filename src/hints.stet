// Where one thread last found its keys, so that a common word needs no search at all.
//
// A hint is only a guess. The key may have moved or gone since, or the hint may be for another
// key, so the leaf checks it under its lock and searches if it's wrong.

import ./sections { Spot }

// This many cells are enough for the busy words, and small enough to stay in a core's own cache.
const index_bits = 15

// A handle that's only used for a few calls isn't worth a table.
const calls_before_table = 2000

pub data Hint { slot: Int, spot: Spot }

// A key's hash picks a cell. From its low end, that has 8 bits of slot, 7 of place, 10 of block,
// and 7 more of the hash. Those are never 0, as they are in a cell that's unused.
pub type Hints { cells: List<u32> = [], calls: Int = 0 }

pub fn Hints.new() -> Hints { Hints {} }

// Returns hints that have their table from the start.
pub fn Hints.with_table() -> Hints { Hints { cells: List.filled(1 << index_bits, 0) } }

pub inline fn Hints.get(self, hash: u64) -> Hint? {
  cell = try @cells.get(index_of(hash))
  if cell >> 25 != check_of(hash) { return none }
  Hint { slot: cell & 0xff, spot: Spot { place: (cell >> 8) & 0x7f, block: (cell >> 15) & 0x3ff } }
}

// A key whose block a cell can't number goes without a hint.
pub inline fn Hints.remember(edit self, hash: u64, found: Hint) {
  require 0 <= found.slot <= 0xff

  if @cells.is_empty() {
    @calls += 1
    if @calls == calls_before_table { self = Hints.with_table() }
  } else if found.spot.block <= 0x3ff {
    spot = (found.spot.block << 15) | (found.spot.place << 8) | found.slot
    @cells[index_of(hash)] = (check_of(hash) << 25) | u32(spot)
  }
}

inline fn index_of(hash: u64) -> Size { Int(hash >> (64 - index_bits)) }

inline fn check_of(hash: u64) -> u32 { max(u32((hash >> (64 - index_bits - 7)) & 0x7f), 1) }
