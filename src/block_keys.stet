// The keys of one block. Each has a *place*, in the order that they arrived, and a *rank* in the
// order of their bytes.

import ./keys { Probe }
import ./places { Count, Places, most_keys }

pub type BlockKeys {
  // This comes first because lookups don't read it, and range reads write the count of references
  // that's next to it.
  by_rank: [u8; most_keys] = [0; most_keys],
  pub readonly size: Count = 0,
  pub readonly places: Places = Places.new(),
}

pub fn BlockKeys.new() -> BlockKeys { BlockKeys {} }

pub inline fn BlockKeys.place_of(self, rank: Size) -> Size { @by_rank[rank] }

pub inline fn BlockKeys.key_at(self, rank: Size) -> Str { @places.key_in(@place_of(rank)) }

// Returns how many of the keys come before `key`.
pub fn BlockKeys.count_before(self, key: Probe) -> Size {
  @places.prefetch_text()
  var low = 0, size: Size = @size
  while size > 0 {
    half = size / 2
    low += (size - half) * Int(@places.probe_in(@place_of(low + half)).precedes(key))
    size = half
  }

  low
}

pub inline fn BlockKeys.prefetch_ranks(self) { @by_rank.prefetch(0) }

// Starts to load all that a walk reads, apart from the text.
pub inline fn BlockKeys.prefetch_offsets(self) {
  for at in 0..most_keys by 64 { @by_rank.prefetch(at) }
  @places.prefetch_offsets()
}

// Returns whether at least half of the places are those of removed keys.
pub fn BlockKeys.is_mostly_removed(self) -> Bool { @places.used > 0 and 2 * @size <= @places.used }

// Adds a key that has `rank` keys before it, and returns its place.
pub fn BlockKeys.insert(edit self, rank: Size, key: Str) -> Size {
  require rank <= @size, @places.has_room_for(key)

  place = @places.add(key)
  @by_rank.copy_items(rank, rank + 1, @size - rank)
  @by_rank[rank] = u8(place)
  @size += 1
  place
}

pub fn BlockKeys.remove(edit self, place: Size) {
  rank = @by_rank[..@size].find(u8(place)) else panic("only a place that has a key is removed")
  @size -= 1
  @by_rank.copy_items(rank + 1, rank, @size - rank)
  @places.remove(place)
}

// Returns a copy of the keys whose ranks are from `low` up to `high`, in the order that they
// arrived, along with the place that each has here.
pub fn BlockKeys.part(self, low: Size, high: Size) -> (BlockKeys, List<u8>) {
  require low <= high <= @size

  var new_ranks: [u8?; most_keys] = [none; most_keys], bytes = 0
  for rank in low..high {
    new_ranks[@place_of(rank)] = u8(rank - low)
    bytes += @key_at(rank).size
  }

  var part = BlockKeys { size: high - low, places: Places.with_room(bytes) }, sources = List<u8>()
  sources.reserve(high - low)
  for place in 0..@places.used {
    rank = new_ranks[place] else continue
    part.by_rank[rank] = u8(part.places.add_from(@places, place))
    sources.push(u8(place))
  }

  (part, sources)
}
