// The keys of one block, laid end to end in one text.
//
// A range read lends them straight from there, with nothing to unpack or validate. A lookup doesn't
// search them, but compares a short hash of its key with all of theirs at once.
//
// Each key has a *place*, in the order that they arrived, and a *rank* in the order of their bytes.
// Places don't shift, so a new key disturbs few of the cache lines that other cores are reading.
// Common words also tend to arrive first, which gathers them in the same few lines.

import masks
import ./keys { Probe }

pub const most_keys = 128

// Several keys share a block only if they fit in this many bytes, so that their offsets fit in a
// u16. One key by itself may have any size.
const most_shared_bytes = 65_535

// This covers a block of words. Longer keys are seldom read to their ends.
const most_prefetched_bytes = 2048

const zeros = "\0".repeat(256)

pub type Count = Int where 0 <= it <= most_keys

// The key in a place has `tags[place]`, and starts at `starts[place]`. The last one ends at `end`,
// and after it come enough zeros to read any key as 16 bytes. A place that's unused, or whose key
// was removed, has the tag 0, which no key has, and its bit of `held` is clear.
pub type BlockKeys {
  // This comes first because lookups don't read it, and range reads write the count of references
  // that's next to it.
  by_rank: [u8; most_keys] = [0; most_keys],
  pub readonly size: Count = 0,
  places: Count = 0,
  // A hint is checked against this, which is beside `text`, to save reading a line of tags.
  held: [u64; most_keys / 64] = [0; most_keys / 64],
  end: Size = 0,
  text: Text = "",
  tags: [u16; most_keys] = [0; most_keys],
  starts: [u16; most_keys + 1] = [0; most_keys + 1],
}

pub fn BlockKeys.new() -> BlockKeys { BlockKeys {} }

pub inline fn BlockKeys.place_of(self, rank: Size) -> Size { @by_rank[rank] }

pub inline fn BlockKeys.key_in(self, place: Size) -> Str { @text[@starts[place]..@end_of(place)] }

pub inline fn BlockKeys.key_at(self, rank: Size) -> Str { @key_in(@place_of(rank)) }

inline fn BlockKeys.end_of(self, place: Size) -> Size {
  next: Size = @starts[place + 1]
  if place + 1 == @places { @end } else { next }
}

inline fn BlockKeys.probe_in(self, place: Size) -> Probe {
  Probe.within(@text.bytes, @starts[place], @end_of(place))
}

pub inline fn BlockKeys.has_in(self, place: Size, key: Probe) -> Bool {
  (@held[place / 64] >> (place % 64)) & 1 == 1 and @probe_in(place).equals(key)
}

// Returns the place of `key`, or none if it isn't here.
pub inline fn BlockKeys.find(self, key: Probe) -> Size? {
  // In a block that's seldom used, these load along with the tags and not after them.
  for at in 0..=most_keys by 32 { @starts.prefetch(at) }

  tag = key.tag()
  first = first_tagged(@tags, tag)
  for place in first..most_keys {
    if @tags[place] == tag and @probe_in(place).equals(key) { return place }
  }

  none
}

// Returns the first place that has `tag`, or `most_keys` if none does. It has no branch.
simd fn first_tagged(tags: [u16; most_keys], tag: u16) -> Int {
  lower = masks.first_set_bit(masks.bitmask_x64(at => tags[at] == tag))
  upper = masks.first_set_bit(masks.bitmask_x64(at => tags[64 + at] == tag))
  lower + (lower / 64) * upper
}

// Returns how many of the keys come before `key`.
pub fn BlockKeys.count_before(self, key: Probe) -> Size {
  @prefetch_text()
  var low = 0, size: Size = @size
  while size > 0 {
    half = size / 2
    low += (size - half) * Int(@probe_in(@place_of(low + half)).precedes(key))
    size = half
  }

  low
}

pub inline fn BlockKeys.prefetch_ranks(self) { @by_rank.prefetch(0) }

// Starts to load all that a walk reads, apart from the text.
pub inline fn BlockKeys.prefetch_offsets(self) {
  for at in 0..most_keys by 64 { @by_rank.prefetch(at) }
  for at in 0..=most_keys by 32 { @starts.prefetch(at) }
  @held.prefetch(0)
}

pub inline fn BlockKeys.prefetch_text(self) {
  for at in 0..min(@end, most_prefetched_bytes) by 64 { @text.bytes.prefetch(at) }
}

pub fn BlockKeys.has_room_for(self, key: Str) -> Bool {
  @places == 0 or (@places < most_keys and @end + key.size <= most_shared_bytes)
}

// Returns whether both sets of keys would fill at most half of a block's bytes.
pub fn BlockKeys.is_short_with(self, other: BlockKeys) -> Bool {
  @end + other.end <= most_shared_bytes / 2
}

// Returns whether at least half of the places are those of removed keys.
pub fn BlockKeys.is_mostly_removed(self) -> Bool { @places > 0 and 2 * @size <= @places }

// Adds a key that has `rank` keys before it, and returns its place.
pub fn BlockKeys.insert(edit self, rank: Size, key: Str) -> Size {
  require rank <= @size, @has_room_for(key)

  if @text.size < @end + key.size + keys.packed_size { @text = padded(@text[..@end], key.size) }

  @by_rank.copy_items(rank, rank + 1, @size - rank)
  @by_rank[rank] = u8(@places)
  @size += 1
  @append(key, Probe.of(key).tag())
}

// Puts a key in the next place, over some of the zeros.
inline fn BlockKeys.append(edit self, key: Str, tag: u16) -> Size {
  place = @places
  @text.replace_range(@end, @end + key.size, key)
  (@tags[place], @starts[place]) = (tag, u16(@end))
  @held[place / 64] |= 1 << (place % 64)
  @end += key.size
  @places += 1
  place
}

// The key's place and its bytes stay in use, unless it was the last to arrive.
pub fn BlockKeys.remove(edit self, place: Size) {
  rank = @by_rank[..@size].find(u8(place)) else panic("only a place that has a key is removed")
  @size -= 1
  @by_rank.copy_items(rank + 1, rank, @size - rank)
  @tags[place] = 0
  @held[place / 64] &= ~(1 << (place % 64))

  start = @starts[place]
  if place + 1 == @places and @end - start <= zeros.size {
    @text.replace_range(start, @end, zeros[..@end - start])
    (@places, @end) = (place, start)
  }
}

// Returns a copy of the keys whose ranks are from `low` up to `high`, in the order that they
// arrived, along with the place that each has here.
pub fn BlockKeys.part(self, low: Size, high: Size) -> (BlockKeys, List<u8>) {
  require low <= high <= @size

  var new_ranks: [u8?; most_keys] = [none; most_keys], bytes = 0
  for rank in low..high {
    new_ranks[@place_of(rank)] = u8(rank - low)
    bytes += @key_at(rank).size
  }

  var part = BlockKeys { size: high - low, text: padded("", bytes) }, sources = List<u8>()
  sources.reserve(high - low)
  for place in 0..@places {
    rank = new_ranks[place] else continue
    part.by_rank[rank] = u8(part.append(@key_in(place), @tags[place]))
    sources.push(u8(place))
  }

  (part, sources)
}

// Returns a copy of `text`, followed by zeros that leave room for at least `more` bytes.
fn padded(text: Str, more: Size) -> Text {
  // It grows by a quarter at most, since doubling would leave a third of it unused.
  needed = text.size + more + keys.packed_size
  size = needed.round_up(max(64, (1 << u64(needed).bit_width()) / 8))
  var padded = ""
  padded.reserve(size)
  padded.add(text)
  while padded.size < size { padded.add(zeros[..min(size - padded.size, zeros.size)]) }
  padded
}
