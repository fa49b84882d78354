// The keys of one block in the order that they arrived, laid end to end in one text.
//
// A range read lends them straight from there, with nothing to unpack or validate. A lookup doesn't
// search them, but compares a short hash of its key with all of theirs at once.
//
// Places don't shift, so a new key disturbs few of the cache lines that other cores are reading.
// Common words also tend to arrive first, which gathers them in the same few lines.

import masks
import ./keys { Probe }

pub const most_keys = 128

// Several keys share a block only if they fit in this many bytes, so that their offsets fit in a
// u16. One key by itself may have any size.
pub const most_shared_bytes = 65_535

// This covers a block of words. Longer keys are seldom read to their ends.
const most_prefetched_bytes = 2048

const zeros = "\0".repeat(256)

pub type Count = Int where 0 <= it <= most_keys
pub type Place = Int where 0 <= it < most_keys

// The key in a place has `tags[place]`, and starts at `starts[place]`. The last one ends at `end`,
// and after it come enough zeros to read any key as 16 bytes. A place that's unused, or whose key
// was removed, has the tag 0, which no key has, and its bit of `held` is clear.
pub type Places {
  pub readonly used: Count = 0,
  // A hint is checked against this, which is beside `text`, to save reading a line of tags.
  held: [u64; most_keys / 64] = [0; most_keys / 64],
  pub readonly end: Size = 0,
  text: Text = "",
  tags: [u16; most_keys] = [0; most_keys],
  starts: [u16; most_keys + 1] = [0; most_keys + 1],
}
  claim if @used == 0 {
    @end == 0
  } else {
    @starts[0] == 0 and @end + keys.packed_size <= @text.size
  }
  claim @used <= 1 or @end <= most_shared_bytes
  claim every at in @end..@text.size { @text.bytes[at] == 0 }
  claim every place in 0..@used { not is_continuation_byte(@text.bytes, @starts[place]) }
  claim every later in 0..@used {
    every place in 0..=later { @starts[place] <= @starts[later] <= @end }
  }

  claim every place in 0..most_keys {
    if @is_held(place) {
      place < @used and @tags[place] != 0 and @tags[place] == keys.tag_of(@bytes_in(place))
    } else {
      @tags[place] == 0
    }
  }

pub spec fn Places.is_held(self, place: Int) -> Bool {
  0 <= place < most_keys and has_bit(@held[place / 64], place % 64)
}

// The key in a place that's held.
pub spec fn Places.bytes_in(self, place: Int) -> [u8] {
  opaque

  if not (0 <= place < @used) { return [] }
  end = if place + 1 == @used { @end } else { Int(@starts[place + 1]) }
  if @starts[place] <= end <= @text.size { @text.bytes[@starts[place]..end] } else { [] }
}

// How many bytes the keys in the first `count` places take, including any that were removed.
pub spec fn Places.bytes_before(self, count: Int) -> Int {
  require 0 <= count <= @used
  claim 0 <= result <= @end
  claim count == @used
    or result + @bytes_in(count).size
      == if count + 1 == @used { @end } else { Int(@starts[count + 1]) }

  if count == @used { @end } else { Int(@starts[count]) }
}

pub spec fn Places.holds(self, place: Int, key: [u8]) -> Bool {
  @is_held(place) and @bytes_in(place) == key
}

pub spec fn Places.agrees_except_in(self, other: Places, changed: Int) -> Bool {
  every place in 0..most_keys {
    place == changed
      or (@is_held(place) == other.is_held(place)
        and (not @is_held(place) or @bytes_in(place) == other.bytes_in(place)))
  }
}

pub inline fn Places.new() -> Places {
  claim result.used == 0

  Places {}
}

// Returns places that can take keys of `bytes` bytes in all, without growing.
pub inline fn Places.with_room(bytes: Size) -> Places {
  claim never panics
  claim result.used == 0

  Places { text: padded("", bytes) }
}

pub inline fn Places.key_in(self, place: Size) -> Str {
  proved require place < @used
  claim never panics
  claim if @is_held(place) { result.bytes == @bytes_in(place) }

  @text[@starts[place]..@end_of(place)]
}

inline fn Places.end_of(self, place: Size) -> Size {
  next: Size = @starts[place + 1]
  if place + 1 == @used { @end } else { next }
}

pub inline fn Places.probe_in(self, place: Size) -> Probe {
  proved require place < @used
  claim never panics
  claim if @is_held(place) { result.bytes() == @bytes_in(place) }

  Probe.within(@text.bytes, @starts[place], @end_of(place))
}

pub inline fn Places.has_in(self, place: Place, key: Probe) -> Bool {
  claim never panics
  claim result == @holds(place, key.bytes())

  (@held[place / 64] >> (place % 64)) & 1 == 1 and @probe_in(place).equals(key)
}

// Returns the place of `key`, or none if it isn't here.
pub inline fn Places.find(self, key: Probe) -> Place? {
  claim never panics
  claim if result is some(found) {
    @holds(found, key.bytes())
  } else {
    every place in 0..most_keys { not @holds(place, key.bytes()) }
  }

  // In a block that's seldom used, these load along with the tags and not after them.
  for at in 0..=most_keys by 32 { @starts.prefetch(at) }

  tag = key.tag()
  proof keys.tag_follows_bytes(key)
  first = first_tagged(@tags, tag)
  for place in first..most_keys {
    if @tags[place] == tag and @probe_in(place).equals(key) { return place }
  }

  none
}

// Returns the first place that has `tag`, or `most_keys` if none does. It has no branch.
simd fn first_tagged(tags: [u16; most_keys], tag: u16) -> Int {
  claim 0 <= result <= most_keys
  claim every place in 0..result { tags[place] != tag }

  lower = masks.first_set_bit(masks.bitmask_x64(at => tags[at] == tag))
  upper = masks.first_set_bit(masks.bitmask_x64(at => tags[64 + at] == tag))
  lower + (lower / 64) * upper
}

pub inline fn Places.prefetch_offsets(self) {
  for at in 0..=most_keys by 32 { @starts.prefetch(at) }
  @held.prefetch(0)
}

pub inline fn Places.prefetch_text(self) {
  for at in 0..min(@end, most_prefetched_bytes) by 64 { @text.bytes.prefetch(at) }
}

pub fn Places.has_room_for(self, key: Str) -> Bool {
  @used == 0 or (@used < most_keys and @end + key.size <= most_shared_bytes)
}

// Returns whether both sets of keys would fill at most half of a block's bytes.
pub fn Places.is_short_with(self, other: Places) -> Bool {
  @end + other.end <= most_shared_bytes / 2
}

// Puts a key in the next place, and returns that.
pub inline fn Places.add(edit self, key: Str) -> Size {
  proved require @has_room_for(key)
  claim never panics
  claim result == old @used and @used == result + 1 and @end == old @end + key.size
  claim @holds(result, key.bytes) and @agrees_except_in(old self, result)

  @append(key, Probe.of(key).tag())
}

// Like `add`, for the key that `source` has in `place`.
pub inline fn Places.add_from(edit self, source: Places, place: Size) -> Size {
  proved require source.is_held(place)
  proved require @has_room_for(source.key_in(place))
  claim never panics
  claim result == old @used and @used == result + 1
  claim @end == old @end + source.bytes_in(place).size
  claim @holds(result, source.bytes_in(place)) and @agrees_except_in(old self, result)

  @append(source.key_in(place), source.tags[place])
}

// The key goes over some of the zeros.
inline fn Places.append(edit self, key: Str, tag: u16) -> Size {
  proved require tag != 0 and tag == keys.tag_of(key.bytes)
  proved require @has_room_for(key)
  claim never panics
  claim result == old @used and @used == result + 1 and @end == old @end + key.size
  claim @holds(result, key.bytes) and @agrees_except_in(old self, result)

  if @text.size < @end + key.size + keys.packed_size { @text = padded(@text[..@end], key.size) }

  place = @used
  @text.replace_range(@end, @end + key.size, key)
  (@tags[place], @starts[place]) = (tag, u16(@end))
  @held[place / 64] |= 1 << (place % 64)
  @end += key.size
  @used += 1
  place
}

// The key's place and its bytes stay in use, unless it was the last to arrive.
pub inline fn Places.remove(edit self, place: Size) {
  proved require @is_held(place)
  claim never panics
  claim not @is_held(place) and @agrees_except_in(old self, place) and @used <= old @used
  claim @used >= old @used - 1

  @tags[place] = 0
  @held[place / 64] &= ~(1 << (place % 64))

  start = @starts[place]
  if place + 1 == @used and @end - start <= zeros.size {
    @text.replace_range(start, @end, zeros[..@end - start])
    (@used, @end) = (place, start)
  }
}

// Returns a copy of `text`, followed by zeros that leave room for at least `more` bytes.
fn padded(text: Str, more: Size) -> Text {
  claim never panics
  claim result.size >= text.size + more + keys.packed_size
    and result.bytes[..text.size] == text.bytes
  claim every at in text.size..result.size { result.bytes[at] == 0 }

  // It grows by a quarter at most, since doubling would leave a third of it unused.
  needed = text.size + more + keys.packed_size
  size = needed.round_up(max(64, (1 << u64(needed).bit_width()) / 8))
  var padded = ""
  padded.reserve(size)
  padded.add(text)
  while padded.size < size { padded.add(zeros[..min(size - padded.size, zeros.size)]) }
  padded
}
