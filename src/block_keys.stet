// The sorted keys of one block, laid end to end in one text.
//
// A range read lends them straight from there, with nothing to unpack or validate. A lookup doesn't
// search them, but compares a short hash of its key with all of theirs at once.

import masks
import ./keys { Probe }

pub const most_keys = 128

// Several keys share a block only if they fit in this many bytes, so that their offsets fit in a
// u16. One key by itself may have any size.
const most_shared_bytes = 8192

// The text grows in steps of about this size, since doubling would leave a third of it unused.
const growth = 64

const zeros = "\0".repeat(keys.packed_size + growth)

pub type Count = Int where 0 <= it <= most_keys

// The key at `at` has `tags[at]`, and starts at `starts[at]`. The last one ends at `end`, and
// after it come enough zeros to read any key as 16 bytes. Tags past the last are 0, which no key's
// is.
pub type BlockKeys {
  tags: [u16; most_keys] = [0; most_keys],
  pub readonly size: Count = 0,
  end: Size = 0,
  text: Text = "",
  starts: [u16; most_keys + 1] = [0; most_keys + 1],
}

pub fn BlockKeys.new() -> BlockKeys { BlockKeys {} }

pub inline fn BlockKeys.key_at(self, at: Size) -> Str { @text[@starts[at]..@end_of(at)] }

inline fn BlockKeys.end_of(self, at: Size) -> Size {
  next: Size = @starts[at + 1]
  if at + 1 == @size { @end } else { next }
}

inline fn BlockKeys.probe_at(self, at: Size) -> Probe {
  Probe.within(@text.bytes, @starts[at], @end_of(at))
}

// Returns where `key` is, or none if it isn't here.
pub inline fn BlockKeys.find(self, key: Probe) -> Size? {
  // In a block that's seldom used, these load along with the tags and not after them.
  for at in 0..=most_keys by 32 { @starts.prefetch(at) }

  tag = key.tag()
  first = first_tagged(@tags, tag)
  for at in first..most_keys {
    if @tags[at] == tag and @probe_at(at).equals(key) { return at }
  }

  none
}

// Returns the first place that has `tag`, or `most_keys` if none does. It has no branch.
simd fn first_tagged(tags: [u16; most_keys], tag: u16) -> Int {
  lower = masks.first_set_bit(masks.bitmask_x64(at => tags[at] == tag))
  upper = masks.first_set_bit(masks.bitmask_x64(at => tags[64 + at] == tag))
  lower + (lower / 64) * upper
}

// Returns how many of the keys come before `key`.
pub fn BlockKeys.count_before(self, key: Probe) -> Size {
  @prefetch_text()
  var low = 0, size: Size = @size
  while size > 0 {
    half = size / 2
    low += (size - half) * Int(@probe_at(low + half).precedes(key))
    size = half
  }

  low
}

pub inline fn BlockKeys.prefetch_text(self) {
  for at in 0..min(@end, most_shared_bytes) by 64 { @text.bytes.prefetch(at) }
}

pub fn BlockKeys.has_room_for(self, key: Str) -> Bool {
  @size == 0 or (@size < most_keys and @end + key.size <= most_shared_bytes)
}

// Returns whether both sets of keys would fill at most half of a block's bytes.
pub fn BlockKeys.is_short_with(self, other: BlockKeys) -> Bool {
  @end + other.end <= most_shared_bytes / 2
}

pub fn BlockKeys.insert(edit self, at: Size, key: Str) {
  require at <= @size, @has_room_for(key)

  if @text.size < @end + key.size + keys.packed_size { @text = padded(@text[..@end], key.size) }

  // The key takes the place of some of the zeros, so the text isn't moved.
  start = if at == @size { @end } else { @starts[at] }
  @text.truncate(@text.size - key.size)
  @text.insert(start, key)

  @tags.copy_items(at, at + 1, @size - at)
  @starts.copy_items(at, at + 1, @size - at)
  (@tags[at], @starts[at]) = (Probe.of(key).tag(), u16(start))
  @size += 1
  @end += key.size
  for edit later in @starts[at + 1..@size] { later += u16(key.size) }
}

pub fn BlockKeys.remove(edit self, at: Size) {
  require at < @size

  (start, end) = (Int(@starts[at]), @end_of(at))
  @text.replace_range(start, end, "")
  @text.add(zeros[..min(end - start, growth)])
  @end -= end - start
  @size -= 1
  @tags.copy_items(at + 1, at, @size - at)
  @starts.copy_items(at + 1, at, @size - at)
  @tags[@size] = 0
  for edit later in @starts[at..@size] { later -= u16(end - start) }
}

// Returns a copy of the keys from `low` up to `high`.
pub fn BlockKeys.part(self, low: Size, high: Size) -> BlockKeys {
  require low <= high <= @size

  if low == high { return BlockKeys.new() }
  (start, end) = (@starts[low], @end_of(high - 1))
  var part = BlockKeys { size: high - low, end: end - start, text: padded(@text[start..end], 0) }
  part.tags[..high - low].copy_from(@tags[low..high])
  for at in low..high { part.starts[at - low] = @starts[at] - start }
  part
}

// Returns a copy of `text`, followed by zeros that leave room for at least `more` bytes.
fn padded(text: Str, more: Size) -> Text {
  size = (text.size + more + keys.packed_size).round_up(growth)
  var padded = ""
  padded.reserve(size)
  padded.add(text)
  while padded.size < size { padded.add(zeros[..min(size - padded.size, zeros.size)]) }
  padded
}
