// Keys, packed so that most comparisons take one instruction and follow no pointer.

import ./packing { four_from, head_of, rest_of }

// How many bytes a key is packed into. A key of that size or more is long.
pub const packed_size = 16

const no_bytes: [u8] = []
const search_ways = 8

// For each size, the bits of `head` and of `rest` that hold a key's bytes.
const byte_masks = List.filled_by(packed_size + 1, size => {
  (top_bytes(min(size, 8)), top_bytes((size - 8).clamp(0, 7)))
})

// Odd numbers with no pattern in their bits, for hashing.
const head_factor: u64 = 0x9e37_79b9_7f4a_7c15
const rest_factor: u64 = 0xc2b2_ae3d_27d4_eb4f

fn top_bytes(count: Int) -> u64 {
  if count == 0 { 0 } else { ~u64(0) <<% (64 - 8 * count) }
}

// `head` and `rest` hold the first 15 bytes, big-endian and padded with zeros. The low byte of
// `rest` is the size, or 16 for any longer key, which puts "a" before "a\0". Only a longer key has
// `whole`, so nearly all words need no allocation.
pub type Key { pub readonly head: u64, rest: u64, whole: Frozen<List<u8>>? }
  claim @head == head_of(@bytes()) and @rest == rest_of(@bytes())
  claim (@whole is not none) == (@bytes().size >= packed_size)

// A key that's being looked for. It's packed in the same way, but borrows `whole`, so it never
// allocates. Only a long one reads `whole`.
pub type Probe { pub readonly head: u64, pub readonly rest: u64, whole: [u8] }
  claim @head == head_of(@bytes()) and @rest == rest_of(@bytes())

// The bytes that the key was made of. All claims about order compare these.
pub spec fn Key.bytes(self) -> [u8] {
  packing.unpacked(@head, @rest, if @whole is some(whole) { whole.value } else { [] })
}

pub spec fn Probe.bytes(self) -> [u8] { packing.unpacked(@head, @rest, @whole) }

// The key of no bytes, which comes before all others.
pub fn Key.lowest() -> Key {
  claim result.bytes().is_empty()

  Key { head: 0, rest: 0, whole: none }
}

pub fn Key.of(bytes: [u8]) -> Key {
  claim result.bytes() == bytes

  probe = Probe.of(bytes)
  whole = if probe.is_long() { some(Frozen.of(copy bytes)) } else { none }
  proof if not probe.is_long() { packing.unpacks(bytes, probe.head, probe.rest, []) }
  Key { head: probe.head, rest: probe.rest, whole }
}

pub inline fn Key.probe(self) -> Probe {
  claim result.bytes() == @bytes()

  Probe {
    head: @head,
    rest: @rest,
    whole: if @whole is some(whole) { whole.value } else { no_bytes },
  }
}

// Words come in sizes that can't be predicted, so this takes the same path for all of four bytes or
// more. Its loads overlap where the key is short.
pub inline fn Probe.of(bytes: [u8]) -> Probe {
  claim result.bytes() == bytes

  size = bytes.size
  if size < 4 {
    var head: u64 = 0
    if size > 0 {
      head = placed(bytes, 0) | placed(bytes, size / 2) | placed(bytes, size - 1)
    }

    prove head == head_of(bytes) and size == rest_of(bytes)
    return Probe { head, rest: u64(size), whole: bytes }
  }

  head = (u64(bytes.load_be32(0)) << 32) | four_at(bytes, 4)
  rest = (four_at(bytes, 8) << 32) | (four_at(bytes, 12) & ~0xff) | u64(min(size, packed_size))
  proof packing.unpacks(bytes, head, rest, bytes)
  Probe { head, rest, whole: bytes }
}

inline fn placed(bytes: [u8], at: Size) -> u64 {
  require at < bytes.size < 4

  u64(bytes[at]) << (56 - 8 * at)
}

// Reads the four bytes from `at`, with zeros for any that are past the end.
inline fn four_at(bytes: [u8], at: Size) -> u64 {
  require bytes.size >= 4, at <= 12
  claim result == four_from(bytes, at)

  start = min(at, bytes.size - 4)
  (u64(bytes.load_be32(start)) << (8 * min(at - start, 4))) & 0xffff_ffff
}

// Packs the bytes of `text` from `start` up to `end`, with no branch. It reads past a short key.
pub inline fn Probe.within(text: [u8], start: Size, end: Size) -> Probe {
  require start <= end <= text.size, start + packed_size <= text.size
  claim result.bytes() == text[start..end]

  size = min(end - start, packed_size)
  (head_mask, rest_mask) = byte_masks[size]
  head = text.load_be64(start) & head_mask
  rest = (text.load_be64(start + 8) & rest_mask) | u64(size)
  prove head == head_of(text[start..end]) by { cases size }
  prove rest == rest_of(text[start..end])
  proof packing.unpacks(text[start..end], head, rest, text[start..end])
  Probe { head, rest, whole: text[start..end] }
}

// Returns a short hash of the key, which is never 0.
pub inline fn Probe.tag(self) -> u16 { u16(@hash() >> 48) | 1 }

pub spec fn tag_of(bytes: [u8]) -> u16 {
  opaque

  if bytes.size <= 1 << 48 { Probe.of(bytes).tag() } else { 1 }
}

// A key has the same tag, wherever its probe was made from.
pub proof fn tag_follows_bytes(key: Probe) {
  claim key.tag() == tag_of(key.bytes()) and key.tag() != 0

  unfold tag_of(key.bytes())
}

// The high bits are the best mixed.
pub inline fn Probe.hash(self) -> u64 {
  claim never panics

  var hash = @head *% head_factor +% @rest *% rest_factor
  if @is_long() {
    last = @whole.size - 8
    for at in packed_size - 1..last by 8 {
      hash = (hash.rotate_left(32) ^ @whole.load_le64(at)) *% head_factor
    }

    hash = (hash.rotate_left(32) ^ @whole.load_le64(last)) *% head_factor
  }

  hash
}

pub inline fn Probe.is_long(self) -> Bool {
  claim result == (@bytes().size >= packed_size)

  @rest & 0xff == packed_size
}

// Lends `visit` the bytes that the key was made of.
pub inline fn Probe.lend_bytes<E>(self, visit: fn([u8]) fails E) fails E {
  if @is_long() { return visit(@whole) }

  var packed = [u8(0); 16]
  packed.store_be64(0, @head)
  packed.store_be64(8, @rest)
  visit(packed[..Int(packed[15])])
}

// Lends `visit` the text that the key was made of.
pub inline fn Probe.lend_text<E>(self, visit: fn(Str) fails E) fails E {
  @lend_bytes(bytes => visit(bytes.utf8() else panic("every stored key came from text")))
}

pub fn Key.text(self) -> Text {
  claim result.bytes == @bytes()

  var text = ""
  @probe().lend_text(lent => text.add(lent))
  text
}

// Compares keys in the order of their bytes.
pub inline fn Key.is_before(self, other: Key) -> Bool {
  claim result == (@bytes() < other.bytes())

  @probe().is_before(other)
}

// A busy key is often a leaf's first, so there's no branch on whether the two are equal.
pub inline fn Probe.is_before(self, key: Key) -> Bool {
  claim result == (@bytes() < key.bytes()) by { packing.keeps_order(@bytes(), key.bytes()) }

  if @is_tied_with(key.head, key.rest) { return @whole < key.probe().whole }
  (@head < key.head) | ((@head == key.head) & (@rest < key.rest))
}

// Like `is_before`, for two probes.
pub inline fn Probe.precedes(self, other: Probe) -> Bool {
  claim result == (@bytes() < other.bytes()) by { packing.keeps_order(@bytes(), other.bytes()) }

  if @is_tied_with(other.head, other.rest) { return @whole < other.whole }
  (@head < other.head) | ((@head == other.head) & (@rest < other.rest))
}

pub inline fn Probe.equals(self, other: Probe) -> Bool {
  claim result == (@bytes() == other.bytes())

  prove ((@head ^ other.head) | (@rest ^ other.rest) == 0)
    == (@head == other.head and @rest == other.rest) by bits
  (@head ^ other.head) | (@rest ^ other.rest) == 0 and (not @is_long() or @whole == other.whole)
}

// Returns whether both keys are long, and pack alike.
inline fn Probe.is_tied_with(self, head: u64, rest: u64) -> Bool {
  claim result == (@head == head and @rest == rest and @bytes().size >= packed_size)

  (@head ^ head) | (@rest ^ rest) | (~@rest & packed_size) == 0
}

pub spec fn are_sorted(keys: [Key]) -> Bool {
  every j in 0..keys.size {
    every i in 0..j { keys[i].bytes() <= keys[j].bytes() }
  }
}

// Returns how many of the sorted `keys` come before `key` or equal it.
pub inline fn count_through(keys: [Key], key: Probe) -> Size {
  proved require are_sorted(keys)
  claim never panics
  claim result <= keys.size
  claim every at, each in keys { (at < result) == (each.bytes() <= key.bytes()) }

  if key.is_long() { return keys.partition_point(each => not key.is_before(each)) }
  prove every each in keys {
    each.packs_below(key.head, key.rest + 1) == (each.bytes() <= key.bytes())
  } by {
    packing.keeps_order(each.bytes(), key.bytes())
  }

  count_packed_below(keys, key.head, key.rest + 1)
}

// Searches the packed words alone, which is exact unless they're those of a long key. Each round
// probes seven keys at once, so that their cache misses overlap, and no branch depends on them.
inline fn count_packed_below(keys: [Key], head: u64, rest: u64) -> Size {
  proved require keys.is_partitioned(each => each.packs_below(head, rest))
  claim never panics
  claim result <= keys.size
  claim every at, each in keys { (at < result) == each.packs_below(head, rest) }

  var low = 0, size = keys.size
  while size >= search_ways {
    invariant every at in 0..low { keys[at].packs_below(head, rest) }
    invariant every at in low + size..keys.size { not keys[at].packs_below(head, rest) }

    step = size / search_ways
    var passed = 0
    for way in 1..search_ways {
      invariant passed == 0 or keys[low + passed * step - 1].packs_below(head, rest)
      invariant passed == way - 1 or not keys[low + (passed + 1) * step - 1].packs_below(head, rest)

      passed += Int(keys[low + way * step - 1].packs_below(head, rest))
    }

    low += passed * step
    size -= (search_ways - 1) * step
  }

  var passed = 0
  for done, each in keys[low..low + size] {
    invariant 0 <= passed <= done
    invariant every at in low..low + done {
      (at < low + passed) == keys[at].packs_below(head, rest)
    }

    passed += Int(each.packs_below(head, rest))
  }

  low + passed
}

inline fn Key.packs_below(self, head: u64, rest: u64) -> Bool {
  (@head < head) | ((@head == head) & (@rest < rest))
}

// The keys from `low` up to `high`, which is left out. With no `high`, it has no end.
pub data Span { low: Key, high: Key? }

// What `has` means, in terms of plain bytes.
pub spec fn Span.covers(self, key: [u8]) -> Bool { @low.bytes() <= key and @ends_after(key) }

pub spec fn Span.ends_after(self, key: [u8]) -> Bool {
  @high is not some(high) or key < high.bytes()
}

pub fn Span.everything() -> Span {
  claim every key: [u8] { result.covers(key) }

  Span { low: Key.lowest(), high: none }
}

pub inline fn Span.has(self, key: Probe) -> Bool {
  claim result == @covers(key.bytes())

  not key.is_before(@low) and (@high is not some(high) or key.is_before(high))
}

pub fn Span.is_empty(self) -> Bool {
  claim result == not @ends_after(@low.bytes())
  claim if result {
    every key: [u8] { not @covers(key) }
  }

  not @has(@low.probe())
}

pub spec fn are_adjacent(parts: [Span]) -> Bool {
  every i in 1..parts.size { parts[i - 1].high == parts[i].low }
}

// Returns whether `parts` follow each other with no gap or overlap, the first has the start of
// `span`, and the last has its end.
pub fn Span.is_tiled_by(self, parts: [Span]) -> Bool {
  claim result
    == (not parts.is_empty()
      and are_adjacent(parts)
      and parts[0].covers(@low.bytes())
      and @ends_after(parts[parts.size - 1].low.bytes())
      and (parts[parts.size - 1].high is not some(end) or not @ends_after(end.bytes())))

  // So no key of the span is left out.
  claim if result {
    every key: [u8] {
      if @covers(key) {
        any part in parts { part.covers(key) }
      }
    }
  }

  [first, ..] = parts else return false
  for i in 1..parts.size {
    if parts[i - 1].high != parts[i].low { return false }
  }

  last = parts[parts.size - 1]
  prove every key: [u8] {
    if first.low.bytes() <= key and last.ends_after(key) {
      any part in parts { part.covers(key) }
    }
  }

  first.has(@low.probe()) and @has_start_of(last) and @ends_by(last.high)
}

fn Span.has_start_of(self, part: Span) -> Bool {
  @high is not some(high) or part.low.is_before(high)
}

fn Span.ends_by(self, limit: Key?) -> Bool {
  end = limit else return true
  @high is some(high) and not end.is_before(high)
}
