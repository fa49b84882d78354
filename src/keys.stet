// Keys, packed so that most comparisons take one instruction and follow no pointer.

const inline_bytes = 15
const search_ways = 8

// `head` and `rest` hold the first 15 bytes, big-endian and padded with zeros. The low byte of
// `rest` is the size, or 16 for any longer key, which puts "a" before "a\0". Only a longer key has
// `whole`, so nearly all words need no allocation.
pub type Key { head: u64, rest: u64, whole: Frozen<List<u8>>? }

// The key of no bytes, which comes before all others.
pub fn Key.lowest() -> Key { Key { head: 0, rest: 0, whole: none } }

pub inline fn Key.of(bytes: [u8]) -> Key {
  size = bytes.size
  if size > inline_bytes {
    rest = (bytes.load_be64(8) & ~0xff) | (inline_bytes + 1)
    return Key { head: bytes.load_be64(0), rest, whole: Frozen.of(copy bytes) }
  }

  if size <= 8 {
    return Key { head: left_aligned(bytes), rest: u64(size), whole: none }
  }

  Key { head: bytes.load_be64(0), rest: left_aligned(bytes[8..]) | u64(size), whole: none }
}

// Reads up to eight bytes into the top of a number. The loads overlap, which saves a loop.
inline fn left_aligned(bytes: [u8]) -> u64 {
  require bytes.size <= 8

  size = bytes.size
  if size >= 4 {
    return (u64(bytes.load_be32(0)) << 32) | (u64(bytes.load_be32(size - 4)) << (64 - 8 * size))
  }

  if size == 0 { return 0 }
  middle = size / 2
  (u64(bytes[0]) << 56)
    | (u64(bytes[middle]) << (56 - 8 * middle))
    | (u64(bytes[size - 1]) << (64 - 8 * size))
}

// Lends `visit` the bytes that the key was made of.
pub inline fn Key.lend_bytes<E>(self, visit: fn([u8]) fails E) fails E {
  if @whole is some(whole) { return visit(whole.value) }

  var packed = [u8(0); 16]
  packed.store_be64(0, @head)
  packed.store_be64(8, @rest)
  visit(packed[..Int(packed[15])])
}

// Lends `visit` the text that the key was made of.
pub inline fn Key.lend_text<E>(self, visit: fn(Str) fails E) fails E {
  @lend_bytes(bytes => visit(bytes.utf8() else panic("every stored key came from text")))
}

pub fn Key.text(self) -> Text {
  var text = ""
  @lend_text(lent => text.add(lent))
  text
}

// Compares keys in the order of their bytes.
pub inline fn Key.is_before(self, other: Key) -> Bool {
  if @head != other.head { return @head < other.head }
  if @rest != other.rest { return @rest < other.rest }
  @whole is some(mine) and other.whole is some(theirs) and mine.value < theirs.value
}

// Returns how many of the sorted `keys` come before `key`.
pub inline fn count_before(keys: [Key], key: Key) -> Size {
  if key.whole is not none { return keys.partition_point(each => each.is_before(key)) }
  count_packed_below(keys, key.head, key.rest)
}

// Returns how many of the sorted `keys` come before `key` or equal it.
pub inline fn count_through(keys: [Key], key: Key) -> Size {
  if key.whole is not none { return keys.partition_point(each => not key.is_before(each)) }
  count_packed_below(keys, key.head, key.rest + 1)
}

// Searches the packed words alone, which is exact unless they're those of a long key. Each round
// probes seven keys at once, so that their cache misses overlap, and no branch depends on them.
inline fn count_packed_below(keys: [Key], head: u64, rest: u64) -> Size {
  var low = 0, size = keys.size
  while size >= search_ways {
    step = size / search_ways
    var passed = 0
    for way in 1..search_ways {
      passed += Int(keys[low + way * step - 1].packs_below(head, rest))
    }

    low += passed * step
    size -= (search_ways - 1) * step
  }

  var passed = 0
  for each in keys[low..low + size] { passed += Int(each.packs_below(head, rest)) }
  low + passed
}

inline fn Key.packs_below(self, head: u64, rest: u64) -> Bool {
  (@head < head) | ((@head == head) & (@rest < rest))
}

// The keys from `low` up to `high`, which is left out. With no `high`, it has no end.
pub data Span { low: Key, high: Key? }

pub fn Span.everything() -> Span { Span { low: Key.lowest(), high: none } }

pub inline fn Span.has(self, key: Key) -> Bool {
  not key.is_before(@low) and (@high is not some(high) or key.is_before(high))
}

pub fn Span.is_empty(self) -> Bool { not @has(@low) }

// Returns the first and last of the parts that `span` touches, where the sorted `fences` cut all
// keys into `fences.size + 1` parts and each fence belongs to the part above it.
pub fn parts_touched(fences: [Key], span: Span) -> (Size, Size) {
  require not span.is_empty()

  last = if span.high is some(high) { count_before(fences, high) } else { fences.size }
  (count_through(fences, span.low), last)
}

// Returns whether `parts` follow each other with no gap or overlap, the first has the start of
// `span`, and the last has its end.
pub fn Span.is_tiled_by(self, parts: [Span]) -> Bool {
  [first, ..] = parts else return false
  for i in 1..parts.size {
    if parts[i - 1].high != parts[i].low { return false }
  }

  last = parts[parts.size - 1]
  first.has(@low) and @has_start_of(last) and @ends_by(last.high)
}

fn Span.has_start_of(self, part: Span) -> Bool {
  @high is not some(high) or part.low.is_before(high)
}

fn Span.ends_by(self, limit: Key?) -> Bool {
  end = limit else return true
  @high is some(high) and not end.is_before(high)
}
