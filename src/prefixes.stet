// The keys that start with a prefix, as a span.

import ./keys { Key, Span }

pub inline fn span_of(prefix: Str) -> Span {
  claim every key: Str {
    if prefix.bytes.is_prefix_of(key.bytes) { result.covers(key.bytes) }
  }

  claim every key: [u8] {
    if result.covers(key) { prefix.bytes.is_prefix_of(key) }
  }

  // UTF-8 has no byte 0xff, so this comes after all of those keys, and before any later one.
  end = concat([prefix, [0xff]])

  prove every key: Str {
    if prefix.bytes.is_prefix_of(key.bytes) { prefix.bytes <= key.bytes < end }
  } by {
    has_no_0xff(key.bytes, prefix.size)
  }

  prove every key: [u8] {
    if prefix.bytes <= key < end { prefix.bytes.is_prefix_of(key) }
  } by {
    shares_prefix(prefix.bytes, key, end)
  }

  Span { low: Key.of(prefix), high: Key.of(end) }
}

// A key that's between a prefix and something longer that starts with it also starts with it.
proof fn shares_prefix(prefix: [u8], key: [u8], end: [u8]) {
  claim if prefix.is_prefix_of(end) and prefix <= key < end { prefix.is_prefix_of(key) }

  if not prefix.is_empty() and not key.is_empty() and not end.is_empty() {
    shares_prefix(prefix[1..], key[1..], end[1..])
  }
}

proof fn has_no_0xff(text: [u8], at: Int) {
  require is_utf8(text)
  claim text.get(at) != 0xff
}
