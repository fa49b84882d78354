// These keys are in the order of their numbers, and every third is too long to be packed.
pub fn key_of(number: Int) -> Key {
  Key.of(if number % 3 == 0 { "{number.zero_pad(3)} is a long key" } else { number.zero_pad(3) })
}

pub fn span_of(low: Str, high: Str) -> Span { Span { low: Key.of(low), high: Key.of(high) } }

fn unpacked(key: Key) -> List<u8> {
  var bytes = List<u8>()
  key.probe().lend_bytes(lent => bytes.extend(lent))
  bytes
}

fn expect_same_order(a: [u8], b: [u8]) {
  expect Key.of(a).is_before(Key.of(b)) == (a < b)
  expect Key.of(b).is_before(Key.of(a)) == (b < a)
  expect Probe.of(a).is_before(Key.of(b)) == (a < b)
  expect Probe.of(a).precedes(Probe.of(b)) == (a < b)
  expect Probe.of(a).equals(Probe.of(b)) == (a == b)
  expect (Key.of(a) == Key.of(b)) == (a == b)
}

test "a key gives back its bytes" (bytes: List<u8>) { expect unpacked(Key.of(bytes)) == bytes }

test "a key of each size gives back its bytes" {
  bytes = List.filled_by(each(0..=20), i => u8(255 - i))
  expect unpacked(Key.of(bytes)) == bytes
}

test "keys compare as their bytes do" (prefix: List<u8>, a: List<u8>, b: List<u8>) {
  expect_same_order(prefix + a, prefix + b)
}

test "padding and the size byte don't disturb the order" {
  endings: List<List<u8>> = [[], [0], [0, 0], [1], [0, 1], [16], [255], [255, 0]]
  prefix = List.filled(each(0..=18), each(u8(0), 'a', 255))
  for a in endings {
    for b in endings { expect_same_order(prefix + a, prefix + b) }
  }
}

test "searches count the keys on one side" {
  keys = ["b", "d", "f"].map(word => Key.of(word))
  expect ["a", "b", "c", "f", "g"].map(word => count_through(keys, Probe.of(word)))
    == [0, 1, 1, 3, 3]
  expect Key.lowest() == Key.of("")
}

test "a span has its low end and not its high end" {
  found = ["a", "b", "c", "d", "e"].filter(word => span_of("b", "d").has(Probe.of(word)))
  expect found == ["b", "c"]
  expect span_of("b", "b").is_empty() and span_of("c", "b").is_empty()
  expect Span.everything().has(Probe.of(each("", "zzz")))
}

test "a span is tiled only by the parts that it touches, in order" {
  (ac, ce, eg) = (span_of("a", "c"), span_of("c", "e"), span_of("e", "g"))
  expect span_of("b", "g").is_tiled_by([ac, ce, eg]) and span_of("c", "d").is_tiled_by([ce])
  expect Span.everything().is_tiled_by([span_of("", "c"), Span { low: Key.of("c"), high: none }])

  expect not span_of("b", "f").is_tiled_by([])
  expect not span_of("b", "f").is_tiled_by([ac, eg])
  expect not span_of("b", "f").is_tiled_by([ce, eg])
  expect not span_of("b", "f").is_tiled_by([ac, ce])
  expect not span_of("b", "f").is_tiled_by([ac, span_of("b", "g")])
  expect not span_of("b", "e").is_tiled_by([ac, ce, eg])
  expect not Span.everything().is_tiled_by([span_of("", "z")])
}

test "searches agree with counting, at every size and place" {
  prefix = each("", "eight by", "a prefix that's too long to pack")
  keys = List.filled_by(each(0..=70), i => Key.of("{prefix}{(2 * i + 1).zero_pad(3)}"))
  for n in 0..=2 * keys.size {
    text = "{prefix}{n.zero_pad(3)}"
    key = Probe.of(text)
    expect count_through(keys, key) == (n + 1) / 2
  }
}

test "searches agree with counting, for any keys" (all: List<List<u8>>, sought: List<u8>) {
  keys = all.sorted().map(bytes => Key.of(bytes))
  expect count_through(keys, Probe.of(sought)) == all.count(bytes => bytes <= sought)
}
