// What the two words of a packed key mean, and why comparing them compares the keys. This is all
// for proofs, and none of it runs.

pub spec fn byte_at(bytes: [u8], at: Int) -> Int {
  if 0 <= at < bytes.size { bytes[at] } else { 0 }
}

// The four bytes from `at` as a big-endian number, with zeros for any that are past the end.
pub spec fn four_from(bytes: [u8], at: Int) -> Int {
  0x100_0000 * byte_at(bytes, at)
    + 0x1_0000 * byte_at(bytes, at + 1)
    + 0x100 * byte_at(bytes, at + 2)
    + byte_at(bytes, at + 3)
}

pub spec fn head_of(bytes: [u8]) -> Int {
  opaque

  0x1_0000_0000 * four_from(bytes, 0) + four_from(bytes, 4)
}

pub spec fn rest_of(bytes: [u8]) -> Int {
  opaque

  claim result % 256 == min(bytes.size, 16)

  0x1_0000_0000 * four_from(bytes, 8)
    + four_from(bytes, 12)
    - byte_at(bytes, 15)
    + min(bytes.size, 16)
}

// The bytes of a packed key. A long one has them in `whole`.
pub spec fn unpacked(head: u64, rest: u64, whole: [u8]) -> [u8] {
  opaque

  claim if rest % 256 >= 16 { result == whole }

  size = Int(rest % 256)
  if size >= 16 {
    whole
  } else {
    (big_endian_bytes(head, 8) + big_endian_bytes(rest, 8))[..size]
  }
}

// Packing loses nothing.
pub proof fn unpacks(bytes: [u8], head: u64, rest: u64, whole: [u8]) {
  require head == head_of(bytes), rest == rest_of(bytes), bytes.size < 16 or whole == bytes
  claim unpacked(head, rest, whole) == bytes

  unfold head_of(bytes)
  unfold rest_of(bytes)
  unfold unpacked(head, rest, whole)
  if bytes.size < 16 {
    first = big_endian_bytes(head, 8)
    second = big_endian_bytes(rest, 8)
    unfold big_endian(first) 9
    unfold big_endian(second) 9
    prove four_from(first, 0) == four_from(bytes, 0) and four_from(first, 4) == four_from(bytes, 4)
    prove four_from(second, 0) == four_from(bytes, 8)
    prove every at in 0..8 { first[at] == byte_at(bytes, at) } by { cases at }
    prove every at in 0..7 { second[at] == byte_at(bytes, 8 + at) } by { cases at }
  }
}

pub spec fn packs_below(a: [u8], b: [u8]) -> Bool {
  head_of(a) < head_of(b) or (head_of(a) == head_of(b) and rest_of(a) < rest_of(b))
}

pub spec fn packs_alike(a: [u8], b: [u8]) -> Bool {
  head_of(a) == head_of(b) and rest_of(a) == rest_of(b)
}

// The words decide the order of two keys, unless both are long and pack alike.
pub proof fn keeps_order(a: [u8], b: [u8]) {
  claim if packs_below(a, b) { a < b }
  claim if packs_below(b, a) { b < a }
  claim if packs_alike(a, b) and a.size < 16 { a == b }

  // Two keys that differ are in one order or the other.
  if a < b { lower_packs_lower(a, b) }
  if b < a { lower_packs_lower(b, a) }
}

proof fn lower_packs_lower(a: [u8], b: [u8]) {
  require a < b
  claim packs_below(a, b) or (packs_alike(a, b) and a.size >= 16)
}
