import ./keys { span_of }

fn fences_of(starts: [List<u8>]) -> Fences {
  var fences = Fences.new()
  for part, start in starts { fences.cut(part, Key.of(start)) }
  fences
}

test "a key's part agrees with counting, at every size and place" {
  prefix = each("", "six by", "eight by", "a prefix that's too long to pack")
  size = each(0, 1, 6, 7, 8, 9, 15, 16, 49, 57, 63, 64, 65, 130, 512, 513)
  fences = fences_of(List.filled_by(size, i => concat([prefix, (2 * i + 1).zero_pad(4)])))
  for n in 0..=2 * size {
    text = "{prefix}{n.zero_pad(4)}"
    expect fences.part_of(Probe.of(text)) == (n + 1) / 2
  }
}

test "a key's part agrees with counting, for any keys" (all: List<List<u8>>, sought: List<u8>) {
  fences = fences_of(all.sorted())
  highest = List.filled(9, u8(255))
  for key in all + [sought, highest] {
    expect fences.part_of(Probe.of(key)) == all.count(start => start <= key)
  }
}

fn fences_at(starts: [Str]) -> Fences { fences_of(starts.map(start => copy start.bytes)) }

test "a span that ends at a fence doesn't touch the part above it" {
  fences = fences_at(["b", "d"])
  expect fences.parts_touched(span_of("b", "d")) == (1, 1)
  expect fences.parts_touched(span_of("a", "da")) == (0, 2)
  expect fences.parts_touched(Span.everything()) == (0, 2)
}

test "fences that are split, appended and merged are the same as new ones" {
  var lower = fences_at(["b", "d", "f"])
  upper = lower.split_off(2)
  expect lower == fences_at(["b"]) and upper == fences_at(["f"])

  lower.append(Key.of("c"), upper)
  expect lower == fences_at(["b", "c", "f"])
  lower.merge(1)
  expect lower == fences_at(["b", "f"])
}
