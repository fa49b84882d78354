fn BlockKeys.texts(self) -> List<Text> { List.filled_by(@size, at => Text(@key_at(at))) }

fn block_of(words: [Text]) -> BlockKeys {
  var block = BlockKeys.new()
  for word in words { _ = block.insert(block.count_before(Probe.of(word)), word) }
  block
}

fn BlockKeys.expect_to_hold(self, words: [Text], other: Str) {
  expect @texts() == words
  for at, word in words {
    expect @places.find(Probe.of(word)) == @place_of(at) and @count_before(Probe.of(word)) == at
  }

  expect @places.find(Probe.of(other))
    == words.find_where(word => word == other).map(at => @place_of(at))
  expect @count_before(Probe.of(other)) == words.count(word => word < other)
}

test "a block's keys agree with a sorted list" (stem: Text, endings: List<Text>, other: Text) {
  var block = BlockKeys.new(), model = List<Text>()
  for ending in endings + endings.reversed().first_items(endings.size / 2) {
    word = stem + ending
    if block.places.find(Probe.of(word)) is some(at) {
      block.remove(at)
      model.retain(held => held != word)
    } else if block.places.has_room_for(word) {
      _ = block.insert(block.count_before(Probe.of(word)), word)
      model.push(word)
      model.sort()
    }

    block.expect_to_hold(model, stem + other)
  }

  cut = model.size / 3
  for (low, high) in [(0, cut), (cut, model.size)] {
    (part, sources) = block.part(low, high)
    part.expect_to_hold(model[low..high], stem + other)
    expect sources.size == high - low and sources.is_sorted()
    for place, source in sources {
      expect part.places.key_in(place) == block.places.key_in(source)
    }
  }
}

test "a key isn't confused with the zeros or the keys that follow it" {
  stem = each("a", "\0").repeat(each(0..=26))
  words = ["", "\0", "\0\0", "\0a", "a", "é"].map(ending => stem + ending)
  block_of(words).expect_to_hold(words, stem + each("\0\0\0", "aa", "b"))
}

test "keys that have the same tag are told apart" {
  stem = each("", "a stem that's too long to pack ")
  var by_tag = Map<u16, Text>(), word = stem + "0", n = 0
  while not by_tag.has(Probe.of(word).tag()) {
    by_tag[Probe.of(word).tag()] = word
    n += 1
    word = "{stem}{n}"
  }

  twin = by_tag.get(Probe.of(word).tag()) else panic("the loop ended on it")
  block_of([twin]).expect_to_hold([twin], word)
  block_of([twin, word]).expect_to_hold([twin, word].sorted(), "")
}

test "a full block has no room, and an empty one has room for any key" {
  words = List.filled_by(most_keys, n => n.zero_pad(3))
  block_of(words).expect_to_hold(words, "999")
  expect not block_of(words).places.has_room_for("")

  huge = "é".repeat(40_000)
  block_of([huge]).expect_to_hold([huge], huge + "e")
  expect not block_of([huge]).places.has_room_for("")
    and not block_of([""]).places.has_room_for(huge)
}
