// Reads with a limit, as a user sees them.

import splitmap { Handle, SplitMap, Tuning }
import ./clocks { TickingClock }
import ./contents { filled, keys_of, listed }

const birds: List<(Text, Int)> = [("gull", 7), ("heron", 5), ("ibis", 0), ("tern", 2), ("wren", 1)]

// Goes through the whole map as README.md shows, and returns the keys of each page.
fn pages_of(edit words: Handle, limit: Int) -> List<List<Text>> {
  var pages = List<List<Text>>(), start = ""
  loop {
    page = keys_of(words.range(start, limit: limit))
    last = page.last() else return pages
    start = "{last}\0"
    pages.push(page)
  }
}

// Makes a lookup that seems to wait, which splits its leaf at `key`.
fn split_at(key: Str) {
  var words = Handle.new()
  with Clock = TickingClock { step: 2 } { _ = words.get(key) }
}

test "a page has the first keys of its range" with SplitMap = splitmap.new() {
  var words = filled(birds)
  expect listed(words.range("h", limit: 2)) == [("heron", 5), ("ibis", 0)]
  expect keys_of(words.range("heron", limit: 1)) == ["heron"]
  expect keys_of(words.range("h", "tern", limit: 3)) == ["heron", "ibis"]
  expect listed(words.range("", limit: each(5, 6, Int.max_value()))) == birds
}

test "a page is empty if its limit isn't above 0, or its range has no keys"
    with SplitMap = splitmap.new() {
  var words = filled(birds)
  limit = each(0, -1, Int.min_value())
  expect listed(words.range("h", limit: limit)) == []
  expect listed(words.with_prefix("h", limit: limit)) == []
  expect listed(words.range("x", limit: 3)) == []
  expect listed(words.range("tern", "gull", limit: 2)) == []
}

test "any page of a new map is empty" (start: Text, end: Text?, limit: Int)
    with SplitMap = splitmap.new() {
  var words = Handle.new()
  expect listed(words.range(start, end, limit)) == []
  expect listed(words.with_prefix(start, limit)) == []
}

test "later updates don't change a page" with SplitMap = splitmap.new() {
  var words = filled(birds)
  page = words.range("h", limit: 2)
  _ = words.put("hobby", 9)
  _ = words.remove("heron")
  expect listed(page) == [("heron", 5), ("ibis", 0)]
  expect listed(words.range("h", limit: 2)) == [("hobby", 9), ("ibis", 0)]
}

test "a prefix can have a limit" with SplitMap = splitmap.new() {
  var words = Handle.new()
  for word in ["Stork", "st", "still", "stood", "stèle", "sun"] { _ = words.put(word, 1) }
  expect keys_of(words.with_prefix("st", limit: 3)) == ["st", "still", "stood"]
  expect keys_of(words.with_prefix("st", limit: 10)) == ["st", "still", "stood", "stèle"]
  expect keys_of(words.with_prefix("", limit: 2)) == ["Stork", "st"]
}

test "no key can come between one page and the next" with SplitMap = splitmap.new() {
  var words = Handle.new()
  for word in ["", "a", "a\0", "ab", "b"] { _ = words.put(word, 1) }
  expect pages_of(edit words, 2) == [["", "a"], ["a\0", "ab"], ["b"]]
}

test "a block capacity may be more than a block can hold"
    with SplitMap = splitmap.new(Tuning { block_capacity: 1000 }) {
  var words = Handle.new()
  for number in List.filled_by(1000, n => n * 37 % 1000) {
    _ = words.put(number.zero_pad(3), number)
  }

  expect words.range("").size() == 1000
  expect listed(words.range("126", limit: 4))
    == [("126", 126), ("127", 127), ("128", 128), ("129", 129)]
}

fn numbered(number: Int) -> Text { "w{number.zero_pad(4)}" }

test "a page goes on past leaves that have been emptied" with SplitMap = splitmap.new() {
  var words = Handle.new()
  for number in 0..10_000 { _ = words.put(numbered(number), number) }
  for number in [9500, 9001, 7000, 5000, 3000, 999, 500] { split_at(numbered(number)) }
  for number in 1000..9000 { _ = words.remove(numbered(number)) }
  expect splitmap.shape().leaves.count(leaf => leaf.size == 0) >= 2

  expect listed(words.range("w0998", limit: 4))
    == [("w0998", 998), ("w0999", 999), ("w9000", 9000), ("w9001", 9001)]

  pages = pages_of(edit words, 300)
  expect pages.map(page => page.size) == [300, 300, 300, 300, 300, 300, 200]
  expect pages[6][0] == "w9800"
  expect pages.flatten() == List.filled_by(2000, n => numbered(if n < 1000 { n } else { n + 8000 }))
}

type PageSize = Int where 1 <= it <= 12

test "going page by page shows every key once, in order" (
  stems: List<Text>,
  fences: List<u8>,
  limit: PageSize,
) {
  with SplitMap = splitmap.new(Tuning { block_capacity: each(2, 128), threshold: 50 }) {
    var words = Handle.new()
    all = Set.of(stems.flat_map(stem => [stem, "{stem}\0", "{stem}\0\0"])).keys().sorted()
    for word in all { _ = words.put(word, 1) }
    for fence in fences {
      if all.get(fence) is some(word) { split_at(word) }
    }

    pages = pages_of(edit words, limit)
    expect pages.flatten() == all and pages.size == all.size.ceil_div(limit)
    expect pages.all(page => page.size <= limit)
  }
}
