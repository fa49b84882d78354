// The package's calls on one thread, as a user sees them.

import splitmap { Handle, SplitMap }
import ./contents { keys_of }

test "each call returns what the key held" with SplitMap = splitmap.new() {
  var words = Handle.new()
  expect words.get("heron") is none
  expect words.put("heron", 5) is none
  expect words.put("heron", 7) == 5
  expect words.add("heron", 2) == 9
  expect words.add("", -1) == -1
  expect words.remove("heron") == 9
  expect words.remove("heron") is none
  expect words.get("") == -1
}

test "a sum that doesn't fit changes nothing" with SplitMap = splitmap.new() {
  var words = Handle.new()
  (limit, amount) = each((Int.max_value(), 1), (Int.min_value(), -1))
  _ = words.put("heron", limit)
  expect words.add("heron", amount) fails splitmap.Overflow {}
  expect words.get("heron") == limit
}

test "an overflow says what went wrong, and the key can still be added to"
    with SplitMap = splitmap.new() {
  var words = Handle.new(), shown = ""
  _ = words.put("big", Int.max_value())
  _ = words.add("big", 1) catch splitmap.Overflow(overflow) { shown = "{overflow}" }
  expect shown == "the sum doesn't fit in an Int"
  expect words.add("big", Int.min_value()) == -1
}

test "a new map has one empty leaf" with SplitMap = splitmap.new() {
  expect splitmap.shape()
    == splitmap.Shape { leaves: [splitmap.LeafShape { start: "", size: 0 }], splits: 0, joins: 0 }
}

test "a range has its start and not its end" with SplitMap = splitmap.new() {
  var words = Handle.new()
  expect words.range("").size() == 0
  for word in ["tern", "", "gull", "élan", "heron", "Zebra"] { _ = words.put(word, 1) }
  expect keys_of(words.range("")) == ["", "Zebra", "gull", "heron", "tern", "élan"]
  expect keys_of(words.range("gull", "tern")) == ["gull", "heron"]
  expect keys_of(words.range("gulls")) == ["heron", "tern", "élan"]
  expect words.range("gull", "gull").size() == 0 and words.range("tern", "gull").size() == 0
}

test "a prefix finds the keys that start with it" (
  prefix: Text,
  endings: List<Text>,
  others: List<Text>,
) with SplitMap = splitmap.new() {
  var words = Handle.new()
  all = Set.of(endings.map(ending => prefix + ending) + others + ["{prefix}\u{10ffff}z"]).keys()
  for word in all { _ = words.put(word, 1) }
  expect keys_of(words.with_prefix(prefix)) == all.filter(word => word.starts_with(prefix)).sorted()
}

test "later updates don't change a snapshot" with SplitMap = splitmap.new() {
  var words = Handle.new()
  _ = words.put("heron", 1)
  snapshot = words.range("")
  _ = words.add("heron", 1)
  _ = words.put("gull", 1)
  expect snapshot.entries() == [splitmap.Entry { key: "heron", value: 1 }]
}

fn count_once(word: Str) -> Int uses splitmap.Slots, Clock {
  var words = Handle.new()
  words.add(word, 1)
}

test "a caller can list the ports that the map uses" with SplitMap = splitmap.new() {
  expect count_once("heron") == 1
}
