// The package's calls on one thread, as a user sees them.

import splitmap { Handle, SplitMap }

test "each call returns what the key held" with SplitMap = splitmap.new() {
  var words = Handle.new()
  expect words.get("heron") is none
  expect words.put("heron", 5) is none
  expect words.put("heron", 7) == 5
  expect words.add("heron", 2) == 9
  expect words.add("", -1) == -1
  expect words.remove("heron") == 9
  expect words.remove("heron") is none
  expect words.get("") == -1
}

test "a sum that doesn't fit changes nothing" with SplitMap = splitmap.new() {
  var words = Handle.new()
  (limit, amount) = each((Int.max_value(), 1), (Int.min_value(), -1))
  _ = words.put("heron", limit)
  expect words.add("heron", amount) fails splitmap.Overflow {}
  expect words.get("heron") == limit
}
