// Walking through a snapshot with `each`.

import splitmap { SplitMap }
import ./contents { contents, filled }

with SplitMap = splitmap.new()

const birds: List<(Text, Int)> = [("gull", 7), ("heron", 5), ("ibis", 0), ("tern", 2)]

data Unwanted { key: Text }

test "a walk stops at its function's first failure, and passes that on" {
  var words = filled(birds), visited = List<Text>()
  snapshot = words.range("")
  expect snapshot.each((key, _) => {
    visited.push(key)
    if key == "heron" { fail Unwanted { key } }
  }) fails Unwanted { key: "heron" }

  expect visited == ["gull", "heron"]
  expect snapshot.size() == 4
}

test "a walk may change the map, and doesn't see its own changes" {
  var words = filled(birds), visited = List<(Text, Int)>(), removed = List<Int?>()
  snapshot = words.range("")
  snapshot.each((key, value) => {
    visited.push((key, value))
    removed.push(words.remove(key))
    _ = words.put("{key}s", value)
  })

  expect visited == birds and removed == [7, 5, 0, 2]
  expect contents() == [("gulls", 7), ("herons", 5), ("ibiss", 0), ("terns", 2)]
}
