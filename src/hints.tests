type Place = Int where 0 <= it < 128

test "a hint comes back as it was, if a cell can hold it" (hash: u64, slot: u8, place: Place) {
  var hints = Hints.with_table()
  expect hints.get(hash) is none

  block = each(0, 1, 1023, 1024)
  found = Hint { slot, spot: Spot { block, place } }
  hints.remember(hash, found)
  expect hints.get(hash) == if block < 1024 { some(found) } else { none }
}

test "only a handle that's used a lot gets a table" {
  var hints = Hints.new()
  found = Hint { slot: 1, spot: Spot { block: 2, place: 3 } }
  for _ in 1..calls_before_table { hints.remember(5, found) }
  expect hints.cells.is_empty() and hints.get(5) is none

  for _ in 0..2 { hints.remember(5, found) }
  expect hints.get(5) == found
}
