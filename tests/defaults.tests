// The locks follow the traffic with the tuning that users get. The limits here are two or three
// times what that tuning needs, so it can be adjusted but not switched off.

import splitmap { Batch, Handle, SplitMap }
import ./clocks { TickingClock }

with Clock = TickingClock {}

const word_count = 1000

fn word(number: Int) -> Text { number.zero_pad(3) }

fn filled() -> Handle {
  var words = Handle.new()
  for number in 0..word_count { _ = words.put(word(number), 0) }
  words
}

// Counts the words from `low` up to `high` in a scattered order.
fn count(edit words: Handle, low: Int, high: Int, calls: Int) {
  for call in 0..calls { _ = words.add(word(low + call * 37 % (high - low)), 1) }
}

// Like `count`, but every call has to wait.
fn crowd(edit words: Handle, low: Int, high: Int, calls: Int) {
  with Clock = TickingClock { step: 2 } { count(edit words, low, high, calls) }
}

// Returns how many leaves start from `low` up to `high`.
fn leaves_in(low: Int, high: Int) -> Int {
  splitmap.shape().leaves.count(leaf => word(low) <= leaf.start <= word(high - 1))
}

test "a leaf splits where its callers wait, and only there" with SplitMap = splitmap.new() {
  var words = filled()
  count(edit words, 0, word_count, 5000)
  expect splitmap.shape().splits == 0

  crowd(edit words, 400, 500, 2000)
  expect leaves_in(400, 500) >= 10
  expect splitmap.shape().leaves.size == 1 + leaves_in(400, 500)
}

test "a leaf splits where batches wait, and only there" with SplitMap = splitmap.new() {
  var words = filled()
  for round in 0..200 {
    var batch = Batch.new()
    for step in 0..10 { batch.add(word(400 + (10 * round + step) * 37 % 100), 1) }
    with Clock = TickingClock { step: 2, micros: 1000 * round } { _ = words.apply(batch) }
  }

  expect leaves_in(400, 500) >= 10
  expect splitmap.shape().leaves.size == 1 + leaves_in(400, 500)
}

test "a leaf splits even if only one call in ten waits" with SplitMap = splitmap.new() {
  var words = filled()
  for round in 0..100 {
    count(edit words, 400, 500, 90)
    with Clock = TickingClock { step: 2, micros: 1000 * round } { count(edit words, 400, 500, 10) }
  }

  expect leaves_in(400, 500) >= 5
}

test "leaves join if they're often scanned together" with SplitMap = splitmap.new() {
  var words = filled()
  crowd(edit words, 100, 200, 500)
  crowd(edit words, 800, 900, 500)
  (scanned, unscanned) = (leaves_in(100, 200), leaves_in(800, 900))
  expect scanned >= 3 and unscanned >= 3

  for _ in 0..10 { _ = words.range("", word(200)) }
  expect splitmap.shape().joins == 0

  for _ in 0..600 { expect words.range("", word(200)).size() == 200 }
  expect leaves_in(100, 200) == 0 and leaves_in(800, 900) == unscanned
}

test "a leaf joins a neighbor once its callers stop waiting" with SplitMap = splitmap.new() {
  var words = filled()
  crowd(edit words, 500, 501, 500)
  expect leaves_in(500, 502) == 2

  count(edit words, 500, 501, 10_000)
  expect splitmap.shape().joins == 0

  count(edit words, 500, 501, 300_000)
  expect splitmap.shape().joins > 0
}

test "the locks move with the traffic, even once all are in use" with SplitMap = splitmap.new() {
  var words = filled()
  crowd(edit words, 0, 500, 100_000)
  crowded = leaves_in(0, 500)
  expect crowded >= 200 and splitmap.shape().joins > 0

  crowd(edit words, 900, 1000, 10_000)
  expect leaves_in(900, 1000) >= 30 and leaves_in(0, 500) < crowded
}
