// Several threads at once, in the many orders that the simulator tries.

import cores
import splitmap { Handle, SplitMap, Tuning }
import ./clocks { TickingClock }

with Clock = TickingClock {}

// One wait splits a leaf, so that reshaping overlaps the calls.
const restless = Tuning {
  sample_every: 1,
  threshold: 1,
  wait_points: 4,
  scan_points: 1,
  block_capacity: 2,
}

const letters = ["a", "b", "c", "d"]

test "threads that count the same words each get their own totals"
    with SplitMap = splitmap.new(restless) {
  totals = simulate(only: [], () => cores.map([1, 2, 3], _ => {
    var words = Handle.new()
    List.filled_by(12, i => words.add(letters[i % 4], 1))
  })).flatten()

  for letter in 0..4 {
    expect List.filled_by(9, i => totals[4 * i + letter]).sorted() == [1, 2, 3, 4, 5, 6, 7, 8, 9]
  }

  var words = Handle.new()
  expect words.range("").entries() == letters.map(key => splitmap.Entry { key, value: 9 })
}

// Adds 1 to each letter in turn, so that at any instant the counts fall by at most 1 in all.
fn count_in_rounds() {
  var words = Handle.new()
  for i in 0..12 { _ = words.add(letters[i % 4], 1) }
}

fn keep_looking_up() {
  var words = Handle.new()
  for i in 0..12 { expect words.get(letters[i % 4]) is not none }
}

fn expect_whole_rounds() {
  var words = Handle.new()
  for _ in 0..6 {
    entries = words.range("").entries()
    expect entries.map(entry => entry.key) == ["a", "b", "c", "d"]
    expect entries.map(entry => -entry.value).is_sorted()
    expect entries[0].value - entries[3].value <= 1
  }
}

test "a range read never sees a later update without an earlier one" {
  with SplitMap =
      splitmap.new(Tuning { ..restless, threshold: 3, wait_points: 8, max_leaves: each(2, 4) }) {
    var words = Handle.new()
    for letter in letters { _ = words.put(letter, 0) }
    _ = simulate(only: [], () => cores.map([0, 1, 2], role => match role {
      0 => count_in_rounds()
      1 => keep_looking_up()
      else => expect_whole_rounds()
    }))
  }
}
