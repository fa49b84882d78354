// Several threads at once, in the many orders that the simulator tries.

import cores
import splitmap { Batch, BatchFailure, Handle, SplitMap, Tuning, hinted }
import ./clocks { TickingClock }

with Clock = TickingClock {}

// One wait splits a leaf, so that reshaping overlaps the calls.
const restless = Tuning {
  sample_every: 1,
  threshold: 1,
  wait_points: 4,
  scan_points: 1,
  block_capacity: 2,
}

const letters = ["a", "b", "c", "d"]

test "threads that count the same words each get their own totals, with hints or without"
    with SplitMap = splitmap.new(restless) {
  has_hints = each(false, true)
  totals = simulate(only: [], () => cores.map([1, 2, 3], _ => {
    var words = if has_hints { hinted() } else { Handle.new() }
    List.filled_by(12, i => words.add(letters[i % 4], 1))
  })).flatten()

  for letter in 0..4 {
    expect List.filled_by(9, i => totals[4 * i + letter]).sorted() == [1, 2, 3, 4, 5, 6, 7, 8, 9]
  }

  var words = Handle.new()
  expect words.range("").entries() == letters.map(key => splitmap.Entry { key, value: 9 })
}

// Adds 1 to each letter in turn, so that at any instant the counts fall by at most 1 in all.
fn count_in_rounds() {
  var words = Handle.new()
  for i in 0..12 { _ = words.add(letters[i % 4], 1) }
}

fn keep_looking_up() {
  var words = Handle.new()
  for i in 0..12 { expect words.get(letters[i % 4]) is not none }
}

fn expect_whole_rounds() {
  var words = Handle.new()
  for _ in 0..6 {
    entries = words.range("").entries()
    expect entries.map(entry => entry.key) == ["a", "b", "c", "d"]
    expect entries.map(entry => -entry.value).is_sorted()
    expect entries[0].value - entries[3].value <= 1
  }
}

test "a range read never sees a later update without an earlier one" {
  with SplitMap =
      splitmap.new(Tuning { ..restless, threshold: 3, wait_points: 8, max_leaves: each(2, 4) }) {
    var words = Handle.new()
    for letter in letters { _ = words.put(letter, 0) }
    _ = simulate(only: [], () => cores.map([0, 1, 2], role => match role {
      0 => count_in_rounds()
      1 => keep_looking_up()
      else => expect_whole_rounds()
    }))
  }
}

fn move_counts(from: Str, to: Str) {
  var words = Handle.new(), batch = Batch.new()
  batch.add(from, -1)
  batch.add(to, 1)
  for _ in 0..4 { expect words.apply(batch) succeeds }
}

fn keep_failing() {
  var words = Handle.new(), batch = Batch.new()
  batch.put("ghost", 1)
  batch.add("b", 1)
  batch.check("ghost", none)
  for _ in 0..4 {
    expect words.apply(batch) fails BatchFailure { position: 2, reason: :wrong_check(1) }
  }
}

fn expect_whole_batches() {
  var words = Handle.new(), batch = Batch.new()
  for letter in letters { batch.get(letter) }
  for _ in 0..3 {
    expect words.get("ghost") is none
    expect words.range("").entries().sum(entry => entry.value) == 0
    expect words.apply(batch).sum(value => value else 1) == 0
  }
}

test "nobody sees part of a batch, whatever order batches name their keys in" {
  with SplitMap = splitmap.new(Tuning { ..restless, threshold: each(1, 3), wait_points: 8 }) {
    var words = Handle.new()
    for letter in letters { _ = words.put(letter, 0) }
    _ = simulate(only: [], () => cores.map([0, 1, 2, 3], role => match role {
      0 => move_counts("a", "d")
      1 => move_counts("d", "b")
      2 => keep_failing()
      else => expect_whole_batches()
    }))

    expect letters.map(letter => words.get(letter)) == [-4, 4, 0, 0]
  }
}

fn ticket(number: Int) -> Text { number.zero_pad(2) }

// Keeps a queue of six or seven keys moving on, so a page's first keys go while it's being read.
fn move_queue() {
  var words = Handle.new()
  for number in 0..12 {
    _ = words.put(ticket(number + 6), number + 6)
    _ = words.remove(ticket(number))
  }
}

fn expect_full_pages(limit: Int) {
  var words = Handle.new()
  for _ in 0..4 {
    numbers = words.range("", limit: limit).entries().map(entry => entry.value)
    expect numbers.size == limit and numbers == List.filled_by(limit, n => numbers[0] + n)
  }
}

test "a page is full even if keys are removed as it's read" {
  with SplitMap = splitmap.new(Tuning { ..restless, max_leaves: each(1, 8) }) {
    var words = Handle.new()
    for number in 0..6 { _ = words.put(ticket(number), number) }
    _ = simulate(only: [], () => cores.map([0, 1, 2], role => match role {
      0 => move_queue()
      1 => expect_full_pages(2)
      else => expect_full_pages(5)
    }))
  }
}
